// A slow, plain version of the library. It calls none of the library's functions.
import time { Date }
import ./samples { day }
import ./season { Dancer, Name, Occasion, Pair, Pairing, Performance, Promise, Season }
import ./sheet { Understudy }

// The leads of each performance, in the season's order.
pub type Leads = List<Pair?>

// The dates that an appearance takes up: its own, and the days off after it.
fn dates_taken(season: Season, name: Str, date: Date, ballet: Str?, role: Int) -> List<Date> {
  var days = season.dancers.filter(dancer => dancer.name == name).sum(dancer => dancer.rest_days)
  for each_ballet in season.ballets {
    if ballet == some(each_ballet.name[..]) { days = max(days, each_ballet.roles[role].rest_days) }
  }

  date.through(date.plus_days(days) else panic("rests are short here"))
}

pub fn is_over(season: Season, performance: Performance) -> Bool {
  performance.date < (season.today else day(-100_000))
}

pub fn is_allowed(season: Season, leads: Leads) -> Bool {
  for at, performance in season.performances {
    if is_over(season, performance) {
      if leads[at] != performance.announced { return false }
      continue
    }

    pair = leads[at] else continue
    if not season.pairings.has(Pairing { ballet: performance.ballet, dancers: pair }) {
      return false
    }
  }

  season.dancers.all(dancer => is_rested(season, leads, dancer))
}

// Marks every date that's taken up. A date that's still to be danced has to be marked by that
// appearance alone.
fn is_rested(season: Season, leads: Leads, dancer: Dancer) -> Bool {
  var marked = dancer.rest_periods.flat_map(period => period.from.through(period.to))
  for past in season.past {
    role = past.dancers.find(dancer.name) else continue
    marked += dates_taken(season, dancer.name, past.date, past.ballet, role)
  }

  var danced = List<Date>()
  for at, performance in season.performances {
    pair = leads[at] else continue
    role = pair.find(dancer.name) else continue
    marked += dates_taken(season, dancer.name, performance.date, performance.ballet, role)
    if not is_over(season, performance) { danced.push(performance.date) }
  }

  danced.all(date => marked.count(mark => mark == date) == 1)
}

pub fn so_far(season: Season) -> Leads {
  season.performances.map(one => if is_over(season, one) { one.announced } else { none })
}

// Casting one more performance never mends a broken rule, so those castings are dropped at once.
pub fn allowed_castings(season: Season) -> List<Leads> {
  var castings: List<Leads> = [so_far(season)]
  for at, performance in season.performances {
    if is_over(season, performance) { continue }
    castings = castings.flat_map(start => [start] + recastings(season, start, at))
  }

  castings
}

// Each allowed way to give one performance to a pair, and leave the others as they're cast.
fn recastings(season: Season, leads: Leads, at: Int) -> List<Leads> {
  season.pairings
    .map(pairing => {
      var changed = leads
      changed[at] = pairing.dancers
      changed
    })
    .filter(changed => is_allowed(season, changed))
}

pub fn performances_of(season: Season, leads: Leads, name: Name) -> List<Performance> {
  var danced = List<Performance>()
  for at, pair in leads {
    if pair is some(names) and names.has(name) { danced.push(season.performances[at]) }
  }

  danced
}

pub fn missing_from(season: Season, leads: Leads, promise: Promise) -> Int {
  var danced = performances_of(season, leads, promise.dancer)
  if promise.ballet is some(ballet) { danced.retain(one => one.ballet == ballet) }
  if promise.occasion is some(occasion) { danced.retain(one => one.occasions.has(occasion)) }
  max(promise.appearances - danced.size, 0)
}

fn total_missing(season: Season, leads: Leads) -> Int {
  season.promises.sum(promise => missing_from(season, leads, promise))
}

pub fn prestige_of(season: Season, performance: Performance) -> Int {
  if performance.prestige is some(own) { return own }
  points = performance.occasions.map(occasion => points_for(season, occasion))
  if points.is_empty() { season.prestige.ordinary } else { points.sum() }
}

fn points_for(season: Season, occasion: Occasion) -> Int {
  [season.prestige.premiere, season.prestige.broadcast, season.prestige.matinee][Int(occasion)]
}

// The date of a dancer's last past turn that was worth at least `least`.
pub fn last_turn(season: Season, name: Name, occasion: Occasion, least: Int = 0) -> Date {
  turns = season.past.filter(past => {
    worth = past.prestige else past.occasions.sum(one => points_for(season, one))
    past.dancers.has(name) and past.occasions.has(occasion) and worth >= least
  })

  turns.map(past => past.date).max() else day(-100_000)
}

// In the queue for a performance, whoever has the earlier dates is ahead.
pub fn waiting_since(
  season: Season,
  name: Name,
  occasion: Occasion,
  performance: Performance,
) -> (Date, Date) {
  (
    last_turn(season, name, occasion, prestige_of(season, performance)),
    last_turn(season, name, occasion),
  )
}

fn rotation_faults(season: Season, leads: Leads, occasion: Occasion) -> List<Int> {
  var left_out = 0, repeats = 0, queue_jumps = 0
  for dancer in season.dancers {
    turns = performances_of(season, leads, dancer.name).filter(one => one.occasions.has(occasion))
    if turns.is_empty() { left_out += 1 }
    for earlier_turns, turn in turns {
      repeats += earlier_turns
      since = waiting_since(season, dancer.name, occasion, turn)
      ahead =
        season.dancers.count(other => waiting_since(season, other.name, occasion, turn) < since)
      points = prestige_of(season, turn)
      queue_jumps += if points == 0 { ahead } else { 2 * ahead * points }  // In half points.
    }
  }

  [left_out, repeats, queue_jumps]
}

// What's wrong with a casting, in the order that it matters.
pub fn faults(season: Season, leads: Leads) -> List<Int> {
  var uncast = List<Int>()
  for at, performance in season.performances {
    if leads[at] is none { uncast.push(prestige_of(season, performance)) }
  }

  rotations = Occasion.all
    .sorted_by(occasion => -points_for(season, occasion))
    .flat_map(occasion => rotation_faults(season, leads, occasion))
  unevenness = season.dancers.sum(dancer => {
    performances_of(season, leads, dancer.name).sum(one => prestige_of(season, one)).pow(2)
  })

  [total_missing(season, leads), uncast.size, uncast.sum(), changed_roles(season, leads)]
    + rotations
    + [unevenness]
}

pub fn changed_roles(season: Season, leads: Leads) -> Int {
  var count = 0
  for at, performance in season.performances {
    announced = performance.announced else continue
    for role, name in announced {
      if leads[at] is not some(pair) or pair[role] != name { count += 1 }
    }
  }

  count
}

// Finds a performance whose announced pair could be put back, at no cost by the first three aims.
pub fn needlessly_changed(season: Season, leads: Leads) -> Performance? {
  for at, performance in season.performances {
    if performance.announced is none or performance.announced == leads[at] { continue }
    var restored = leads
    restored[at] = performance.announced
    if is_allowed(season, restored)
        and faults(season, restored)[..3] <= faults(season, leads)[..3] {
      return performance
    }
  }

  none
}

// Finds a performance that would leave fewer appearances missing if it went to another pair.
pub fn needlessly_withheld(season: Season, leads: Leads) -> Performance? {
  missing = total_missing(season, leads)
  for at, performance in season.performances {
    if recastings(season, leads, at).any(changed => total_missing(season, changed) < missing) {
      return performance
    }
  }

  none
}

// Finds an uncast performance that a rehearsed pair could dance, with no more promised appearances
// missing, by giving up nothing or only one performance of less prestige.
pub fn needlessly_uncast(season: Season, leads: Leads) -> Performance? {
  missing = total_missing(season, leads)
  for at, performance in season.performances {
    if leads[at] is not none { continue }
    var starts: List<Leads> = [leads]
    for other, lesser in season.performances {
      if leads[other] is none { continue }
      if prestige_of(season, lesser) >= prestige_of(season, performance) { continue }
      var without = leads
      without[other] = none
      starts.push(without)
    }

    for edit changed in starts {
      for pairing in season.pairings.filter(one => one.ballet == performance.ballet) {
        changed[at] = pairing.dancers
        if is_allowed(season, changed) and total_missing(season, changed) <= missing {
          return performance
        }
      }
    }
  }

  none
}

// Each performance's understudies, for these leads.
pub fn understudies(season: Season, leads: Leads) -> List<[Understudy?; 2]> {
  var all = List<[Understudy?; 2]>(), stood_by = List<Name>()
  for at in 0..leads.size {
    both = [understudy(season, leads, at, 0, stood_by), understudy(season, leads, at, 1, stood_by)]
    stood_by += counted_for(season, season.performances[at], both)
    all.push(both)
  }

  all
}

// The dancers whom a performance counts for as understudies, once for each role.
pub fn counted_for(
  season: Season,
  performance: Performance,
  on_sheet: [Understudy?; 2],
) -> List<Name> {
  if not is_over(season, performance) { return on_sheet.filter_map(one => one?.dancer) }
  danced = performance.announced else return []
  covers = performance.announced_understudies else return []
  covers.filter_map(cover => cover).filter(name => not danced.has(name))
}

// Each preference in turn narrows down the pairs who could go on, unless it would leave none.
fn understudy(season: Season, leads: Leads, at: Int, role: Int, stood_by: [Name]) -> Understudy? {
  performance = season.performances[at]
  if is_over(season, performance) { return none }
  cast = try leads[at]
  var pairs = recastings(season, leads, at)
    .filter_map(changed => changed[at])
    .filter(pair => not cast.has(pair[role]) and not pair.has(cast[role]))
  if performance.announced_understudies is some(names) and names[role] is some(name) {
    narrow(edit pairs, pair => pair[role] == name)
  }

  narrow(edit pairs, pair => pair.has(cast[1 - role]))
  least = try pairs.map(pair => stood_by.count(name => pair.has(name))).min()
  narrow(edit pairs, pair => stood_by.count(name => pair.has(name)) == least)
  first = try season.pairings.first_where(one => {
    one.ballet == performance.ballet and pairs.has(one.dancers)
  })

  Understudy { dancer: first.dancers[role], partner: first.dancers[1 - role] }
}

fn narrow(edit pairs: List<Pair>, is_preferred: fn(Pair) -> Bool) {
  if pairs.any(pair => is_preferred(pair)) { pairs.retain(pair => is_preferred(pair)) }
}
