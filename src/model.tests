// A slow, plain version of the library, and random seasons to compare the two on. It calls
// none of the library's functions.
import random { Rng }
import time { Date }
import ./samples { day }
import ./season {
  Ballet, Dancer, Name, Occasion, Pair, Pairing, PastPerformance, Performance, Period, Promise,
  Role, Season,
}
import ./sheet { Understudy }

// The leads of each performance, in the season's order.
pub type Leads = List<Pair?>

const dancer_names: List<Name> = ["Ana", "Ben", "Cora", "Dev", "Eve"]
const ballet_names: List<Name> = ["Giselle", "Manon"]

// The dates are unsorted and often the same, and anyone may have rehearsed either role.
pub fn small_season(seed: u64) -> Season {
  var rng = random.new(seed)
  var season = Season { name: "Small", dancers: [], ballets: [], pairings: [], performances: [] }
  season.prestige.broadcast = u32(rng.below(15))
  season.prestige.matinee = u32(rng.below(15))
  for name in dancer_names {
    from = rng.between(1, 20)
    rest_periods = [Period { from: day(from), to: day(from + rng.below(3)) }]
    season.dancers.push(Dancer { name, rest_days: rng.below(2), rest_periods })
  }

  for name in ballet_names {
    roles = [
      Role { name: "A", rest_days: rng.below(4) },
      Role { name: "B", rest_days: rng.below(2) },
    ]
    season.ballets.push(Ballet { name, roles })
    for _ in 0..rng.between(1, 4) {
      season.pairings.push_unique(Pairing { ballet: name, dancers: any_pair(edit rng) })
    }
  }

  for _ in 0..rng.between(2, 5) { season.performances.push(any_performance(edit rng, 9)) }

  for dancer in dancer_names {
    promise = Promise { dancer, appearances: rng.below(4) }
    if rng.chance(0.3) { season.promises.push(promise) }
    if rng.chance(0.1) { season.promises.push(Promise { ..promise, ballet: "Manon" }) }
    if rng.chance(0.1) {
      season.promises.push(Promise { ..promise, occasion: :premiere })
    }
  }

  for _ in 0..rng.below(5) {
    season.past.push(PastPerformance {
      date: day(-rng.below(6)),
      dancers: any_pair(edit rng),
      ballet: ballet_names.get(rng.below(3)),
      occasions: any_occasions(edit rng),
      prestige: if rng.chance(0.3) { u32(rng.below(20)) } else { none },
    })
  }

  season
}

// About the longest that the model can still try every casting of.
pub fn medium_season(seed: u64) -> Season {
  var season = small_season(seed), rng = random.new(~seed)
  count = rng.between(6, 12)
  while season.performances.size < count { season.performances.push(any_performance(edit rng, 9)) }
  for edit promise in season.promises { promise.appearances = rng.below(6) }
  season
}

// A week for each of several ballets, which opens with some occasion. Rest is no obstacle, so the
// rotation decides, and each ballet has its own few pairs to choose from.
pub fn repertory_season(seed: u64) -> Season {
  var rng = random.new(seed)
  var season = Season { name: "Mixed", dancers: [], ballets: [], pairings: [], performances: [] }
  names = dancer_names + ["Finn", "Gia", "Hal"]
  season.dancers = names.map(name => Dancer { name })
  occasion = Occasion.all[rng.below(3)]
  season.prestige.matinee = u32(rng.below(3))
  for week in 0..rng.between(1, 6) {
    ballet: Name = "Ballet {week}"
    season.ballets.push(Ballet { name: ballet, roles: [Role { name: "A" }, Role { name: "B" }] })
    season.performances.push(Performance {
      date: day(1 + 7 * week),
      ballet,
      occasions: [occasion],
      prestige: if rng.chance(0.3) { u32(rng.below(4)) } else { none },
    })

    for _ in 0..rng.between(1, 3) {
      season.pairings.push_unique(Pairing { ballet, dancers: any_pair(edit rng, names) })
    }
  }

  for year in 1..=rng.below(4) {
    season.past.push(PastPerformance {
      date: day(-365 * year),
      dancers: any_pair(edit rng, names),
      occasions: [occasion],
      prestige: if rng.chance(0.3) { u32(rng.below(12)) } else { none },
    })
  }

  season
}

// Too long to search in full, and too crowded to cast in full. Some promises are easy to keep, and
// some are out of reach.
pub fn crowded_season(seed: u64) -> Season {
  var season = small_season(seed), rng = random.new(~seed)
  count = rng.between(20, 80)
  last_day = rng.between(count / 2, 2 * count)
  for _ in 0..count {
    season.performances.push(any_performance(edit rng, last_day))
  }

  for edit promise in season.promises { promise.appearances = rng.below(count / 3) }
  season
}

// The same season with most casts announced, and usually partway through. They heed no rest, and
// some haven't rehearsed.
pub fn mid_season(take season: Season, seed: u64) -> Season {
  var rng = random.new(seed ^ 0x5eed)
  date = season.performances[rng.below(season.performances.size)].date
  if rng.chance(0.8) { season.today = date.plus_days(rng.between(-2, 1)) }
  names = season.dancers.map(dancer => dancer.name)
  for edit performance in season.performances {
    rehearsed = season.pairings.filter(pairing => pairing.ballet == performance.ballet)
    performance.announced = match rng.below(5) {
      0 => none
      1 => any_pair(edit rng, names)
      else => rehearsed[rng.below(rehearsed.size)].dancers
    }
  }

  season
}

// The same season with most understudies announced. Some of them lead, rest or haven't rehearsed.
pub fn with_announced_understudies(take season: Season, seed: u64) -> Season {
  var rng = random.new(seed ^ 0xc0fe)
  names = season.dancers.map(dancer => dancer.name)
  for edit performance in season.performances {
    if rng.chance(0.2) { continue }

    // One of the positions is past the end, which gives a null.
    performance.announced_understudies = [
      names.get(rng.below(names.size + 1)),
      names.get(rng.below(names.size + 1)),
    ]
  }

  season
}

// Many pairs have rehearsed and the dates are far apart, so there are understudies to choose from.
pub fn well_rehearsed_season(seed: u64) -> Season {
  var season = medium_season(seed), rng = random.new(seed ^ 0xba11)
  for _ in 0..12 {
    season.pairings.push_unique(Pairing {
      ballet: ballet_names[rng.below(2)],
      dancers: any_pair(edit rng),
    })
  }

  for edit performance in season.performances { performance.date = day(rng.between(1, 40)) }
  season
}

fn any_performance(edit rng: Rng, last_day: Int) -> Performance {
  Performance {
    date: day(rng.between(1, last_day)),
    ballet: ballet_names[rng.below(2)],
    occasions: any_occasions(edit rng),
    prestige: if rng.chance(0.2) { u32(rng.below(20)) } else { none },
  }
}

fn any_pair(edit rng: Rng, company: [Name] = dancer_names) -> Pair {
  names = rng.sample(company, 2)
  [names[0], names[1]]
}

fn any_occasions(edit rng: Rng) -> List<Occasion> { rng.sample(Occasion.all, rng.below(3)) }

// The dates that an appearance takes up: its own, and the days off after it.
fn dates_taken(season: Season, name: Str, date: Date, ballet: Str?, role: Int) -> List<Date> {
  var days = season.dancers.filter(dancer => dancer.name == name).sum(dancer => dancer.rest_days)
  for each_ballet in season.ballets {
    if ballet == some(each_ballet.name[..]) { days = max(days, each_ballet.roles[role].rest_days) }
  }

  date.through(date.plus_days(days) else panic("rests are short here"))
}

pub fn is_over(season: Season, performance: Performance) -> Bool {
  performance.date < (season.today else day(-100_000))
}

pub fn is_allowed(season: Season, leads: Leads) -> Bool {
  for at, performance in season.performances {
    if is_over(season, performance) {
      if leads[at] != performance.announced { return false }
      continue
    }

    pair = leads[at] else continue
    if not season.pairings.has(Pairing { ballet: performance.ballet, dancers: pair }) {
      return false
    }
  }

  season.dancers.all(dancer => is_rested(season, leads, dancer))
}

// Marks every date that's taken up. A date that's still to be danced has to be marked by that
// appearance alone.
fn is_rested(season: Season, leads: Leads, dancer: Dancer) -> Bool {
  var marked = dancer.rest_periods.flat_map(period => period.from.through(period.to))
  for past in season.past {
    role = past.dancers.find(dancer.name) else continue
    marked += dates_taken(season, dancer.name, past.date, past.ballet, role)
  }

  var danced = List<Date>()
  for at, performance in season.performances {
    pair = leads[at] else continue
    role = pair.find(dancer.name) else continue
    marked += dates_taken(season, dancer.name, performance.date, performance.ballet, role)
    if not is_over(season, performance) { danced.push(performance.date) }
  }

  danced.all(date => marked.count(mark => mark == date) == 1)
}

pub fn so_far(season: Season) -> Leads {
  season.performances.map(one => if is_over(season, one) { one.announced } else { none })
}

// Casting one more performance never mends a broken rule, so those castings are dropped at once.
pub fn allowed_castings(season: Season) -> List<Leads> {
  var castings: List<Leads> = [so_far(season)]
  for at, performance in season.performances {
    if is_over(season, performance) { continue }
    castings = castings.flat_map(start => [start] + recastings(season, start, at))
  }

  castings
}

// Each allowed way to give one performance to a pair, and leave the others as they're cast.
fn recastings(season: Season, leads: Leads, at: Int) -> List<Leads> {
  season.pairings
    .map(pairing => {
      var changed = leads
      changed[at] = pairing.dancers
      changed
    })
    .filter(changed => is_allowed(season, changed))
}

pub fn performances_of(season: Season, leads: Leads, name: Name) -> List<Performance> {
  var danced = List<Performance>()
  for at, pair in leads {
    if pair is some(names) and names.has(name) { danced.push(season.performances[at]) }
  }

  danced
}

pub fn missing_from(season: Season, leads: Leads, promise: Promise) -> Int {
  var danced = performances_of(season, leads, promise.dancer)
  if promise.ballet is some(ballet) { danced.retain(one => one.ballet == ballet) }
  if promise.occasion is some(occasion) { danced.retain(one => one.occasions.has(occasion)) }
  max(promise.appearances - danced.size, 0)
}

fn total_missing(season: Season, leads: Leads) -> Int {
  season.promises.sum(promise => missing_from(season, leads, promise))
}

pub fn prestige_of(season: Season, performance: Performance) -> Int {
  if performance.prestige is some(own) { return own }
  points = performance.occasions.map(occasion => points_for(season, occasion))
  if points.is_empty() { season.prestige.ordinary } else { points.sum() }
}

fn points_for(season: Season, occasion: Occasion) -> Int {
  [season.prestige.premiere, season.prestige.broadcast, season.prestige.matinee][Int(occasion)]
}

// The date of a dancer's last past turn that was worth at least `least`.
pub fn last_turn(season: Season, name: Name, occasion: Occasion, least: Int = 0) -> Date {
  turns = season.past.filter(past => {
    worth = past.prestige else past.occasions.sum(one => points_for(season, one))
    past.dancers.has(name) and past.occasions.has(occasion) and worth >= least
  })

  turns.map(past => past.date).max() else day(-100_000)
}

// In the queue for a performance, whoever has the earlier dates is ahead.
pub fn waiting_since(
  season: Season,
  name: Name,
  occasion: Occasion,
  performance: Performance,
) -> (Date, Date) {
  (
    last_turn(season, name, occasion, prestige_of(season, performance)),
    last_turn(season, name, occasion),
  )
}

fn rotation_faults(season: Season, leads: Leads, occasion: Occasion) -> List<Int> {
  var left_out = 0, repeats = 0, queue_jumps = 0
  for dancer in season.dancers {
    turns = performances_of(season, leads, dancer.name).filter(one => one.occasions.has(occasion))
    if turns.is_empty() { left_out += 1 }
    for earlier_turns, turn in turns {
      repeats += earlier_turns
      since = waiting_since(season, dancer.name, occasion, turn)
      ahead =
        season.dancers.count(other => waiting_since(season, other.name, occasion, turn) < since)
      points = prestige_of(season, turn)
      queue_jumps += if points == 0 { ahead } else { 2 * ahead * points }  // In half points.
    }
  }

  [left_out, repeats, queue_jumps]
}

// What's wrong with a casting, in the order that it matters.
pub fn faults(season: Season, leads: Leads) -> List<Int> {
  var uncast = List<Int>()
  for at, performance in season.performances {
    if leads[at] is none { uncast.push(prestige_of(season, performance)) }
  }

  rotations = Occasion.all
    .sorted_by(occasion => -points_for(season, occasion))
    .flat_map(occasion => rotation_faults(season, leads, occasion))
  unevenness = season.dancers.sum(dancer => {
    performances_of(season, leads, dancer.name).sum(one => prestige_of(season, one)).pow(2)
  })

  [total_missing(season, leads), uncast.size, uncast.sum(), changed_roles(season, leads)]
    + rotations
    + [unevenness]
}

pub fn changed_roles(season: Season, leads: Leads) -> Int {
  var count = 0
  for at, performance in season.performances {
    announced = performance.announced else continue
    for role, name in announced {
      if leads[at] is not some(pair) or pair[role] != name { count += 1 }
    }
  }

  count
}

// Finds a performance whose announced pair could be put back, at no cost by the first three aims.
pub fn needlessly_changed(season: Season, leads: Leads) -> Performance? {
  for at, performance in season.performances {
    if performance.announced is none or performance.announced == leads[at] { continue }
    var restored = leads
    restored[at] = performance.announced
    if is_allowed(season, restored)
        and faults(season, restored)[..3] <= faults(season, leads)[..3] {
      return performance
    }
  }

  none
}

// Finds a performance that would leave fewer appearances missing if it went to another pair.
pub fn needlessly_withheld(season: Season, leads: Leads) -> Performance? {
  missing = total_missing(season, leads)
  for at, performance in season.performances {
    if recastings(season, leads, at).any(changed => total_missing(season, changed) < missing) {
      return performance
    }
  }

  none
}

// Finds an uncast performance that a rehearsed pair could dance, with no more promised appearances
// missing, by giving up nothing or only one performance of less prestige.
pub fn needlessly_uncast(season: Season, leads: Leads) -> Performance? {
  missing = total_missing(season, leads)
  for at, performance in season.performances {
    if leads[at] is not none { continue }
    var starts: List<Leads> = [leads]
    for other, lesser in season.performances {
      if leads[other] is none { continue }
      if prestige_of(season, lesser) >= prestige_of(season, performance) { continue }
      var without = leads
      without[other] = none
      starts.push(without)
    }

    for edit changed in starts {
      for pairing in season.pairings.filter(one => one.ballet == performance.ballet) {
        changed[at] = pairing.dancers
        if is_allowed(season, changed) and total_missing(season, changed) <= missing {
          return performance
        }
      }
    }
  }

  none
}

// Each performance's understudies, for these leads.
pub fn understudies(season: Season, leads: Leads) -> List<[Understudy?; 2]> {
  var all = List<[Understudy?; 2]>(), stood_by = List<Name>()
  for at in 0..leads.size {
    both = [understudy(season, leads, at, 0, stood_by), understudy(season, leads, at, 1, stood_by)]
    stood_by += counted_for(season, season.performances[at], both)
    all.push(both)
  }

  all
}

// The dancers whom a performance counts for as understudies, once for each role.
pub fn counted_for(
  season: Season,
  performance: Performance,
  on_sheet: [Understudy?; 2],
) -> List<Name> {
  if not is_over(season, performance) { return on_sheet.filter_map(one => one?.dancer) }
  danced = performance.announced else return []
  covers = performance.announced_understudies else return []
  covers.filter_map(cover => cover).filter(name => not danced.has(name))
}

// Each preference in turn narrows down the pairs who could go on, unless it would leave none.
fn understudy(season: Season, leads: Leads, at: Int, role: Int, stood_by: [Name]) -> Understudy? {
  performance = season.performances[at]
  if is_over(season, performance) { return none }
  cast = try leads[at]
  var pairs = recastings(season, leads, at)
    .filter_map(changed => changed[at])
    .filter(pair => not cast.has(pair[role]) and not pair.has(cast[role]))
  if performance.announced_understudies is some(names) and names[role] is some(name) {
    narrow(edit pairs, pair => pair[role] == name)
  }

  narrow(edit pairs, pair => pair.has(cast[1 - role]))
  least = try pairs.map(pair => stood_by.count(name => pair.has(name))).min()
  narrow(edit pairs, pair => stood_by.count(name => pair.has(name)) == least)
  first = try season.pairings.first_where(one => {
    one.ballet == performance.ballet and pairs.has(one.dancers)
  })

  Understudy { dancer: first.dancers[role], partner: first.dancers[1 - role] }
}

fn narrow(edit pairs: List<Pair>, is_preferred: fn(Pair) -> Bool) {
  if pairs.any(pair => is_preferred(pair)) { pairs.retain(pair => is_preferred(pair)) }
}
