// What a season says about each dancer, gathered by dancer, for making a Plan.
import time { DayNumber }
import ../aims { roles_changed }
import ../mistakes { is_consistent, names_are_unique }
import ../promises { applies_to, counts_toward }
import ../rules {
  RoleIndex, is_away, is_over, rest_is, rests_after_over, rests_after_past, rests_from,
  rests_from_over,
}
import ../season { Dancer, Occasion, Pair, Pairing, Performance, Season }
import ./meaning { are_choices_for, is_available, is_choice_for, is_lead_of }
import ./plan { Choice, Lead }

pub type Company {
  pub readonly season: read Season,
  dancer_ids: Map<Text, Int>,
  role_rests: RoleRests,
  promises: List<List<Int>>,
  past: List<List<PastRest>>,
  over: List<List<PastRest>>,  // After this season's performances that are over.
}
  claim is_consistent(@season)
  claim are_ids_of(@season, @dancer_ids) and are_rests_of(@season, @role_rests)
  claim @promises.size == @season.dancers.size and @past.size == @season.dancers.size
  claim every id, dancer in @season.dancers { are_promises_to(@season, dancer.name, @promises[id]) }
  claim every id, dancer in @season.dancers { are_past_rests_of(@season, dancer.name, @past[id]) }
  claim @over.size == @season.dancers.size
  claim every id, dancer in @season.dancers { are_over_rests_of(@season, dancer.name, @over[id]) }

type RoleRests = Map<Text, [Int; 2]>

data PastRest { day: DayNumber, rest_days: Int }

spec fn are_ids_of(season: Season, ids: Map<Text, Int>) -> Bool {
  (every dancer in season.dancers { ids.has(dancer.name) }) and every name, id in ids {
    0 <= id < season.dancers.size and season.dancers[id].name == name
  }
}

spec fn are_rests_of(season: Season, role_rests: RoleRests) -> Bool {
  (every ballet in season.ballets {
    role_rests.get(ballet.name) is some(rests)
      and rests[0] == ballet.roles[0].rest_days
      and rests[1] == ballet.roles[1].rest_days
  })
    and every name, _ in role_rests {
      any ballet in season.ballets { ballet.name == name }
    }
}

spec fn are_promises_to(season: Season, name: Str, ids: [Int]) -> Bool {
  ids.all_distinct(id => id)
    and every id in ids { 0 <= id < season.promises.size }
    and every id, promise in season.promises { ids.has(id) == (promise.dancer == name) }
}

spec fn are_past_rests_of(season: Season, name: Str, rests: [PastRest]) -> Bool {
  opaque
  every performance in season.performances {
    rests_after_past(season, name, performance.date)
      == any rest in rests { performance.date.day_number() - rest.day <= rest.rest_days }
  }
}

spec fn are_over_rests_of(season: Season, name: Str, rests: [PastRest]) -> Bool {
  opaque
  every performance in season.performances {
    is_over(season, performance)
      or rests_after_over(season, name, performance.date)
        == any rest in rests { performance.date.day_number() - rest.day <= rest.rest_days }
  }
}

pub fn Company.new(season: Season) -> Company {
  proved require is_consistent(season)
  claim result.season == season

  role_rests = role_rests_of(season)
  Company {
    season,
    dancer_ids: ids_of(season),
    role_rests,
    promises: season.dancers.map(dancer => promises_to(season, dancer.name)),
    past: season.dancers.map(dancer => past_rests(season, role_rests, dancer)),
    over: season.dancers.map(dancer => over_rests(season, role_rests, dancer)),
  }
}

fn ids_of(season: Season) -> Map<Text, Int> {
  claim are_ids_of(season, result)

  var ids = Map<Text, Int>()
  for id, dancer in season.dancers { ids[dancer.name] = id }
  ids
}

fn role_rests_of(season: Season) -> RoleRests {
  proved require is_consistent(season)
  claim are_rests_of(season, result)

  proof names_are_unique(season)
  var role_rests = RoleRests()
  for ballet in season.ballets {
    role_rests[ballet.name] = [ballet.roles[0].rest_days, ballet.roles[1].rest_days]
  }

  role_rests
}

fn promises_to(season: Season, name: Str) -> List<Int> {
  claim are_promises_to(season, name, result)

  var ids = List<Int>()
  for id, promise in season.promises {
    if promise.dancer == name { ids.push(id) }
  }

  ids
}

fn past_rests(season: Season, role_rests: RoleRests, dancer: Dancer) -> List<PastRest> {
  proved require is_consistent(season), are_rests_of(season, role_rests), season.dancers.has(dancer)
  claim are_past_rests_of(season, dancer.name, result)

  var rests = List<PastRest>()
  for at, past in season.past {
    invariant every performance in season.performances {
      (any done in 0..at {
        rests_from(season, dancer.name, season.past[done], performance.date)
      }) == any rest in rests { performance.date.day_number() - rest.day <= rest.rest_days }
    }

    role = past.dancers.find(dancer.name) else continue
    rest_days = rest_after(season, role_rests, dancer, past.ballet, role)
    rests.push(PastRest { day: past.date.day_number(), rest_days })
  }

  rests
}

fn over_rests(season: Season, role_rests: RoleRests, dancer: Dancer) -> List<PastRest> {
  proved require is_consistent(season), are_rests_of(season, role_rests), season.dancers.has(dancer)
  claim are_over_rests_of(season, dancer.name, result)

  var rests = List<PastRest>()
  for at, danced in season.performances {
    invariant every performance in season.performances {
      is_over(season, performance)
        or (any done in 0..at {
          rests_from_over(season, dancer.name, season.performances[done], performance.date)
        }) == any rest in rests { performance.date.day_number() - rest.day <= rest.rest_days }
    }

    if not season.is_over(danced) { continue }
    leads = danced.announced else continue
    role = leads.find(dancer.name) else continue
    rest_days = rest_after(season, role_rests, dancer, danced.ballet, role)
    rests.push(PastRest { day: danced.date.day_number(), rest_days })
  }

  rests
}

fn rest_after(
  season: Season,
  role_rests: RoleRests,
  dancer: Dancer,
  ballet: Str?,
  role: RoleIndex,
) -> Int {
  proved require is_consistent(season), are_rests_of(season, role_rests), season.dancers.has(dancer)
  claim rest_is(season, dancer.name, ballet, role, result)

  name = ballet else return dancer.rest_days
  rests = role_rests.get(name) else panic("a season with an unknown ballet is refused")
  max(dancer.rest_days, rests[role])
}

fn Company.lead(self, pairing: Pairing, role: RoleIndex) -> Lead {
  claim is_lead_of(@season, pairing, role, result)

  id = @dancer_ids.get(pairing.dancers[role])
    else panic("a season with an unknown dancer is refused")
  rest_days = rest_after(@season, @role_rests, @season.dancers[id], pairing.ballet, role)
  Lead { dancer: id, rest_days }
}

fn Company.is_resting(self, dancer: Int, performance: Performance) -> Bool {
  proved require 0 <= dancer < @season.dancers.size, @season.performances.has(performance)
  proved require not is_over(@season, performance)
  claim result == is_away(@season, @season.dancers[dancer].name, performance)

  date = performance.date
  @season.dancers[dancer].rest_periods.any(period => period.from <= date <= period.to)
    or @past[dancer].any(past => date.day_number() - past.day <= past.rest_days)
    or @over[dancer].any(over => date.day_number() - over.day <= over.rest_days)
}

// The days of a dancer's last turns at an occasion. Whoever has the earlier ones has waited longer.
data LastTurns {
  as_good: Int = Int.min_value(),  // Among those worth at least as much as the turn on offer.
  of_any_worth: Int = Int.min_value(),
}

LastTurns is Ordered

// For each dancer, how many have waited longer for a turn that's worth this much prestige.
pub fn Company.queue_for(self, occasion: Occasion, prestige: Int) -> List<Int> {
  claim result.size == @season.dancers.size

  var last_turns = List.filled(@season.dancers.size, LastTurns {})
  for past in @season.past {
    if not past.occasions.has(occasion) { continue }
    day = past.date.day_number()
    is_as_good = @season.prestige.of_past(past) >= prestige
    for name in past.dancers {
      dancer = @dancer_ids.get(name) else continue
      edit last = last_turns[dancer]
      if is_as_good { last.as_good = max(last.as_good, day) }
      last.of_any_worth = max(last.of_any_worth, day)
    }
  }

  in_order = last_turns.sorted()
  last_turns.map(last => in_order.partition_point(other => other < last))
}

pub fn Company.choices_for(self, performance: Performance) -> List<Choice> {
  proved require @season.performances.has(performance), not is_over(@season, performance)
  claim are_choices_for(@season, performance, result)

  var choices = List<Choice>()
  for index in 0..@season.pairings.size {
    if @choice_for(performance, index) is some(choice) { choices.push(choice) }
  }

  choices
}

fn Company.choice_for(self, performance: Performance, index: Int) -> Choice? {
  proved require 0 <= index < @season.pairings.size, @season.performances.has(performance)
  proved require not is_over(@season, performance)
  claim (result is not none) == is_available(@season, performance, @season.pairings[index])
  claim if result is some(choice) {
    choice.pairing == index and is_choice_for(@season, performance, choice)
  }

  pairing = @season.pairings[index]
  if pairing.ballet != performance.ballet { return none }
  first = @lead(pairing, 0)
  second = @lead(pairing, 1)
  if @is_resting(first.dancer, performance) or @is_resting(second.dancer, performance) {
    return none
  }

  promises = @promises_kept(first.dancer, second.dancer, performance)
  kept_roles = roles_kept(performance, pairing.dancers)
  Choice { pairing: index, leads: [first, second], promises, kept_roles }
}

fn Company.promises_kept(self, first: Int, second: Int, performance: Performance) -> List<Int> {
  spec dancers = @season.dancers
  proved require 0 <= first < dancers.size, 0 <= second < dancers.size
  proved require dancers[first].name != dancers[second].name
  claim result.all_distinct(id => id) and every id in result { 0 <= id < @season.promises.size }
  claim every id, promise in @season.promises {
    result.has(id)
      == counts_toward(promise, performance, [dancers[first].name, dancers[second].name])
  }

  (@promises[first] + @promises[second]).filter(id => applies_to(@season.promises[id], performance))
}

fn roles_kept(performance: Performance, pair: Pair) -> Int {
  claim result == roles_changed(performance, none) - roles_changed(performance, pair)

  announced = performance.announced else return 0
  Int(announced[0] == pair[0]) + Int(announced[1] == pair[1])
}
