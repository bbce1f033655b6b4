// What a season says about each dancer, gathered by dancer, for making a Plan.
import time { Date, DayNumber }
import ../aims { roles_changed }
import ../mistakes { is_consistent, names_are_unique }
import ../promises { applies_to, counts_toward }
import ../rules {
  RoleIndex, days_from, is_length_of_rest, is_over, must_be_resting, rests_after_earlier_seasons,
  rests_after_leading, rests_after_what_is_over,
}
import ../season { Dancer, Occasion, Pair, Pairing, PastPerformance, Performance, Season }
import ./meaning { are_choices_for, is_available, is_choice_for, is_lead_of }
import ./plan { Choice, Lead }

pub type Company {
  pub readonly season: read Season,
  dancer_ids: Map<Text, Int>,
  role_rests: RoleRests,
  promises: List<List<Int>>,
  rests: List<List<Rest>>,  // After all that each dancer has danced, in this season or before it.
}
  claim is_consistent(@season)
  claim are_ids_of(@season, @dancer_ids) and are_role_rests_of(@season, @role_rests)
  claim @promises.size == @season.dancers.size and @rests.size == @season.dancers.size
  claim every id, dancer in @season.dancers { are_promises_to(@season, dancer.name, @promises[id]) }
  claim every id, dancer in @season.dancers { are_rests_due_to(@season, dancer.name, @rests[id]) }

type RoleRests = Map<Text, [Int; 2]>

// The days off that follow an appearance on `day`.
data Rest { day: DayNumber, rest_days: Int }

spec fn are_ids_of(season: Season, ids: Map<Text, Int>) -> Bool {
  (every dancer in season.dancers { ids.has(dancer.name) }) and every name, id in ids {
    0 <= id < season.dancers.size and season.dancers[id].name == name
  }
}

spec fn are_role_rests_of(season: Season, role_rests: RoleRests) -> Bool {
  (every ballet in season.ballets {
    role_rests.get(ballet.name) is some(rests)
      and rests[0] == ballet.roles[0].rest_days
      and rests[1] == ballet.roles[1].rest_days
  })
    and every name, _ in role_rests {
      any ballet in season.ballets { ballet.name == name }
    }
}

spec fn are_promises_to(season: Season, name: Str, ids: [Int]) -> Bool {
  ids.all_distinct(id => id)
    and every id in ids { 0 <= id < season.promises.size }
    and every id, promise in season.promises { ids.has(id) == (promise.dancer == name) }
}

spec fn are_rests_due_to(season: Season, name: Str, rests: [Rest]) -> Bool {
  opaque
  every performance in season.performances {
    is_over(season, performance)
      or rests_after_what_is_danced(season, name, performance.date)
        == any rest in rests { performance.date.day_number() - rest.day <= rest.rest_days }
  }
}

spec fn rests_after_what_is_danced(season: Season, name: Str, date: Date) -> Bool {
  rests_after_earlier_seasons(season, name, date) or rests_after_what_is_over(season, name, date)
}

spec fn rests_after_any_of(
  season: Season,
  name: Str,
  history: [PastPerformance],
  date: Date,
) -> Bool {
  any danced in history {
    rests_after_leading(season, name, danced.dancers, danced.ballet, days_from(danced.date, date))
  }
}

// Whether it has two different leads and no unknown ballet, and is earlier than all that's to come.
spec fn fits_in_history(season: Season, danced: PastPerformance) -> Bool {
  danced.dancers[0] != danced.dancers[1]
    and (danced.ballet is not some(name) or any ballet in season.ballets { ballet.name == name })
    and every performance in season.performances {
      is_over(season, performance) or danced.date < performance.date
    }
}

// Whether these performances call for just the rest that the rules do.
spec fn is_history_of(season: Season, history: [PastPerformance]) -> Bool {
  (every danced in history { fits_in_history(season, danced) }) and every dancer in season.dancers {
    every performance in season.performances {
      rests_after_any_of(season, dancer.name, history, performance.date)
        == rests_after_what_is_danced(season, dancer.name, performance.date)
    }
  }
}

pub fn Company.new(season: Season) -> Company {
  proved require is_consistent(season)
  claim result.season == season

  role_rests = role_rests_of(season)
  history = history_of(season)
  Company {
    season,
    dancer_ids: ids_of(season),
    role_rests,
    promises: season.dancers.map(dancer => promises_to(season, dancer.name)),
    rests: season.dancers.map(dancer => rests_due_to(season, role_rests, history, dancer)),
  }
}

fn ids_of(season: Season) -> Map<Text, Int> {
  claim are_ids_of(season, result)

  var ids = Map<Text, Int>()
  for id, dancer in season.dancers { ids[dancer.name] = id }
  ids
}

fn role_rests_of(season: Season) -> RoleRests {
  proved require is_consistent(season)
  claim are_role_rests_of(season, result)

  proof names_are_unique(season)
  var role_rests = RoleRests()
  for ballet in season.ballets {
    role_rests[ballet.name] = [ballet.roles[0].rest_days, ballet.roles[1].rest_days]
  }

  role_rests
}

fn promises_to(season: Season, name: Str) -> List<Int> {
  claim are_promises_to(season, name, result)

  var ids = List<Int>()
  for id, promise in season.promises {
    if promise.dancer == name { ids.push(id) }
  }

  ids
}

// All that has been danced. As far as rest goes, a performance that's over is one more in the past.
fn history_of(season: Season) -> List<PastPerformance> {
  proved require is_consistent(season)
  claim is_history_of(season, result)

  over = season.performances.filter_map(performance => {
    if not season.is_over(performance) { return none }
    Performance { date, ballet, announced, .. } = performance
    PastPerformance { date, dancers: try announced, ballet }
  })

  prove every danced in over { fits_in_history(season, danced) }
  season.past + over
}

fn rests_due_to(
  season: Season,
  role_rests: RoleRests,
  history: [PastPerformance],
  dancer: Dancer,
) -> List<Rest> {
  proved require is_consistent(season),
    are_role_rests_of(season, role_rests),
    season.dancers.has(dancer)
  proved require is_history_of(season, history)
  claim are_rests_due_to(season, dancer.name, result)

  var rests = List<Rest>()
  for at, danced in history {
    invariant every performance in season.performances {
      is_over(season, performance)
        or rests_after_any_of(season, dancer.name, history[..at], performance.date)
          == any rest in rests { performance.date.day_number() - rest.day <= rest.rest_days }
    }

    role = danced.dancers.find(dancer.name) else continue
    rest_days = length_of_rest(season, role_rests, dancer, danced.ballet, role)
    rests.push(Rest { day: danced.date.day_number(), rest_days })
  }

  rests
}

fn length_of_rest(
  season: Season,
  role_rests: RoleRests,
  dancer: Dancer,
  ballet: Str?,
  role: RoleIndex,
) -> Int {
  proved require is_consistent(season),
    are_role_rests_of(season, role_rests),
    season.dancers.has(dancer)
  claim is_length_of_rest(season, dancer.name, ballet, role, result)

  name = ballet else return dancer.rest_days
  rests = role_rests.get(name) else panic("a season with an unknown ballet is refused")
  max(dancer.rest_days, rests[role])
}

fn Company.lead(self, pairing: Pairing, role: RoleIndex) -> Lead {
  claim is_lead_of(@season, pairing, role, result)

  id = @dancer_ids.get(pairing.dancers[role])
    else panic("a season with an unknown dancer is refused")
  rest_days = length_of_rest(@season, @role_rests, @season.dancers[id], pairing.ballet, role)
  Lead { dancer: id, rest_days }
}

fn Company.is_resting(self, dancer: Int, performance: Performance) -> Bool {
  proved require 0 <= dancer < @season.dancers.size, @season.performances.has(performance)
  proved require not is_over(@season, performance)
  claim result == must_be_resting(@season, @season.dancers[dancer].name, performance)

  date = performance.date
  @season.dancers[dancer].rest_periods.any(period => period.from <= date <= period.to)
    or @rests[dancer].any(rest => date.day_number() - rest.day <= rest.rest_days)
}

// The days of a dancer's last turns at an occasion. Whoever has the earlier ones has waited longer.
data LastTurns {
  as_good: Int = Int.min_value(),  // Among those worth at least as much as the turn on offer.
  of_any_worth: Int = Int.min_value(),
}

LastTurns is Ordered

// For each dancer, how many have waited longer for a turn that's worth this much prestige.
pub fn Company.places_for(self, occasion: Occasion, prestige: Int) -> List<Int> {
  claim result.size == @season.dancers.size

  var last_turns = List.filled(@season.dancers.size, LastTurns {})
  for past in @season.past {
    if not past.occasions.has(occasion) { continue }
    day = past.date.day_number()
    is_as_good = @season.prestige.of_past(past) >= prestige
    for name in past.dancers {
      dancer = @dancer_ids.get(name) else continue
      edit last = last_turns[dancer]
      if is_as_good { last.as_good = max(last.as_good, day) }
      last.of_any_worth = max(last.of_any_worth, day)
    }
  }

  in_order = last_turns.sorted()
  last_turns.map(last => in_order.partition_point(other => other < last))
}

pub fn Company.choices_for(self, performance: Performance) -> List<Choice> {
  proved require @season.performances.has(performance), not is_over(@season, performance)
  claim are_choices_for(@season, performance, result)

  var choices = List<Choice>()
  for index in 0..@season.pairings.size {
    if @choice_for(performance, index) is some(choice) { choices.push(choice) }
  }

  choices
}

fn Company.choice_for(self, performance: Performance, index: Int) -> Choice? {
  proved require 0 <= index < @season.pairings.size, @season.performances.has(performance)
  proved require not is_over(@season, performance)
  claim (result is not none) == is_available(@season, performance, @season.pairings[index])
  claim if result is some(choice) {
    choice.pairing == index and is_choice_for(@season, performance, choice)
  }

  pairing = @season.pairings[index]
  if pairing.ballet != performance.ballet { return none }
  first = @lead(pairing, 0)
  second = @lead(pairing, 1)
  if @is_resting(first.dancer, performance) or @is_resting(second.dancer, performance) {
    return none
  }

  promises = @promises_kept(first.dancer, second.dancer, performance)
  kept_roles = roles_kept(performance, pairing.dancers)
  Choice { pairing: index, leads: [first, second], promises, kept_roles }
}

fn Company.promises_kept(self, first: Int, second: Int, performance: Performance) -> List<Int> {
  spec dancers = @season.dancers
  proved require 0 <= first < dancers.size, 0 <= second < dancers.size
  proved require dancers[first].name != dancers[second].name
  claim result.all_distinct(id => id) and every id in result { 0 <= id < @season.promises.size }
  claim every id, promise in @season.promises {
    result.has(id)
      == counts_toward(promise, performance, [dancers[first].name, dancers[second].name])
  }

  (@promises[first] + @promises[second]).filter(id => applies_to(@season.promises[id], performance))
}

fn roles_kept(performance: Performance, pair: Pair) -> Int {
  claim result == roles_changed(performance, none) - roles_changed(performance, pair)

  announced = performance.announced else return 0
  Int(announced[0] == pair[0]) + Int(announced[1] == pair[1])
}
