// What it takes for a Plan to say just what its season does. Only proofs use this.
import ../promises { counts_toward }
import ../rules { RoleIndex, in_rest_period, rest_is, rests_after_past }
import ../season { Pairing, Performance, Season }
import ./plan { Choice, Lead, Night, Plan }

pub spec fn is_plan_of(season: Season, plan: Plan) -> Bool {
  is_permutation(
    plan.nights.map(night => night.performance),
    range_list(0, season.performances.size),
  )
    and every night in plan.nights { is_night_of(season, night) }
    and plan.wanted.size == season.promises.size
    and every id, promise in season.promises {
      plan.wanted[id] == min(promise.appearances, chances_for(plan.nights, id))
    }
}

// How many nights could count toward a promise.
pub spec fn chances_for(nights: [Night], id: Int) -> Int {
  nights.count(night => any choice in night.choices { choice.promises.has(id) })
}

pub spec fn is_night_of(season: Season, night: Night) -> Bool {
  season.performances.get(night.performance) is some(performance)
    and night.day == performance.date.day_number()
    and night.prestige == season.prestige.worth(performance)
    and are_choices_for(season, performance, night.choices)
}

// Whether these are all the pairs that could dance a performance, and no others.
pub spec fn are_choices_for(season: Season, performance: Performance, choices: [Choice]) -> Bool {
  (every choice in choices { is_choice_for(season, performance, choice) })
    and every index, pairing in season.pairings {
      not is_available(season, performance, pairing)
        or any choice in choices { choice.pairing == index }
    }
}

pub spec fn is_choice_for(season: Season, performance: Performance, choice: Choice) -> Bool {
  opaque
  season.pairings.get(choice.pairing) is some(pairing)
    and is_available(season, performance, pairing)
    and is_lead_of(season, pairing, 0, choice.leads[0])
    and is_lead_of(season, pairing, 1, choice.leads[1])
    and choice.is_valid(season.dancers.size, season.promises.size)
    and every id, promise in season.promises {
      choice.promises.has(id) == counts_toward(promise, performance, pairing.dancers)
    }
}

// Whether a pair could dance a performance, if they had no other this season.
pub spec fn is_available(season: Season, performance: Performance, pairing: Pairing) -> Bool {
  pairing.ballet == performance.ballet
    and not is_away(season, pairing.dancers[0], performance)
    and not is_away(season, pairing.dancers[1], performance)
}

pub spec fn is_away(season: Season, name: Str, performance: Performance) -> Bool {
  in_rest_period(season, name, performance.date) or rests_after_past(season, name, performance.date)
}

pub spec fn is_lead_of(season: Season, pairing: Pairing, role: RoleIndex, lead: Lead) -> Bool {
  season.dancers.get(lead.dancer) is some(dancer)
    and dancer.name == pairing.dancers[role]
    and rest_is(season, dancer.name, pairing.ballet, role, lead.rest_days)
}
