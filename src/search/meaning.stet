// What a Plan and its picks mean in the season's own terms. Only proofs use this, to carry what's
// known of the search over to the cast sheets.
import ../aims {
  is_as_announced, is_no_worse_than_announced, is_trade, losses_of, no_casting_is_better,
  no_trade_is_better, roles_changed,
}
import ../mistakes { is_consistent, names_are_unique }
import ../over { already_danced, prestige_missed, still_owed, was_danced_toward, was_missed }
import ../promises { appearances_toward, counts_toward }
import ../rules {
  RoleIndex, clashes_with, is_allowed, must_be_resting, is_over, keeps_what_is_over,
  leads_may_dance, lists_each_performance, is_length_of_rest,
}
import ../season { Pairing, Performance, Promise, Season }
import ../sheet { CastSheet }
import ./counting { awarded, helps, is_uncast, losses_from, prestige_lost, roles_lost, shortfall }
import ./exhaustive { is_unbeaten }
import ./plan { Choice, Lead, Night, Plan, announced_picks }
import ./trades { no_trade_helps, traded }
import ./score { Picks }

pub spec fn is_plan_of(season: Season, plan: Plan) -> Bool {
  is_permutation(
    plan.nights.map(night => night.performance),
    to_come(season, season.performances.size),
  )
    and every night in plan.nights { is_night_of(season, night) }
    and plan.wanted.size == season.promises.size
    and every id, promise in season.promises {
      plan.wanted[id] == min(still_owed(season, promise), chances_for(plan.nights, id))
    }
}

// The positions of those of the first `count` performances that aren't over.
pub spec fn to_come(season: Season, count: Int) -> [Int] {
  range_list(0, count).filter(at => is_to_come(season, at))
}

spec fn is_to_come(season: Season, at: Int) -> Bool {
  season.performances.get(at) is some(performance) and not is_over(season, performance)
}

// How many nights could count toward a promise.
pub spec fn chances_for(nights: [Night], id: Int) -> Int {
  nights.count(night => any choice in night.choices { choice.promises.has(id) })
}

pub spec fn is_night_of(season: Season, night: Night) -> Bool {
  season.performances.get(night.performance) is some(performance)
    and not is_over(season, performance)
    and night.day == performance.date.day_number()
    and night.prestige == season.prestige.worth(performance)
    and night.announced_roles == roles_changed(performance, none)
    and are_choices_for(season, performance, night.choices)
}

pub proof fn night_is_valid(season: Season, night: Night) {
  require is_night_of(season, night), night.has_valid_queues(season.dancers.size)
  claim night.is_valid(season.dancers.size, season.promises.size)
}

// Whether these are all the pairs that could dance a performance, and no others.
pub spec fn are_choices_for(season: Season, performance: Performance, choices: [Choice]) -> Bool {
  (every choice in choices { is_choice_for(season, performance, choice) })
    and every index, pairing in season.pairings {
      not is_available(season, performance, pairing)
        or any choice in choices { choice.pairing == index }
    }
}

pub spec fn is_choice_for(season: Season, performance: Performance, choice: Choice) -> Bool {
  opaque
  season.pairings.get(choice.pairing) is some(pairing)
    and is_available(season, performance, pairing)
    and is_lead_of(season, pairing, 0, choice.leads[0])
    and is_lead_of(season, pairing, 1, choice.leads[1])
    and choice.kept_roles
      == roles_changed(performance, none) - roles_changed(performance, pairing.dancers)
    and choice.is_valid(season.dancers.size, season.promises.size)
    and every id, promise in season.promises {
      choice.promises.has(id) == counts_toward(promise, performance, pairing.dancers)
    }
}

// Whether a pair could dance a performance, if they had no other to come.
pub spec fn is_available(season: Season, performance: Performance, pairing: Pairing) -> Bool {
  pairing.ballet == performance.ballet
    and not must_be_resting(season, pairing.dancers[0], performance)
    and not must_be_resting(season, pairing.dancers[1], performance)
}

pub spec fn is_lead_of(season: Season, pairing: Pairing, role: RoleIndex, lead: Lead) -> Bool {
  season.dancers.get(lead.dancer) is some(dancer)
    and dancer.name == pairing.dancers[role]
    and is_length_of_rest(season, dancer.name, pairing.ballet, role, lead.rest_days)
}

// Whether the sheets name the pairs that are picked.
pub spec fn shows(season: Season, plan: Plan, picks: Picks, sheets: [CastSheet]) -> Bool {
  lists_each_performance(season, sheets)
    and keeps_what_is_over(season, sheets)
    and picks.size == plan.nights.size
    and every at, night in plan.nights { shows_night(season, night, picks[at], sheets) }
}

pub spec fn shows_night(season: Season, night: Night, pick: Int?, sheets: [CastSheet]) -> Bool {
  sheet = sheets.get(night.performance) else return false
  made = pick else return sheet.leads is none
  night.choices.get(made) is some(choice)
    and season.pairings.get(choice.pairing) is some(pairing)
    and sheet.leads == some(pairing.dancers)
}

// The night that stands for the performance at `at`.
pub spec fn night_for(plan: Plan, at: Int) -> Int {
  plan.nights.find_where(night => night.performance == at) else -1
}

pub proof fn nights_are_performances(season: Season, plan: Plan) {
  require is_plan_of(season, plan)
  claim plan.nights.all_distinct(night => night.performance)
  claim every at in 0..season.performances.size {
    if is_to_come(season, at) {
      0 <= night_for(plan, at) < plan.nights.size
        and plan.nights[night_for(plan, at)].performance == at
    }
  }
}

// Whether either lead of a sheet would lose any rest by also dancing as `other` says.
spec fn costs_rest(season: Season, sheet: CastSheet, other: CastSheet) -> Bool {
  sheet.leads is some(leads)
    and (clashes_with(season, leads[0], sheet.performance, 0, other)
      or clashes_with(season, leads[1], sheet.performance, 1, other))
}

// What the sheet says of a night that's cast.
proof fn sheet_of_pick(season: Season, plan: Plan, picks: Picks, sheets: [CastSheet], night: Int) {
  require is_plan_of(season, plan), shows(season, plan, picks, sheets), 0 <= night < picks.size

  spec at = plan.nights[night].performance
  claim is_to_come(season, at)
    and plan.nights[night].day == sheets[at].performance.date.day_number()
  claim if picks[night] is some(pick) {
    plan.offers(night, pick)
      and season.pairings.get(plan.nights[night].choices[pick].pairing) is some(pairing)
      and sheets[at].leads == some(pairing.dancers)
      and is_available(season, sheets[at].performance, pairing)
      and is_lead_of(season, pairing, 0, plan.nights[night].choices[pick].leads[0])
      and is_lead_of(season, pairing, 1, plan.nights[night].choices[pick].leads[1])
  } else {
    sheets[at].leads is none
  }
}

// The plan's test for a clash between two nights is the same as the rules'.
proof fn clash_is_lost_rest(
  season: Season,
  plan: Plan,
  picks: Picks,
  sheets: [CastSheet],
  night: Int,
  other: Int,
) {
  require is_consistent(season), is_plan_of(season, plan), shows(season, plan, picks, sheets)
  require 0 <= night < picks.size, 0 <= other < picks.size
  claim if picks[night] is some(choice) {
    sheet = sheets[plan.nights[night].performance]
    other_sheet = sheets[plan.nights[other].performance]
    clashes = picks[other] is some(made) and plan.clash(night, choice, other, made)
    clashes == costs_rest(season, sheet, other_sheet)
  }

  names_are_unique(season)
  sheet_of_pick(season, plan, picks, sheets, night)
  sheet_of_pick(season, plan, picks, sheets, other)
}

pub proof fn allowed_picks_keep_the_rules(
  season: Season,
  plan: Plan,
  picks: Picks,
  sheets: [CastSheet],
) {
  require is_consistent(season), is_plan_of(season, plan), shows(season, plan, picks, sheets)
  require plan.allows(picks)
  claim every at in 0..sheets.size { leads_may_dance(season, sheets, at) } by {
    nights_are_performances(season, plan)
    night = night_for(plan, at)
    if is_to_come(season, at) and sheets[at].leads is not none {
      sheet_of_pick(season, plan, picks, sheets, night)
      prove every index, other in sheets {
        index == at or not costs_rest(season, sheets[at], other)
      } by {
        // Whoever would lose rest to a performance that's over wasn't a choice.
        if is_to_come(season, index) {
          clash_is_lost_rest(season, plan, picks, sheets, night, night_for(plan, index))
        }
      }
    }
  }
}

// The promised appearances that no casting could give. The search leaves them out of its score.
pub spec fn out_of_reach(season: Season, plan: Plan) -> Int {
  season.promises.sum(promise => still_owed(season, promise)) - plan.wanted.sum()
}

// A total over the sheets is what's over, plus the same total taken night by night.
proof fn sum_by_nights(
  season: Season,
  plan: Plan,
  sheets: [CastSheet],
  of_sheet: fn(CastSheet) -> Int,
  of_night: fn(Int) -> Int,
  if_over: fn(Performance) -> Int,
) {
  require is_plan_of(season, plan), sheets.size == season.performances.size
  require every at, night in plan.nights { of_night(at) == of_sheet(sheets[night.performance]) }
  require every at, performance in season.performances {
    if_over(performance) == if is_over(season, performance) { of_sheet(sheets[at]) } else { 0 }
  }

  claim season.performances.sum(if_over) + range_list(0, plan.nights.size).sum(of_night)
    == sheets.sum(of_sheet)

  order = plan.nights.map(night => night.performance)
  all = range_list(0, sheets.size)
  terms = sheets.map(of_sheet)
  permutation_sum(order, to_come(season, sheets.size), at => terms.get(at) else 0)
  prove order.map(at => terms.get(at) else 0) == range_list(0, plan.nights.size).map(of_night)
  coming = all.map(at => if is_to_come(season, at) { terms.get(at) else 0 } else { 0 })
  prove to_come(season, sheets.size).sum(at => terms.get(at) else 0) == coming.sum()
  over = season.performances.map(if_over)
  prove every at in 0..terms.size { terms[at] == over[at] + coming[at] }
  prove terms.sum() == over.sum() + coming.sum()
}

proof fn awards_agree(
  season: Season,
  plan: Plan,
  picks: Picks,
  sheets: [CastSheet],
  id: Int,
  promise: Promise,
) {
  require is_plan_of(season, plan), shows(season, plan, picks, sheets)
  require 0 <= id < season.promises.size, promise == season.promises[id]
  claim already_danced(season, promise) + awarded(plan, picks, id)
    == appearances_toward(promise, sheets)
  claim 0 <= awarded(plan, picks, id) <= chances_for(plan.nights, id)

  sum_by_nights(
    season,
    plan,
    sheets,
    sheet => Int(sheet.leads is some(leads) and counts_toward(promise, sheet.performance, leads)),
    night => Int(helps(plan, picks, night, id)),
    performance => Int(was_danced_toward(season, promise, performance)),
  )
}

pub proof fn losses_agree(season: Season, plan: Plan, picks: Picks, sheets: [CastSheet]) {
  require is_plan_of(season, plan), shows(season, plan, picks, sheets)

  spec counted = losses_from(plan, picks)
  claim losses_of(season, sheets).missing == counted.missing + out_of_reach(season, plan)
  claim losses_of(season, sheets).uncast
    == counted.uncast + season.performances.count(one => was_missed(season, one))
  claim losses_of(season, sheets).uncast_prestige
    == counted.uncast_prestige + season.performances.sum(one => prestige_missed(season, one))
  claim losses_of(season, sheets).changed == counted.changed

  sum_by_nights(
    season,
    plan,
    sheets,
    sheet => Int(sheet.leads is none),
    night => Int(is_uncast(picks, night)),
    performance => Int(was_missed(season, performance)),
  )
  sum_by_nights(
    season,
    plan,
    sheets,
    sheet => if sheet.leads is none { season.prestige.worth(sheet.performance) } else { 0 },
    night => prestige_lost(plan, picks, night),
    performance => prestige_missed(season, performance),
  )
  sum_by_nights(
    season,
    plan,
    sheets,
    sheet => roles_changed(sheet.performance, sheet.leads),
    night => roles_lost(plan, picks, night),
    _ => 0,
  )
  ids = range_list(0, plan.wanted.size)
  missing = season.promises.map(
    promise => max(promise.appearances - appearances_toward(promise, sheets), 0)
  )
  owed = season.promises.map(promise => still_owed(season, promise))
  short = ids.map(id => shortfall(plan, picks, id))
  prove every id in 0..ids.size { missing[id] + plan.wanted[id] == short[id] + owed[id] } by {
    awards_agree(season, plan, picks, sheets, id, season.promises[id])
  }
}

// The picks that any allowed sheets show. They're those of `near` wherever that will do.
spec fn picks_for(season: Season, plan: Plan, sheets: [CastSheet], near: Picks) -> Picks {
  opaque

  claim result.size == plan.nights.size
  claim every at, night in plan.nights {
    result[at] == pick_for(season, night, sheets, near.get(at) else none)
  }

  range_list(0, plan.nights.size).map(at => if plan.nights.get(at) is some(night) {
    pick_for(season, night, sheets, near.get(at) else none)
  } else {
    none
  })
}

spec fn pick_for(season: Season, night: Night, sheets: [CastSheet], near: Int?) -> Int? {
  if shows_night(season, night, near, sheets) { return near }
  leads = try sheets.get(night.performance)?.leads
  night.choices.find_where(
    choice => season.pairings.get(choice.pairing) is some(pairing) and pairing.dancers == leads
  )
}

proof fn allowed_leads_are_a_choice(season: Season, night: Night, sheets: [CastSheet]) {
  require is_night_of(season, night), is_allowed(season, sheets)
  claim if sheets[night.performance].leads is some(leads) {
    any choice in night.choices {
      season.pairings.get(choice.pairing) is some(pairing) and pairing.dancers == leads
    }
  }

  prove leads_may_dance(season, sheets, night.performance)
}

// A night whose sheet is as announced shows its announced choice.
proof fn announced_choice_is_shown(season: Season, night: Night, sheets: [CastSheet]) {
  require is_night_of(season, night), is_allowed(season, sheets), is_as_announced(sheets)
  claim shows_night(season, night, night.announced_choice(), sheets)

  allowed_leads_are_a_choice(season, night, sheets)
}

// The search can reach every casting that the rules allow.
proof fn allowed_sheets_can_be_picked(
  season: Season,
  plan: Plan,
  sheets: [CastSheet],
  near: Picks,
) {
  require is_consistent(season), is_plan_of(season, plan), is_allowed(season, sheets)

  spec picks = picks_for(season, plan, sheets, near)
  claim shows(season, plan, picks, sheets) and plan.allows(picks)

  nights_are_performances(season, plan)
  prove every at, night in plan.nights { shows_night(season, night, picks[at], sheets) } by {
    allowed_leads_are_a_choice(season, night, sheets)
  }

  prove every night in 0..picks.size {
    every other in 0..picks.size {
      night == other
        or picks[night] is not some(choice)
        or picks[other] is not some(made)
        or not plan.clash(night, choice, other, made)
    }
  } by {
    clash_is_lost_rest(season, plan, picks, sheets, night, other)
  }
}

pub proof fn trades_agree(season: Season, plan: Plan, picks: Picks, sheets: [CastSheet]) {
  require is_consistent(season), is_plan_of(season, plan), shows(season, plan, picks, sheets)
  require every night in 0..plan.nights.size { no_trade_helps(plan, picks, night) }
  claim no_trade_is_better(season, sheets)

  prove every rival: List<CastSheet> {
    every at in 0..sheets.size {
      every given_up in 0..sheets.size {
        if is_allowed(season, rival) and is_trade(season, sheets, rival, at, given_up) {
          losses_of(season, sheets).are_no_worse_than(losses_of(season, rival))
        }
      }
    }
  } by {
    nights_are_performances(season, plan)
    allowed_sheets_can_be_picked(season, plan, rival, picks)
    after = picks_for(season, plan, rival, picks)
    losses_agree(season, plan, picks, sheets)
    losses_agree(season, plan, after, rival)
    night = night_for(plan, at)
    prove after[night] is some(choice)
      and after == traded(picks, night, choice, night_for(plan, given_up))
    prove no_trade_helps(plan, picks, night)
  }
}

pub proof fn best_castings_agree(season: Season, plan: Plan, picks: Picks, sheets: [CastSheet]) {
  require is_consistent(season), is_plan_of(season, plan), shows(season, plan, picks, sheets)
  claim if is_unbeaten(plan, losses_from(plan, picks)) { no_casting_is_better(season, sheets) }

  losses_agree(season, plan, picks, sheets)
  prove every rival: List<CastSheet> {
    if is_allowed(season, rival) and is_unbeaten(plan, losses_from(plan, picks)) {
      losses_of(season, sheets).are_no_worse_than(losses_of(season, rival))
    }
  } by {
    allowed_sheets_can_be_picked(season, plan, rival, picks)
    losses_agree(season, plan, picks_for(season, plan, rival, picks), rival)
  }
}

pub proof fn announcements_agree(season: Season, plan: Plan, picks: Picks, sheets: [CastSheet]) {
  require is_consistent(season), is_plan_of(season, plan), shows(season, plan, picks, sheets)
  require not plan.allows(announced_picks(plan))
    or losses_from(plan, picks).are_no_worse_than(losses_from(plan, announced_picks(plan)))
  claim is_no_worse_than_announced(season, sheets)

  losses_agree(season, plan, picks, sheets)
  prove every rival: List<CastSheet> {
    if is_allowed(season, rival) and is_as_announced(rival) {
      losses_of(season, sheets).are_no_worse_than(losses_of(season, rival))
    }
  } by {
    allowed_sheets_can_be_picked(season, plan, rival, announced_picks(plan))
    found = picks_for(season, plan, rival, announced_picks(plan))
    prove every at, night in plan.nights {
      shows_night(season, night, announced_picks(plan)[at], rival)
    } by {
      announced_choice_is_shown(season, night, rival)
    }

    prove found == announced_picks(plan)
    losses_agree(season, plan, announced_picks(plan), rival)
  }
}
