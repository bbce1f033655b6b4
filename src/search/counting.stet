// The first four parts of a Score, counted afresh from the picks. Only proofs use this.
import ../aims { Losses }
import ./plan { Plan }
import ./score { Picks, Score }

pub spec fn losses_in(score: Score) -> Losses {
  Losses {
    missing: score.missing,
    uncast: score.uncast,
    uncast_prestige: score.uncast_prestige,
    changed: score.changed,
  }
}

pub spec fn losses_from(plan: Plan, picks: Picks) -> Losses {
  opaque

  claim result.missing >= 0 and result.uncast >= 0 and result.uncast_prestige >= 0
  claim result.changed >= 0

  nights = range_list(0, picks.size)
  Losses {
    missing: range_list(0, plan.wanted.size).sum(id => shortfall(plan, picks, id)),
    uncast: nights.count(night => is_uncast(picks, night)),
    uncast_prestige: nights.sum(night => prestige_lost(plan, picks, night)),
    changed: nights.sum(night => roles_lost(plan, picks, night)),
  }
}

pub spec fn is_uncast(picks: Picks, night: Int) -> Bool {
  0 <= night < picks.size and picks[night] is none
}

pub spec fn prestige_lost(plan: Plan, picks: Picks, night: Int) -> Int {
  if is_uncast(picks, night) and night < plan.nights.size { plan.nights[night].prestige } else { 0 }
}

pub spec fn roles_lost(plan: Plan, picks: Picks, night: Int) -> Int {
  claim result >= 0

  if not (0 <= night < plan.nights.size) { return 0 }
  announced = plan.nights[night].announced_roles
  if picks.get(night) is some(some(choice)) and plan.offers(night, choice) {
    announced - plan.nights[night].choices[choice].kept_roles
  } else {
    announced
  }
}

pub spec fn shortfall(plan: Plan, picks: Picks, id: Int) -> Int {
  if 0 <= id < plan.wanted.size { max(plan.wanted[id] - awarded(plan, picks, id), 0) } else { 0 }
}

pub spec fn awarded(plan: Plan, picks: Picks, id: Int) -> Int {
  opaque
  range_list(0, picks.size).count(night => helps(plan, picks, night, id))
}

// Whether the pick for a night counts toward a promise.
pub spec fn helps(plan: Plan, picks: Picks, night: Int, id: Int) -> Bool {
  0 <= night < picks.size
    and picks[night] is some(choice)
    and plan.offers(night, choice)
    and plan.nights[night].choices[choice].promises.has(id)
}

// How many missing appearances a choice for an uncast night would make up.
pub spec fn gain(plan: Plan, picks: Picks, night: Int, choice: Int) -> Int {
  if not plan.offers(night, choice) { return 0 }
  plan.nights[night].choices[choice].promises.count(id => shortfall(plan, picks, id) > 0)
}

pub proof fn losses_with_nothing_cast(plan: Plan, picks: Picks) {
  require picks.size == plan.nights.size, every pick in picks { pick is none }
  claim every id: Int { awarded(plan, picks, id) == 0 }
  claim losses_from(plan, picks) == Losses {
    missing: plan.wanted.sum(),
    uncast: picks.size,
    uncast_prestige: plan.nights.sum(night => night.prestige),
    changed: plan.nights.sum(night => night.announced_roles),
  }
}

pub proof fn effect_of_award(plan: Plan, picks: Picks, night: Int, choice: Int) {
  require picks.size == plan.nights.size, plan.offers(night, choice), picks[night] is none

  spec after = picks.with_item_at(night, choice)
  spec ids = plan.nights[night].choices[choice].promises
  claim every id: Int {
    awarded(plan, after, id) == awarded(plan, picks, id) + Int(ids.has(id))
  }

  claim losses_from(plan, after).missing
    == losses_from(plan, picks).missing - gain(plan, picks, night, choice)
  claim losses_from(plan, after).uncast == losses_from(plan, picks).uncast - 1
  claim losses_from(plan, after).uncast_prestige
    == losses_from(plan, picks).uncast_prestige - plan.nights[night].prestige
  claim losses_from(plan, after).changed
    == losses_from(plan, picks).changed - plan.nights[night].choices[choice].kept_roles

  nights = range_list(0, picks.size)
  prove every id: Int {
    awarded(plan, after, id) == awarded(plan, picks, id) + Int(ids.has(id))
  } by {
    unfold awarded(plan, picks, id)
    count_differs_at(
      nights,
      night,
      at => helps(plan, after, at, id),
      at => helps(plan, picks, at, id),
    )
  }

  unfold losses_from(plan, picks)
  count_differs_at(nights, night, at => is_uncast(after, at), at => is_uncast(picks, at))
  sum_differs_at(
    nights,
    night,
    at => prestige_lost(plan, after, at),
    at => prestige_lost(plan, picks, at),
  )
  sum_differs_at(
    nights,
    night,
    at => roles_lost(plan, after, at),
    at => roles_lost(plan, picks, at),
  )
  count_members(ids, plan.wanted.size, id => shortfall(plan, picks, id) > 0)
}

// Counting among some different numbers is the same as counting those in a range that holds them.
proof fn count_members(ids: [Int], size: Int, is_counted: fn(Int) -> Bool) {
  require ids.all_distinct(id => id), every id in ids { 0 <= id < size }
  claim range_list(0, size).count(id => ids.has(id) and is_counted(id)) == ids.count(is_counted)

  if ids.last() is some(last) {
    rest = ids[..ids.size - 1]
    count_members(rest, size, is_counted)
    count_differs_at(
      range_list(0, size),
      last,
      id => ids.has(id) and is_counted(id),
      id => rest.has(id) and is_counted(id),
    )
  }
}
