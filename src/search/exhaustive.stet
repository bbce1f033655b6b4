// A branch-and-bound search through every casting. It only gets to the end of a small season.
import ../aims { Losses }
import ./board { Board }
import ./counting { awarded, effect_of_award, gain, helps, losses_from, losses_in }
import ./plan { Plan }
import ./score { Picks, Score, Solution }

// Whether every casting loses at least this much.
pub spec fn is_unbeaten(plan: Plan, least: Losses) -> Bool {
  every rival: Picks {
    not plan.allows(rival) or least.are_no_worse_than(losses_from(plan, rival))
  }
}

// The first `count` picks, with the other nights uncast.
spec fn first_picks(picks: Picks, count: Int) -> Picks {
  opaque

  claim result.size == picks.size
  claim every night, pick in result {
    pick == if night < count { picks[night] } else { none }
  }

  range_list(0, picks.size)
    .map(night => if night < count { picks.get(night) else none } else { none })
}

// Whether `rival` is a way to cast the nights from `first` on, after these picks for the others.
spec fn completes(plan: Plan, picks: Picks, first: Int, rival: Picks) -> Bool {
  plan.allows(rival) and first_picks(rival, first) == picks
}

spec fn completions_lose(plan: Plan, picks: Picks, first: Int, least: Losses) -> Bool {
  every rival: Picks {
    not completes(plan, picks, first, rival) or least.are_no_worse_than(losses_from(plan, rival))
  }
}

// Replaces `best` with any better casting that it finds within `steps`. Returns true if it got to
// the end, so that no casting is better.
pub fn search_all(plan: Plan, edit best: Solution, steps: Int) -> Bool {
  proved require plan.is_solved_by(best)
  claim plan.may_replace(old best, best)
  claim if result { is_unbeaten(plan, losses_in(best.score)) }

  var board = Board(plan), steps_left = steps
  explore(edit board, 0, edit best, edit steps_left)
}

// Tries every way to cast the nights from `night` on. Returns false if it runs out of steps.
fn explore(edit board: Board, night: Int, edit best: Solution, edit steps_left: Int) -> Bool {
  spec plan = old board.plan
  spec picks = old board.picks
  proved require plan.is_solved_by(best)
  proved require 0 <= night <= picks.size, every later in night..picks.size { picks[later] is none }
  claim board.plan == plan
  claim plan.may_replace(old best, best)
  claim if result {
    board.picks == picks and completions_lose(plan, picks, night, losses_in(best.score))
  }

  if board.score < best.score { best = board.solution() }

  // Each level pays for the nights that its bound looks at, which also keeps the recursion shallow.
  nights = board.plan.nights
  if steps_left < nights.size - night { return false }
  steps_left -= nights.size - night
  if night == nights.size or lower_bound(board, night) >= best.score { return true }

  for choice in 0..nights[night].choices.size {
    invariant board.plan == plan and board.picks == picks
    invariant every done in 0..choice {
      not plan.has_room(picks, night, done)
        or completions_lose(plan, picks.with_item_at(night, done), night + 1, losses_in(best.score))
    }

    if board.obstacle(night, choice) is not none { continue }
    board.award(night, choice)
    if not explore(edit board, night + 1, edit best, edit steps_left) { return false }
    board.clear(night)
  }

  is_finished = explore(edit board, night + 1, edit best, edit steps_left)
  prove every rival: Picks {
    if is_finished and completes(plan, picks, night, rival) {
      losses_in(best.score).are_no_worse_than(losses_from(plan, rival))
    }
  } by {
    if rival[night] is some(choice) { prove plan.has_room(picks, night, choice) }
  }

  is_finished
}

// Whether no part of a bound is above that part of the losses.
spec fn is_below(bound: Score, losses: Losses) -> Bool {
  bound.missing <= losses.missing
    and bound.uncast <= losses.uncast
    and bound.uncast_prestige <= losses.uncast_prestige
    and bound.changed <= losses.changed
}

// No way to cast the nights from `first` on scores less than this. It supposes that each night gets
// both its best choice for the promises and its best choice for the rest of the score.
fn lower_bound(board: Board, first: Int) -> Score {
  proved require 0 <= first <= board.picks.size
  claim completions_lose(board.plan, board.picks, first, losses_in(result))

  var bound = board.score
  for night in first..board.plan.nights.size {
    invariant every rival: Picks {
      not completes(board.plan, board.picks, first, rival)
        or is_below(bound, losses_from(board.plan, first_picks(rival, night)))
    }

    bound.add(least_cost(board, night))
    prove every rival: Picks {
      if completes(board.plan, board.picks, first, rival) {
        is_below(bound, losses_from(board.plan, first_picks(rival, night + 1)))
      }
    } by {
      before = first_picks(rival, night)
      if rival[night] is some(choice) {
        prove first_picks(rival, night + 1) == before.with_item_at(night, choice)
        prove board.plan.has_room(board.picks, night, choice)
        effect_of_award(board.plan, before, night, choice)
        gain_never_rises(board.plan, board.picks, before, night, choice)
      }
    }
  }

  Score { ..bound, missing: max(bound.missing, 0) }
}

fn least_cost(board: Board, night: Int) -> Score {
  proved require 0 <= night < board.picks.size
  claim is_least_cost(board, night, board.plan.nights[night].choices.size, result)

  var missing = 0, others = Score {}
  for choice in 0..board.plan.nights[night].choices.size {
    invariant is_least_cost(board, night, choice, Score { ..others, missing })
      and others.missing == 0

    if board.obstacle(night, choice) is not none { continue }
    cost = board.cost(night, choice)
    missing = min(missing, cost.missing)
    others = min(others, Score { ..cost, missing: 0 })
  }

  Score { ..others, missing }
}

// Whether a cost is at most that of leaving a night uncast, and of each of its first choices.
spec fn is_least_cost(board: Board, night: Int, count: Int, cost: Score) -> Bool {
  0 <= night < board.plan.nights.size
    and cost.missing <= 0
    and -1 <= cost.uncast <= 0
    and cost.uncast_prestige <= 0
    and cost.changed <= 0
    and if cost.uncast == 0 {
      cost.uncast_prestige == 0 and cost.changed == 0
    } else {
      cost.uncast_prestige == -board.plan.nights[night].prestige
    }
    and every choice in 0..count {
      not board.plan.has_room(board.picks, night, choice) or is_below(cost, Losses {
        missing: -gain(board.plan, board.picks, night, choice),
        uncast: -1,
        uncast_prestige: -board.plan.nights[night].prestige,
        changed: -board.plan.nights[night].choices[choice].kept_roles,
      })
    }
}

proof fn gain_never_rises(plan: Plan, picks: Picks, more: Picks, night: Int, choice: Int) {
  require more.size == picks.size, every at, pick in picks { pick is none or more[at] == pick }
  claim gain(plan, more, night, choice) <= gain(plan, picks, night, choice)

  prove every id: Int { awarded(plan, picks, id) <= awarded(plan, more, id) }
}
