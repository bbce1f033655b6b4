// A branch-and-bound search through every casting. It only gets to the end of a small season.
import ./board { Board }
import ./plan { Plan }
import ./score { Score, Solution }

// Replaces `best` with any better casting that it finds within `steps`. Returns true if it got to
// the end, so that no casting is better.
pub fn search_all(plan: Plan, edit best: Solution, steps: Int) -> Bool {
  proved require plan.is_solved_by(best)
  claim plan.is_solved_by(best)

  var board = Board(plan), steps_left = steps
  explore(edit board, 0, edit best, edit steps_left)
}

// Tries every way to cast the nights from `night` on. Returns false if it runs out of steps.
fn explore(edit board: Board, night: Int, edit best: Solution, edit steps_left: Int) -> Bool {
  spec plan = old board.plan
  proved require plan.is_solved_by(best)
  claim board.plan == plan and plan.is_solved_by(best)

  if board.score < best.score { best = board.solution() }

  // Each level pays for the nights that its bound looks at, which also keeps the recursion shallow.
  nights = board.plan.nights
  steps_left -= nights.size - night
  if steps_left < 0 { return false }
  if night == nights.size or lower_bound(board, night) >= best.score { return true }

  for choice in 0..nights[night].choices.size {
    invariant board.plan == plan and plan.is_solved_by(best)

    if board.obstacle(night, choice) is not none { continue }
    board.award(night, choice)
    if not explore(edit board, night + 1, edit best, edit steps_left) { return false }
    board.clear(night)
  }

  explore(edit board, night + 1, edit best, edit steps_left)
}

// No way to cast the nights from `first` on scores less than this. It supposes that each night gets
// both its best choice for the promises and its best choice for the rest of the score.
fn lower_bound(board: Board, first: Int) -> Score {
  var bound = board.score
  for night in first..board.plan.nights.size {
    var missing = 0, others = Score {}
    for choice in 0..board.plan.nights[night].choices.size {
      if board.obstacle(night, choice) is not none { continue }
      cost = board.cost(night, choice)
      missing = min(missing, cost.missing)
      others = min(others, Score { ..cost, missing: 0 })
    }

    bound.add(Score { ..others, missing })
  }

  Score { ..bound, missing: max(bound.missing, 0) }
}
