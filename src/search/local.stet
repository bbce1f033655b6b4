// An iterated local search, for seasons that are too large to search in full. Each attempt jolts a
// good casting, and then tries many small moves, undoing any that make it worse.
import ./board { Board }
import ./counting { losses_from, losses_in }
import ./moves { Mover }
import ./plan { Night, Plan, announced_picks }
import ./trades { make_helpful_trades }
import ./score { Score, Solution, Stage }

// These were chosen by trials on seasons like those in test/large.py.
const jolts_per_attempt = 3
const passes_per_attempt = 20
const attempts_for_guarantees = 4  // For each attempt that a stage for fairness gets.

const fairness_stages: List<Stage> = [:rotation(0), :rotation(1), :rotation(2), :evenness]

// Keeps what promises it can, casts what nights it can, and keeps what announced roles it can, with
// fairness only to break ties.
pub fn draft_casting(plan: Plan, attempts: u32) -> Solution {
  claim plan.is_solved_by(result)
  claim if plan.allows(announced_picks(plan)) {
    losses_in(result.score).are_no_worse_than(losses_from(plan, announced_picks(plan)))
  }

  count = Int(attempts) * attempts_for_guarantees
  is_announced = plan.nights.any(night => night.announced_roles > 0)
  var best = Board.as_announced(plan).solution()

  // The stage for guarantees pays no heed to what's announced. So as much as possible is mended
  // before it, and what it has changed for no gain is put back afterward.
  if is_announced { run_stage(plan, :announcements, count, edit best) }
  run_stage(plan, :guarantees, count, edit best)
  if is_announced { run_stage(plan, :announcements, count, edit best) }
  best
}

// Returns the best casting that it comes across, in this many attempts for each stage.
pub fn search_nearby(plan: Plan, attempts: u32) -> Solution {
  claim plan.may_replace(draft_casting(plan, attempts), result)

  var best = draft_casting(plan, attempts)
  for stage in fairness_stages { run_stage(plan, stage, attempts, edit best) }

  best
}

fn run_stage(plan: Plan, stage: Stage, attempts: Int, edit best: Solution) {
  proved require plan.is_solved_by(best)
  claim plan.may_replace(old best, best)

  // This may come to differ from `best` in the parts that the stage ignores.
  var start = best
  for seed in 0..attempts {
    var mover = Mover(Board.of(plan, start.picks), stage, u64(seed))
    if not attempt(edit mover, stage, edit best) { break }
    if mover.score() <= stage.view(start.score) { start = mover.board.solution() }
  }

  // The next stage then rotates the nights that will be danced.
  make_helpful_trades(plan, edit best)
}

// Returns false if the stage has nothing left to work on.
fn attempt(edit mover: Mover, stage: Stage, edit best: Solution) -> Bool {
  spec plan = old mover.board.plan
  proved require plan.is_solved_by(best)
  claim mover.board.plan == plan and plan.may_replace(old best, best)

  for pass in 0..passes_per_attempt {
    focus = nights_to_work_on(mover.board, stage)
    if focus.is_empty() { return false }
    if pass == 0 {
      for _ in 0..jolts_per_attempt { mover.shake(focus) }
    }

    for _ in 0..mover.board.picks.size {
      before = mover.score()
      mover.shake(focus)
      if mover.score() > before { mover.undo() }
      if mover.board.score < best.score { best = mover.board.solution() }
    }
  }

  true
}

fn nights_to_work_on(board: Board, stage: Stage) -> List<Int> {
  claim board.plan.has_nights(result)

  nights = board.plan.nights
  all = List.filled_by(nights.size, night => night)
  match stage {
    :guarantees => {
      uncast = board.vacancies()
      if uncast.is_empty() { all.filter(night => could_keep_promise(board, night)) } else { uncast }
    }
    :announcements => all.filter(night => is_unsettled(board, night))
    :rotation(rank) => all.filter(night => nights[night].queues.any(queue => queue.rank == rank))
    :evenness => all
  }
}

// Whether another choice for a night might help one of the first four aims.
fn is_unsettled(board: Board, night: Int) -> Bool {
  proved require 0 <= night < board.picks.size

  Night { choices, announced_roles, .. } = board.plan.nights[night]
  choice = board.picks[night] else return not choices.is_empty()
  choices[choice].kept_roles < announced_roles or could_keep_promise(board, night)
}

fn could_keep_promise(board: Board, night: Int) -> Bool {
  proved require 0 <= night < board.picks.size

  for choice in 0..board.plan.nights[night].choices.size {
    if board.cost(night, choice).missing < 0 { return true }
  }

  false
}
