// An iterated local search, for seasons that are too large to search in full. Each attempt jolts a
// good casting, and then tries many small moves, undoing any that make it worse.
import ./board { Board }
import ./moves { Mover }
import ./plan { Plan }
import ./rescue { rescue_nights }
import ./score { Score, Solution, Stage }

// These were chosen by trials on seasons like those in test/large.py.
const jolts_per_attempt = 3
const passes_per_attempt = 20
const attempts_for_guarantees = 4  // For each attempt that another stage gets.

const stages: List<Stage> = [:guarantees, :rotation(0), :rotation(1), :rotation(2), :evenness]

// Returns the best casting that it comes across, in this many attempts for each stage.
pub fn search_nearby(plan: Plan, attempts: Int) -> Solution {
  claim plan.is_solved_by(result)

  var best = Board(plan).solution()
  for stage in stages {
    invariant plan.is_solved_by(best)

    // This may come to differ from `best` in the parts that the stage ignores.
    var start = best
    for seed in 0..if stage is :guarantees {
      attempts * attempts_for_guarantees
    } else {
      attempts
    } {
      invariant plan.is_solved_by(best) and plan.is_solved_by(start)

      var mover = Mover(Board.of(plan, start.picks), stage, u64(seed))
      if not attempt(edit mover, stage, edit best) { break }
      if mover.score() <= stage.view(start.score) { start = mover.board.solution() }
    }

    rescue_nights(plan, edit best)  // The next stage then rotates the nights that will be danced.
  }

  best
}

// Returns false if the stage has nothing left to work on.
fn attempt(edit mover: Mover, stage: Stage, edit best: Solution) -> Bool {
  spec plan = old mover.board.plan
  proved require plan.is_solved_by(best)
  claim mover.board.plan == plan and plan.is_solved_by(best)

  for pass in 0..passes_per_attempt {
    invariant mover.board.plan == plan and plan.is_solved_by(best)

    focus = nights_to_work_on(mover.board, stage)
    if focus.is_empty() { return false }
    if pass == 0 {
      for _ in 0..jolts_per_attempt {
        invariant mover.board.plan == plan

        mover.shake(focus)
      }
    }

    for _ in 0..mover.board.picks.size {
      invariant mover.board.plan == plan and plan.is_solved_by(best)

      before = mover.score()
      mover.shake(focus)
      if mover.score() > before { mover.undo() }
      if mover.board.score < best.score { best = mover.board.solution() }
    }
  }

  true
}

fn nights_to_work_on(board: Board, stage: Stage) -> List<Int> {
  nights = board.plan.nights
  all = List.filled_by(nights.size, night => night)
  match stage {
    :guarantees => {
      uncast = board.vacancies()
      if uncast.is_empty() { all.filter(night => could_keep_promise(board, night)) } else { uncast }
    }
    :rotation(rank) => all.filter(night => nights[night].occasions.has(rank))
    :evenness => all
  }
}

fn could_keep_promise(board: Board, night: Int) -> Bool {
  for choice in 0..board.plan.nights[night].choices.size {
    if board.cost(night, choice).missing < 0 { return true }
  }

  false
}
