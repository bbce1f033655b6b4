// Makes each trade that helps one of the first three aims. A trade gives one night to a pair, and
// gives up at most one other for it. The searches may overlook one in a large season, so this tries
// them all.
import ./board { Board }
import ./plan { Plan }
import ./score { Score, Solution }

// A choice for a night, the night that's given up for it, and the score that results.
data Trade { choice: Int, given_up: Int?, score: Score }

// Whether a trade makes room for its choice.
spec fn Trade.fits(self, board: Board, night: Int) -> Bool {
  every other, pick in board.picks {
    other == night
      or @given_up == some(other)
      or pick is not some(made)
      or not board.plan.clash(night, @choice, other, made)
  }
}

pub fn rescue_nights(plan: Plan, edit best: Solution) {
  proved require plan.is_solved_by(best)
  claim plan.is_solved_by(best)

  var board = Board.of(plan, best.picks)
  nights = List
    .filled_by(plan.nights.size, night => night)
    .sorted_by(night => -plan.nights[night].prestige)

  // One trade can make way for another, so this goes on until a pass makes none.
  loop {
    invariant board.plan == plan

    before = board.score.losses()
    for night in nights {
      invariant board.plan == plan

      trade = best_trade(edit board, night) else continue
      board.clear(night)
      if trade.given_up is some(other) { board.clear(other) }
      board.award(night, trade.choice)
    }

    if board.score.losses() == before { break }
  }

  best = board.solution()
}

// Finds the trade that lowers the score most, if any lowers its losses.
fn best_trade(edit board: Board, night: Int) -> Trade? {
  claim board.plan == old board.plan and board.picks == old board.picks
  claim result is not some(trade) or trade.fits(board, night)

  losses = board.score.losses()
  previous = board.picks[night]
  board.clear(night)
  spec cleared = board.picks

  var best: Trade? = none
  for choice in 0..board.plan.nights[night].choices.size {
    invariant board.plan == old board.plan and board.picks == cleared
    invariant best is not some(found) or found.fits(board, night)

    trade = trade_for(edit board, night, choice) else continue
    if trade.score.losses() >= losses { continue }
    if best is not some(found) or trade.score < found.score { best = trade }
  }

  if previous is some(choice) { board.award(night, choice) }
  best
}

// The night has to be uncast.
fn trade_for(edit board: Board, night: Int, choice: Int) -> Trade? {
  claim board.plan == old board.plan and board.picks == old board.picks
  claim result is not some(trade) or trade.fits(board, night)

  given_up = board.obstacle(night, choice)
  other = given_up else return Trade { choice, given_up, score: score_with(board, night, choice) }

  previous = board.picks[other] else panic("an obstacle is a night that's cast")
  board.clear(other)
  is_enough = board.obstacle(night, choice) is none
  score = score_with(board, night, choice)
  board.award(other, previous)
  if is_enough { Trade { choice, given_up, score } } else { none }
}

fn score_with(board: Board, night: Int, choice: Int) -> Score {
  var score = board.score
  score.add(board.cost(night, choice))
  score
}
