// Casts each uncast night that a pair could dance by giving up at most one night of less prestige.
// The searches may overlook one in a large season, so this tries them all.
import ./board { Board }
import ./plan { Plan }
import ./score { Score, Solution }

// A choice for an uncast night, the night that's given up for it, and the score that results.
data Trade { choice: Int, given_up: Int?, score: Score }

// Each trade lowers the score, so none leaves more promised appearances missing.
pub fn rescue_nights(plan: Plan, edit best: Solution) {
  var board = Board.of(plan, best.picks)

  // One trade can make way for another, so this goes on until a pass makes none.
  loop {
    for night in board.vacancies().sorted_by(night => -plan.nights[night].prestige) {
      trade = best_trade(edit board, night) else continue
      if trade.given_up is some(other) { board.clear(other) }
      board.award(night, trade.choice)
    }

    if board.score == best.score { return }
    best = board.solution()
  }
}

// Finds the trade that lowers the score most, if any lowers it.
fn best_trade(edit board: Board, night: Int) -> Trade? {
  var best: Trade? = none
  for choice in 0..board.plan.nights[night].choices.size {
    trade = trade_for(edit board, night, choice) else continue
    if trade.score < (best?.score else board.score) { best = trade }
  }

  best
}

// Leaves the board as it was.
fn trade_for(edit board: Board, night: Int, choice: Int) -> Trade? {
  given_up = board.obstacle(night, choice)
  other = given_up else return Trade { choice, given_up, score: score_with(board, night, choice) }
  if board.plan.nights[other].prestige >= board.plan.nights[night].prestige { return none }

  previous = board.picks[other] else panic("an obstacle is a night that's cast")
  board.clear(other)
  is_enough = board.obstacle(night, choice) is none
  score = score_with(board, night, choice)
  board.award(other, previous)
  if is_enough { Trade { choice, given_up, score } } else { none }
}

fn score_with(board: Board, night: Int, choice: Int) -> Score {
  var score = board.score
  score.add(board.cost(night, choice))
  score
}
