// Makes each trade that helps one of the first four aims. A trade gives one night to a pair, and
// gives up at most one other for it. The searches may overlook one in a large season, so this tries
// them all.
import ../aims { Losses }
import ./board { Board }
import ./counting { effect_of_award, losses_from, losses_in }
import ./plan { Plan }
import ./score { Picks, Score, Solution }

// A choice for a night, the night that's given up for it, and the score that results.
data Trade { choice: Int, given_up: Int?, score: Score }

// The picks after a trade. If `given_up` is the night itself, no other is given up.
pub spec fn traded(picks: Picks, night: Int, choice: Int, given_up: Int) -> Picks {
  if not (0 <= night < picks.size and 0 <= given_up < picks.size) { return picks }
  picks.with_item_at(given_up, none).with_item_at(night, choice)
}

// Whether a trade is allowed, and has the losses that its score says.
spec fn Trade.is_for(self, plan: Plan, picks: Picks, night: Int) -> Bool {
  other = @given_up else night
  after = traded(picks, night, @choice, other)
  0 <= other < picks.size and plan.allows(after) and losses_in(@score) == losses_from(plan, after)
}

// Whether each allowed trade with this choice has at least these losses.
spec fn trades_lose(plan: Plan, picks: Picks, night: Int, choice: Int, least: Losses) -> Bool {
  every given_up in 0..picks.size {
    after = traded(picks, night, choice, given_up)
    not plan.allows(after) or least.are_no_worse_than(losses_from(plan, after))
  }
}

pub spec fn no_trade_helps(plan: Plan, picks: Picks, night: Int) -> Bool {
  0 <= night < plan.nights.size and every choice in 0..plan.nights[night].choices.size {
    trades_lose(plan, picks, night, choice, losses_from(plan, picks))
  }
}

pub fn make_helpful_trades(plan: Plan, edit best: Solution) {
  proved require plan.is_solved_by(best)
  claim plan.may_replace(old best, best)
  claim every night in 0..plan.nights.size { no_trade_helps(plan, best.picks, night) }

  var board = Board.of(plan, best.picks)
  nights = List
    .filled_by(plan.nights.size, night => night)
    .sorted_by(night => -plan.nights[night].prestige)

  // One trade can make way for another, so this goes on until a pass makes none.
  loop {
    decreases (
      board.score.missing,
      board.score.uncast,
      board.score.uncast_prestige,
      board.score.changed,
    )
    invariant board.plan == plan and losses_in(board.score).are_no_worse_than(losses_in(best.score))

    before = board.score
    spec start = board.picks
    for at, night in nights {
      invariant board.plan == plan and losses_in(board.score).are_no_worse_than(losses_in(before))
      invariant if losses_in(board.score) == losses_in(before) {
        board.picks == start and every done in 0..at { no_trade_helps(plan, start, nights[done]) }
      }

      if best_trade(edit board, night) is some(trade) { make_trade(edit board, night, trade) }
    }

    prove every night in 0..plan.nights.size { nights.has(night) }
    if board.score.losses() == before.losses() { break }
  }

  best = board.solution()
}

fn make_trade(edit board: Board, night: Int, trade: Trade) {
  proved require 0 <= night < board.picks.size, trade.is_for(board.plan, board.picks, night)
  claim board.plan == old board.plan and losses_in(board.score) == losses_in(trade.score)

  board.clear(night)
  if trade.given_up is some(other) { board.clear(other) }
  board.award(night, trade.choice)
}

// Finds the trade that lowers the score most, if any lowers its losses.
fn best_trade(edit board: Board, night: Int) -> Trade? {
  spec plan = old board.plan
  spec picks = old board.picks
  proved require 0 <= night < picks.size
  claim board.plan == plan and board.picks == picks
  claim if result is some(trade) {
    trade.is_for(plan, picks, night)
      and not losses_in(board.score).are_no_worse_than(losses_in(trade.score))
  } else {
    no_trade_helps(plan, picks, night)
  }

  losses = board.score.losses()
  previous = board.picks[night]
  board.clear(night)
  spec cleared = board.picks
  prove every choice: Int {
    every other in 0..picks.size {
      traded(cleared, night, choice, other) == traded(picks, night, choice, other)
    }
  }

  var best: Trade? = none
  for choice in 0..board.plan.nights[night].choices.size {
    invariant board.plan == plan and board.picks == cleared
    invariant if best is some(found) {
      found.is_for(plan, picks, night) and found.score.losses() < losses
    } else {
      every done in 0..choice {
        trades_lose(plan, picks, night, done, losses_from(plan, picks))
      }
    }

    trade = trade_for(edit board, night, choice) else continue
    if trade.score.losses() >= losses { continue }
    if best is not some(found) or trade.score < found.score { best = trade }
  }

  if previous is some(choice) { board.award(night, choice) }
  best
}

// Finds the trade with this choice that loses least, if any is allowed.
fn trade_for(edit board: Board, night: Int, choice: Int) -> Trade? {
  spec plan = old board.plan
  spec picks = old board.picks
  proved require plan.offers(night, choice), picks[night] is none
  claim board.plan == plan and board.picks == picks
  claim if result is some(trade) {
    trade.is_for(plan, picks, night)
      and trades_lose(plan, picks, night, choice, losses_in(trade.score))
  } else {
    every other in 0..picks.size { not plan.allows(traded(picks, night, choice, other)) }
  }

  given_up = board.obstacle(night, choice)
  other = given_up else {
    score = score_with(board, night, choice)
    prove every spared in 0..picks.size {
      losses_in(score).are_no_worse_than(losses_from(plan, traded(picks, night, choice, spared)))
    } by {
      giving_up_never_helps(plan, picks, night, choice, spared)
    }

    return Trade { choice, given_up, score }
  }

  // Giving up any other night would leave this obstacle in place.
  prove every spared in 0..picks.size {
    spared == other or not plan.allows(traded(picks, night, choice, spared))
  }

  previous = board.picks[other] else panic("an obstacle is a night that's cast")
  board.clear(other)
  is_enough = board.obstacle(night, choice) is none
  score = score_with(board, night, choice)
  board.award(other, previous)
  if is_enough { Trade { choice, given_up, score } } else { none }
}

proof fn giving_up_never_helps(plan: Plan, picks: Picks, night: Int, choice: Int, other: Int) {
  require plan.allows(picks), plan.offers(night, choice), 0 <= other < picks.size

  spec kept = picks.with_item_at(night, choice)
  spec after = traded(picks, night, choice, other)
  claim losses_from(plan, kept).are_no_worse_than(losses_from(plan, after))

  if other != night and picks[other] is some(previous) {
    effect_of_award(plan, after, other, previous)
  }
}

fn score_with(board: Board, night: Int, choice: Int) -> Score {
  proved require board.plan.offers(night, choice), board.picks[night] is none
  claim losses_in(result) == losses_from(board.plan, board.picks.with_item_at(night, choice))

  proof effect_of_award(board.plan, board.picks, night, choice)
  var score = board.score
  score.add(board.cost(night, choice))
  score
}
