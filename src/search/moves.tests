import ../draw
import ../model
import ../samples { leads_of }
import ./plan { Plan }

test "a move keeps the rules and the score, and can be undone" (seed: u64, is_first_stage: Bool) {
  season = draw.small_season(seed)
  plan = Plan(season)
  var mover = Mover(Board(plan), if is_first_stage { :guarantees } else { :evenness }, seed)
  for round in 0..20 {
    before = mover.board.solution()
    mover.shake([0])
    if round % 2 == 0 {
      mover.undo()
      expect mover.board.solution() == before
    }

    expect model.is_allowed(season, leads_of(season, plan, mover.board.picks))
    expect mover.board.score == Board.of(plan, mover.board.picks).score
  }
}
