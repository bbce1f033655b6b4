import ../samples { giselle, two_pairs }
import ../season { Promise }

test "a booking is an obstacle on both sides, until it's cleared" {
  var season = two_pairs([1, 2, 4, 4, 6, 7].map(number => giselle(number)))
  season.dancers[1].rest_days = 2
  plan = Plan(season)
  var board = Board(plan)
  board.award(2, 0)
  expect [0, 1, 3, 4, 5].map(night => board.obstacle(night, 0)) == [none, 2, 2, 2, none]
  expect board.obstacle(3, 1) is none
  board.clear(2)
  expect board.obstacle(3, 0) is none
}

test "the score follows awards, and clearing them in any order restores it" {
  var season = two_pairs([giselle(1), giselle(2), giselle(3)])
  season.promises = [Promise { dancer: "Ana", appearances: 1 }]
  plan = Plan(season)
  var board = Board(plan)
  empty = board.score
  expect (empty.missing, empty.uncast) == (1, 3)
  board.award(0, 0)
  board.award(1, 0)
  expect (board.score.missing, board.score.uncast) == (0, 1)
  board.clear(0)
  expect (board.score.missing, board.score.uncast) == (0, 2)
  board.clear(1)
  expect board.score == empty
}
