import random
import ../draw
import ../model
import ../samples { giselle, leads_of, one_pair, rest_from, two_pairs }
import ../season { Promise, Season }
import ./score { Picks }

fn after_trades(season: Season, picks: Picks) -> Picks {
  plan = Plan(season)
  var best = Board.of(plan, picks).solution()
  make_helpful_trades(plan, edit best)
  best.picks
}

test "whatever casting it starts from, no night is needlessly uncast or withheld" (seed: u64) {
  set_time_limit(120s)
  season = draw.crowded_season(seed)
  plan = Plan(season)
  var board = Board(plan), rng = random.new(seed)
  for at, night in plan.nights {
    choice = rng.below(night.choices.size + 1)
    if choice < night.choices.size and board.obstacle(at, choice) is none {
      board.award(at, choice)
    }
  }

  before = leads_of(season, plan, board.picks)
  after = leads_of(season, plan, after_trades(season, board.picks))
  expect model.is_allowed(season, after)
  expect model.faults(season, after) <= model.faults(season, before)
  expect model.needlessly_uncast(season, after) is none
  expect model.needlessly_withheld(season, after) is none
}

test "a night that's given up is cast again by a later trade" {
  var season = two_pairs([giselle(1, [:premiere]), giselle(2), giselle(2, [:matinee])])
  season.ballets[0].roles[0].rest_days = 1
  season.dancers[2].rest_periods = rest_from(1, 1)
  expect after_trades(season, [none, 0, 1]) == [0, 1, none]
}

test "a promised night is given up only once another keeps the promise" {
  var season = one_pair([giselle(1, [:premiere]), giselle(2, [:matinee])], rest_days: 1)
  season.promises = [Promise { dancer: "Ana", appearances: 1, occasion: :matinee }]
  expect after_trades(season, [none, 0]) == [none, 0]
  season.performances.push(giselle(9, [:matinee]))
  expect after_trades(season, [none, 0, none]) == [0, none, 0]
}

test "a night goes to a dancer who's owed one, though the shares are then less even" {
  var season = two_pairs([giselle(1), giselle(2)])
  expect after_trades(season, [0, 1]) == [0, 1]
  season.promises = [Promise { dancer: "Ana", appearances: 2 }]
  expect after_trades(season, [0, 1]) == [0, 0]
}

test "a night isn't handed over if that only moves the shortfall" {
  var season = two_pairs([giselle(1)])
  season.promises = ["Ana", "Cora"].map(dancer => Promise { dancer, appearances: 1 })
  pick = each(0, 1)
  expect after_trades(season, [pick]) == [pick]
}

test "a better night is given up for one that's promised" {
  var season = one_pair([giselle(1, [:premiere]), giselle(2, [:matinee])], rest_days: 1)
  season.promises = [Promise { dancer: "Ana", appearances: 1, occasion: :matinee }]
  expect after_trades(season, [0, none]) == [none, 0]
}
