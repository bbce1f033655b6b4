import ../draw
import ../model
import ../samples { day, giselle, manon, rest_from, two_pairs }
import ../season { PastPerformance, Promise }

fn pairings_by_night(season: Season) -> List<List<Int>> {
  Plan(season).nights.map(night => night.choices.map(choice => choice.pairing))
}

test "nights are in order of date, and offer the pairs that rehearsed their ballet" {
  season = two_pairs([giselle(9), manon(2), giselle(5)])
  expect Plan(season).nights.map(night => night.performance) == [1, 2, 0]
  expect pairings_by_night(season) == [[], [0, 1], [0, 1]]
}

test "a pair isn't offered in a rest period, or while it rests from the last season" {
  var season = two_pairs([giselle(2), giselle(3), giselle(4)])
  season.dancers[3].rest_periods = rest_from(4, 4)
  season.ballets[1].roles[1].rest_days = 2
  season.former_dancers = ["Zed"]
  season.past = [PastPerformance { date: day(0), dancers: ["Zed", "Ben"], ballet: "Manon" }]
  expect pairings_by_night(season) == [[1], [0, 1], [0]]
}

test "a promise wants no more appearances than there are nights for" {
  var season = two_pairs([giselle(1, [:premiere]), giselle(2), giselle(3)])
  season.promises = [
    Promise { dancer: "Ana", appearances: 2 },
    Promise { dancer: "Ben", appearances: Int.max_value() },
    Promise { dancer: "Dev", appearances: 2, occasion: :premiere },
  ]

  plan = Plan(season)
  expect plan.wanted == [2, 3, 1]
  expect plan.nights[0].choices.map(choice => choice.promises) == [[0, 1], [2]]
  expect plan.nights[1].choices.map(choice => choice.promises) == [[0, 1], []]
}

// The search is given only the plan, so this holds for the leads at any effort.
test "announcing understudies doesn't change the plan" (seed: u64) {
  drawn = each(draw.repertory_season(seed), draw.crowded_season(seed))
  season = each(drawn, draw.mid_season(drawn, seed))
  expect Plan(draw.with_announced_understudies(season, seed)) == Plan(season)
}

test "if the past turns are all worth the same, only their dates set the queue" (seed: u64) {
  var season = draw.medium_season(seed)
  worth = u32(seed % 20)
  for edit past in season.past { past.prestige = worth }
  for night in Plan(season).nights {
    expected = season.performances[night.performance].occasions.map(occasion => {
      dates = season.dancers.map(dancer => model.last_turn(season, dancer.name, occasion))
      dates.map(date => dates.count(other => other < date))
    })

    expect night.queues.map(queue => queue.places) == expected
  }
}
