import ./casting { cast }
import ./samples { announced, day, for_ana, giselle, manon, rest_from, two_pairs }
import ./season { Occasion }

test "what's over stands as announced or stays uncast, and today's performance is still to come" {
  var season = two_pairs([announced(giselle(1), "Dev", "Ana"), giselle(2), giselle(3)])
  season.today = day(3)
  season.dancers[0].rest_periods = rest_from(1, 1)
  sheets = cast(season).sheets
  expect sheets[0] == CastSheet { performance: season.performances[0], leads: ["Dev", "Ana"] }
  expect sheets[1].leads is none
  expect sheets[2].leads is not none and sheets[2].understudies[0] is not none
}

test "the longest rest that's due follows what's over, for leads and understudies" {
  var season = two_pairs([announced(manon(1), "Ana", "Dev"), for_ana(2), giselle(4), giselle(5)])

  season.today = day(3)
  season.ballets[1].roles[0].rest_days = 3
  season.promises = [Promise { dancer: "Ana", appearances: 4 }]
  casting = cast(season)
  expect casting.sheets[2].leads == ["Cora", "Dev"]
  expect casting.sheets[2].understudies == [none, none]
  expect casting.sheets[3].leads == ["Ana", "Ben"]
  expect (casting.promises[0].awarded, casting.promises[0].missing) == (3, 1)
}

test "what's over counts toward promises, turns and shares" {
  occasions: List<Occasion> = each([], [:premiere])
  var season = two_pairs([for_ana(1, occasions), giselle(2, occasions)])
  season.today = day(2)
  season.promises = [Promise { dancer: "Ana", appearances: 1 }]
  casting = cast(season)
  expect casting.sheets[1].leads == ["Cora", "Dev"]
  expect casting.shares.map(share => share.appearances) == [1, 1, 1, 1]
}

test "a season may be wholly over" {
  season = Season { ..two_pairs([for_ana(1)]), today: day(2_000_000) }
  expect cast(season).is_best and cast(season).sheets[0].leads == ["Ana", "Ben"]
}
