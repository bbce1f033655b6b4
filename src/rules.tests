import ./samples {
  announced, danced_by, day, for_ana, giselle, manon, pairing, rest_from, two_pairs,
}
import ./season { PastPerformance }

// Whether Ana and Ben may dance Giselle on all these days.
fn allows(season: Season, days: [Int]) -> Bool {
  keeps_the_rules(season, days.map(number => danced_by(giselle(number), "Ana", "Ben")))
}

test "partners have rehearsed that ballet together, in those roles" {
  season = two_pairs([])
  expect keeps_the_rules(season, [danced_by(giselle(1), "Ana", "Ben")])
  expect not keeps_the_rules(season, [danced_by(giselle(1), "Ana", "Dev")])
  expect not keeps_the_rules(season, [danced_by(giselle(1), "Ben", "Ana")])
  expect not keeps_the_rules(season, [danced_by(manon(1), "Ana", "Ben")])
}

test "nobody dances twice in a day" {
  expect allows(two_pairs([]), [1, 2])
  expect not allows(two_pairs([]), [1, 5, 1])
}

test "the longer of a dancer's rest and a role's applies, in whatever order dates are listed" {
  var season = two_pairs([])
  (own, after_role) = each((2, 0), (0, 2), (2, 1), (1, 2))
  role = each(0, 1)
  season.dancers[role].rest_days = own
  season.ballets[0].roles[role].rest_days = after_role
  expect allows(season, [1, 4]) and allows(season, [4, 1])
  expect not allows(season, [1, 3]) and not allows(season, [3, 1])
}

test "a role's rest comes after it, and follows the dancer into another role" {
  var season = two_pairs([])
  season.pairings.push(pairing("Cora", "Ana"))
  season.ballets[0].roles[0].rest_days = 3
  hard_role = danced_by(giselle(5), "Ana", "Ben")
  expect keeps_the_rules(season, [hard_role, danced_by(giselle(4), "Cora", "Ana")])
  expect not keeps_the_rules(season, [hard_role, danced_by(giselle(8), "Cora", "Ana")])
}

test "a rest period includes both its ends" {
  var season = two_pairs([])
  season.dancers[1].rest_periods = rest_from(3, 5)
  expect allows(season, [2, 6])
  expect not allows(season, [each(3, 4, 5)])
}

test "rest carries over from the last season" {
  var season = two_pairs([])
  season.dancers[1].rest_days = 1
  season.ballets[1].roles[1].rest_days = 3
  season.past = [PastPerformance { date: day(0), dancers: ["Cora", "Ben"] }]
  expect not allows(season, [1]) and allows(season, [2])
  season.past[0].ballet = "Manon"
  expect not allows(season, [3]) and allows(season, [4])
}

test "a rest may be of any length" {
  var season = two_pairs([])
  season.dancers[0].rest_days = Int.max_value()
  expect allows(season, [1]) and not allows(season, [1, 2_000_000])
}

test "a performance that's over has to be as announced, whatever rules that broke" {
  var season = Season { ..two_pairs([]), today: day(2) }
  season.dancers[0].rest_periods = rest_from(1, 2)
  over = announced(giselle(1), "Ana", "Dev")
  expect keeps_the_rules(season, [danced_by(over, "Ana", "Dev"), danced_by(over, "Ana", "Dev")])
  expect not keeps_the_rules(season, [danced_by(over, "Cora", "Dev")])
  expect not keeps_the_rules(season, [CastSheet { performance: over, leads: none }])
  expect not keeps_the_rules(season, [danced_by(giselle(1), "Cora", "Dev")])
  expect not keeps_the_rules(season, [danced_by(for_ana(2), "Ana", "Ben")])
}
