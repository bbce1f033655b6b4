import ../samples { giselle, two_pairs }
import ../season { Promise }

// Ana is promised two nights, and taking the first that's listed would leave her only one.
fn tight_plan() -> Plan {
  var season = two_pairs([giselle(2), giselle(1), giselle(3)])
  season.dancers[0].rest_days = 1
  season.promises = [Promise { dancer: "Ana", appearances: 2 }]
  Plan(season)
}

test "finds the only casting that keeps a promise" {
  plan = tight_plan()
  var best = Board(plan).solution()
  expect search_all(plan, edit best, 1000)
  expect best.picks == [0, 1, 0]
}

test "says when it ran out of steps" {
  plan = tight_plan()
  var best = Board(plan).solution()
  expect not search_all(plan, edit best, 4)
}
