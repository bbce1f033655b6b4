import ./casting { cast }
import ./samples { day, giselle, two_pairs }
import ./season { Promise }

fn report_on(season: Season) -> Text { describe(season, cast(season)) }

test "cast sheets are in order of date, with a matinee before the evening" {
  lines = report_on(two_pairs([giselle(7), giselle(1), giselle(1, [:matinee])]))
    .lines()
    .map(line => "{line}")
  expect lines.filter(line => line.contains("2027")) == [
    "Mon 2027-03-01  Giselle (matinee, prestige 1)",
    "Mon 2027-03-01  Giselle (prestige 2)",
    "Sun 2027-03-07  Giselle (prestige 2)",
  ]
}

test "an uncast performance stands out" {
  report = report_on(two_pairs([Performance { date: day(1), ballet: "Manon" }]))
  expect report.contains("Manon (prestige 2)\n  NOT CAST\n")
  expect report.ends_with("Every promise is met.\n\n1 performance not cast.\n")
}

test "a shortfall isn't passed off as unavoidable if the search didn't finish" {
  var season = two_pairs([giselle(1)])
  season.promises = [Promise { dancer: "Ana", appearances: 3, occasion: :premiere }]
  casting = cast(season)
  expect describe(season, casting)
    .ends_with("Ana            any     premiere         3        0        3\n")
  expect describe(season, Casting { ..casting, is_best: false }).ends_with("might do better.\n")
}

test "a name can't send codes to the terminal" {
  var season = two_pairs([Performance { date: day(1), ballet: "\u{1b}[2J" }])
  season.name = "\u{1b}[2J"
  season.ballets[1].name = "\u{1b}[2J"
  season.dancers[0].name = "\u{1b}[2J"
  season.pairings = []
  expect not report_on(season).contains("\u{1b}")
}
