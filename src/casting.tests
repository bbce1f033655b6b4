import ./model
import ./samples { giselle, pairing, two_pairs }
import ./season { Promise }

// The dancer in the first role of each performance, or - if it's uncast.
fn ballerinas(season: Season) -> Text {
  cast(season).sheets
    .map(sheet => if sheet.leads is some(leads) { leads[0][..] } else { "-" })
    .join(" ")
}

test "no casting of a small season is better" (seed: u64) {
  season = model.small_season(seed)
  casting = cast(season, effort: 10)
  leads = casting.sheets.map(sheet => sheet.leads)
  expect model.is_allowed(season, leads)
  expect casting.is_best
  expect model.faults(season, leads)
    == model.allowed_castings(season).map(other => model.faults(season, other)).min()
  expect casting.promises.map(outcome => outcome.missing)
    == season.promises.map(promise => model.missing_from(season, leads, promise))
}

test "a season with mistakes is refused" {
  expect cast(Season { ..two_pairs([]), former_dancers: ["Ana"] }) fails InvalidSeason { .. }
}

test "a season may be empty" {
  expect cast(Season { name: "Dark", dancers: [], ballets: [], pairings: [], performances: [] })
    == Casting { sheets: [], promises: [], is_best: true }
}

test "a performance is left uncast sooner than break a rest" {
  var season = two_pairs([giselle(1), giselle(2), giselle(3)])
  season.ballets[0].roles[0].rest_days = 2
  expect ballerinas(season).count("-") == 1
}

test "two claims to one opening night leave one appearance missing" {
  var season = two_pairs([giselle(1, [:premiere]), giselle(2)])
  season.promises = [
    Promise { dancer: "Ana", appearances: 1, occasion: :premiere },
    Promise { dancer: "Cora", appearances: 1, occasion: :premiere },
  ]

  expect cast(season).promises.map(outcome => outcome.missing).sorted() == [0, 1]
}

test "a guarantee comes before filling every performance" {
  var season = two_pairs([giselle(1), giselle(1, [:matinee])])
  season.pairings.push(pairing("Ana", "Dev"))
  season.promises = [
    Promise { dancer: "Ana", appearances: 1, occasion: :matinee },
    Promise { dancer: "Dev", appearances: 1, occasion: :matinee },
  ]

  expect ballerinas(season) == "- Ana"
}
