import ./samples { covered, for_ana, giselle, rest_from }

const full_sample = """
  \{
    "name": "Spring",
    "prestige": \{"premiere": 20},
    "dancers": [
      \{"name": "Ana", "rest_days": 2, "rest_periods": [\{"from": "2027-03-04", "to": "2027-03-06"}]}
    ],
    "ballets": [\{"name": "Giselle", "roles": [\{"name": "Giselle"}, \{"name": "Albrecht"}]}],
    "pairings": [\{"ballet": "Giselle", "dancers": ["Ana", "Ben"]}],
    "performances": [\{"date": "2027-03-01", "ballet": "Giselle", "occasions": ["premiere"]}],
    "promises": [\{"dancer": "Ana", "appearances": 1, "occasion": "premiere"}],
    "past": [\{"date": "2026-03-01", "dancers": ["Ana", "Zed"]}],
    "former_dancers": ["Zed"]
  }
  """

test "a season is read from JSON" {
  season = Season.from_json(full_sample)
  expect season.prestige == Prestige { premiere: 20 }
  expect season.dancers[0].rest_periods == rest_from(4, 6)
  expect season.pairings[0].dancers == ["Ana", "Ben"]
  expect season.performances == [giselle(1, [:premiere])]
  expect season.promises == [Promise { dancer: "Ana", appearances: 1, occasion: :premiere }]
}

test "a value that makes no sense is refused" {
  (good, bad) = each(
    (`"rest_days"`, `"restdays"`),
    (`"rest_days": 2`, `"rest_days": -1`),
    (`"appearances": 1`, `"appearances": -1`),
    (`"premiere": 20`, `"premiere": -20`),
    (`"Ana", "Zed"]`, `"Ana", "Zed"], "prestige": -20`),
    ("2027-03-06", "2027-03-03"),
    ("2027-03-01", "2027-02-30"),
    (`["Ana", "Ben"]`, `["Ana"]`),
    (`["premiere"]`, `["gala"]`),
    ("Spring", " "),
  )

  expect Season.from_json(full_sample.replace(good, bad)) fails json.Error { .. }
}

test "a performance is worth its own prestige, or else that of its occasions" {
  prestige = Prestige {}
  expect prestige.of_performance(giselle(1)) == 2
  expect prestige.of_performance(giselle(1, [:matinee])) == 1
  expect prestige.of_performance(giselle(1, [:premiere, :broadcast])) == 16
  expect prestige.of_performance(Performance { ..giselle(1, [:premiere]), prestige: 0 }) == 0
}

test "a past performance is worth its own prestige, or else what its occasions are this season" {
  (fields, worth) = each(
    (`"occasions": ["premiere", "broadcast"]`, 26),
    (`"occasions": ["premiere"], "prestige": 7`, 7),
    (`"occasions": ["premiere"], "prestige": 0`, 0),
  )

  season = Season.from_json(full_sample.replace(`"Ana", "Zed"]`, `"Ana", "Zed"], ` + fields))
  expect season.prestige.of_past(season.past[0]) == worth
}

test "an announced cast is read from JSON, and has two names" {
  source = full_sample.replace(`"occasions": ["premiere"]`, `"announced": ["Ana", "Ben"]`)
  expect Season.from_json(source).performances == [for_ana(1)]
  bad = each(`["Ana"]`, `["Ana", "Ben", "Cora"]`, `["Ana", null]`, `["Ana", " "]`)
  expect Season.from_json(
    source.replace(`"announced": ["Ana", "Ben"]`, `"announced": ` + bad)
  ) fails json.Error { .. }
}

test "announced understudies are read from JSON, with null for a role that has none" {
  source =
    full_sample.replace(`"occasions": ["premiere"]`, `"announced_understudies": [null, "Ana"]`)
  expect Season.from_json(source).performances == [covered(giselle(1), [none, "Ana"])]
}

test "any season reads back from the JSON that it's written as" (season: Season) {
  expect Season.from_json(season.to_json()) == season
}
