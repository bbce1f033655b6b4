import ./samples { announced, covered, day, for_ana, giselle, pairing, two_pairs }
import ./season { Ballet, Dancer, Pairing, PastPerformance, Performance, Promise }

fn messages(season: Season) -> List<Text> { find_mistakes(season).map(found => found.message()) }

test "a sound season has no mistakes" {
  var season = two_pairs([giselle(1, [:premiere, :broadcast]), giselle(1, [:matinee])])
  season.pairings.push(pairing("Ben", "Ana"))
  season.promises = [
    Promise { dancer: "Ana", appearances: 2 },
    Promise { dancer: "Ana", appearances: 1, occasion: :premiere },
    Promise { dancer: "Ana", appearances: 1, ballet: "Manon" },
  ]

  season.former_dancers = ["Zed"]
  season.past = [PastPerformance { date: day(0), dancers: ["Ana", "Zed"], ballet: "Manon" }]
  expect messages(season) == []
}

test "every name has to be declared, with the same spelling" {
  var season = two_pairs([Performance { date: day(1), ballet: "Gisele" }])
  season.pairings.push(Pairing { ballet: "Onegin", dancers: ["ana", "Zed"] })
  season.promises = [Promise { dancer: "Zed", appearances: 1, ballet: "Onegin" }]
  season.former_dancers = ["Zed"]
  season.past = [PastPerformance { date: day(0), dancers: ["Yan", "Zed"], ballet: "Onegin" }]
  expect messages(season) == [
    `pairings[2]: no ballet is named "Onegin"`,
    `pairings[2]: no dancer is named "ana"`,
    `pairings[2]: no dancer is named "Zed"`,
    `performances[0]: no ballet is named "Gisele"`,
    `promises[0]: no dancer is named "Zed"`,
    `promises[0]: no ballet is named "Onegin"`,
    `past[0]: no ballet is named "Onegin"`,
    `past[0]: no dancer is named "Yan"`,
  ]
}

test "nothing is entered twice" {
  var season = two_pairs([giselle(1, [:matinee, :matinee])])
  season.dancers.push(Dancer { name: "ANA " })
  season.ballets.push(Ballet { ..season.ballets[0], name: "Manon" })
  season.pairings += [pairing("Ana", "Ben"), pairing("Ana", "Ana")]
  season.promises = [
    Promise { dancer: "Ana", appearances: 2 },
    Promise { dancer: "Ana", appearances: 3 },
  ]

  season.former_dancers = ["Dev"]
  expect messages(season) == [
    "dancers[4]: repeats an earlier entry",
    "ballets[2]: repeats an earlier entry",
    "pairings[2]: repeats an earlier entry",
    "pairings[3]: has one dancer in both roles",
    "performances[0]: lists an occasion twice",
    "promises[1]: repeats an earlier entry",
    "former_dancers[0]: repeats an earlier entry",
  ]
}

test "the past comes before the earliest performance, wherever that's listed" {
  var season = two_pairs([giselle(9), giselle(3)])
  season.past = [2, 3, 9000].map(n => PastPerformance { date: day(n), dancers: ["Ana", "Ben"] })
  expect messages(season) == [
    "past[1]: isn't before the season's first performance",
    "past[2]: isn't before the season's first performance",
  ]
}

test "an announced cast is two of the company's dancers, who needn't have rehearsed" {
  var season = two_pairs([
    announced(giselle(1), "Zoe", "Ben"),
    announced(giselle(2), "Ana", "Ana"),
    announced(giselle(3), "Ana", "Zed"),
    announced(giselle(4), "Dev", "Ana"),
  ])

  season.former_dancers = ["Zed"]
  expect messages(season) == [
    `performances[0]: no dancer is named "Zoe"`,
    "performances[1]: has one dancer in both roles",
    `performances[2]: no dancer is named "Zed"`,
  ]
}

test "an announced understudy is one of the company's dancers, and may cover both roles" {
  var season = two_pairs([
    covered(giselle(1), ["Zoe", "Dev"]),
    covered(giselle(2), [none, "Zed"]),
    covered(giselle(3), ["Cora", "Cora"]),
    covered(giselle(4), [none, none]),
    covered(for_ana(5), ["Ben", "Ana"]),
  ])

  season.former_dancers = ["Zed"]
  expect messages(season)
    == [`performances[0]: no dancer is named "Zoe"`, `performances[1]: no dancer is named "Zed"`]
}
