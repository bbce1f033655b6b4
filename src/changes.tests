import ./casting { Casting, cast, default_effort }
import ./draw
import ./model
import ./samples {
  announced, covered, day, for_ana, giselle, manon, one_pair, pairing, past_premiere, rest_from,
  three_pairs, two_pairs,
}
import ./season { Dancer, Pairing, PastPerformance, Promise }
import ./summaries { casts, show }

// Each change, by its day of the month.
fn changes(casting: Casting) -> List<Text> {
  casting.changes.map(one => "{one.performance.date.day}: {show(one.leads)}, {one.reason}")
}

test "announced casts that can stand are no change" {
  casting = cast(two_pairs([for_ana(1, [:premiere]), for_ana(3, [:premiere]), for_ana(5)]))
  expect casts(casting) == "Ana-Ben Ana-Ben Ana-Ben"
  expect casting.changes == []
}

test "a ballerina who's hurt is replaced, and her partner keeps the night" {
  var season = Season { ..two_pairs([for_ana(1), for_ana(5)]), today: day(2) }
  season.dancers.push(Dancer { name: "Emi" })
  season.pairings.push(pairing("Emi", "Ben"))
  season.promises = [Promise { dancer: "Ana", appearances: 2 }]
  season.dancers[0].rest_periods = rest_from(2, 31)
  casting = cast(season)
  expect casts(casting) == "Ana-Ben Emi-Ben"
  expect casting.sheets[0].understudies == [none, none]
  expect casting.changes == [
    Change {
      performance: for_ana(5),
      announced: ["Ana", "Ben"],
      leads: ["Emi", "Ben"],
      reason: :rest,
    },
  ]

  expect (casting.promises[0].awarded, casting.promises[0].missing) == (1, 1)
}

test "rest follows a performance that broke the rules" {
  var season =
    two_pairs([announced(giselle(1), "Ana", "Dev"), announced(giselle(3), "Cora", "Dev")])
  season.today = day(2)
  season.dancers[0].rest_periods = rest_from(1, 1)
  season.dancers[3].rest_days = 2
  expect casts(cast(season)) == "Ana-Dev Ana-Ben"
  expect changes(cast(season)) == ["3: Ana-Ben, rest"]
}

test "a guarantee takes the announced nights that are still to come" {
  (today, expected, missing) = each(
    (1, "1: Cora-Dev, rearranged; 3: Cora-Dev, rearranged", 0),
    (2, "3: Cora-Dev, rearranged", 1),
    (4, "", 2),
  )

  var season = Season { ..two_pairs([for_ana(1), for_ana(3)]), today: day(today) }
  season.promises = [Promise { dancer: "Cora", appearances: 2 }]
  casting = cast(season)
  expect changes(casting).join("; ") == expected
  expect casting.promises[0].missing == missing
}

test "a neighboring cast changes only to save a performance, or one of more prestige" {
  var season = two_pairs([announced(giselle(3), "Cora", "Dev"), for_ana(4)])
  season.dancers[0].rest_days = 1
  season.dancers[2].rest_periods = rest_from(3, 3)
  expect changes(cast(season)) == ["3: Ana-Ben, rest", "4: Cora-Dev, rearranged"]
  season.dancers[2].rest_periods = rest_from(3, 4)
  expect changes(cast(season)) == ["3: nobody, rest"]
  season.performances[0].occasions = [:premiere]
  expect changes(cast(season)) == ["3: Ana-Ben, rest", "4: nobody, rearranged"]
}

test "the rotation goes on from what's over, and casting an unannounced night is no change" {
  var season = two_pairs([
    for_ana(1, [:premiere]),
    giselle(2),
    Performance { ..giselle(5, [:premiere]), prestige: 12 },
    announced(giselle(7), "Ana", "Dev"),
  ])

  season.today = day(3)
  season.past = [past_premiere(-150, "Cora", "Dev")]
  expect casts(cast(season)) == "Ana-Ben nobody Cora-Dev Ana-Ben"
  expect changes(cast(season)) == ["7: Ana-Ben, unrehearsed"]
}

test "the first reason that applies is given, and changes are in the season's order" {
  var season = two_pairs([announced(giselle(2), "Ben", "Ana"), for_ana(1)])
  season.dancers[1].rest_days = 2
  season.past = [PastPerformance { date: day(0), dancers: ["Cora", "Ben"] }]
  expect changes(cast(season)) == ["2: Cora-Dev, unrehearsed", "1: Cora-Dev, rest"]
}

test "rest after last season, or after a night that's over, changes only the casts that it reaches" {
  (after_manon, after_giselle, expected) =
    each((5, 0, "5: Cora-Dev, rest"), (0, 4, "5: Cora-Dev, rest"), (4, 3, ""))
  var season = Season { ..two_pairs([for_ana(1), for_ana(5), for_ana(12)]), today: day(2) }
  season.past = [PastPerformance { date: day(0), dancers: ["Ana", "Ben"], ballet: "Manon" }]
  season.ballets[0].roles[0].rest_days = after_giselle
  season.ballets[1].roles[0].rest_days = after_manon
  expect changes(cast(season)).join("; ") == expected
}

test "an injury in a long season changes only the nights that it costs" {
  var season = two_pairs([])
  season.pairings += [pairing("Emi", "Finn"), pairing("Gia", "Hugo")]
  season.dancers =
    season.pairings.flat_map(one => one.dancers.map(name => Dancer { name, rest_days: 1 }))
  season.performances = List.filled_by(120, at => Performance {
    ..giselle(at + 1),
    announced: season.pairings[at % 4].dancers,
  })

  season.today = day(41)  // This is 10 April.
  season.dancers[0].rest_periods = rest_from(41, 60)
  casting = cast(season, each(1, default_effort))
  expect changes(casting) == [10, 14, 18, 22, 26].map(number => "{number}: Emi-Finn, rest")
  expect casting.changes.all(change => change.performance.date.month == 4)
}

test "a drawn season's changes are those that the model finds" (seed: u64) {
  season = draw.mid_season(draw.small_season(seed), seed)
  casting = cast(season, effort: 1)
  var expected = List<Change>()
  for at, performance in season.performances {
    pair = performance.announced else continue
    leads = casting.sheets[at].leads
    if leads == some(pair) { continue }

    // The pair has to rest if it couldn't dance even with nothing else to come.
    var alone = model.so_far(season)
    alone[at] = pair
    reason: Reason = if not season.pairings.has(Pairing {
      ballet: performance.ballet,
      dancers: pair,
    }) {
      :unrehearsed
    } else if model.is_allowed(season, alone) {
      :rearranged
    } else {
      :rest
    }

    expected.push(Change { performance, announced: pair, leads, reason })
  }

  expect casting.changes == expected
}

test "a night that gains its leads is newly cast, once any cast is announced" {
  var season = one_pair([for_ana(1), giselle(3)])
  expect cast(season).newly_cast == [NewCast { performance: giselle(3), leads: ["Ana", "Ben"] }]
  expect cast(season).changes == []
  season.performances[0].announced = none
  expect cast(season).newly_cast == []
}

test "newly cast nights are in the season's order, and leave out those that stay uncast" {
  season = Season {
    ..two_pairs([giselle(9), for_ana(1), giselle(2), manon(7), giselle(5)]),
    today: day(3),
  }

  expect cast(season).newly_cast.map(one => one.performance.date.day) == [9, 5]
}

fn understudy_changes(casting: Casting) -> List<Text> {
  casting.understudy_changes.map(one => {
    "{one.performance.date.day}: {one.role}, {one.announced} to {one.understudy else "nobody"}"
  })
}

test "understudies who are replaced are listed by role, and are no change of cast" {
  var season = three_pairs([covered(for_ana(1), ["Cora", "Dev"])])
  season.dancers[3].rest_periods = rest_from(1, 1)
  expect changes(cast(season)) == []
  expect understudy_changes(cast(season)) == ["1: Giselle, Cora to Emi", "1: Albrecht, Dev to Finn"]
}

test "understudies who now lead are listed, with nobody in their place" {
  var season = two_pairs([covered(for_ana(1), ["Cora", "Dev"])])
  season.dancers[0].rest_periods = rest_from(1, 1)
  expect changes(cast(season)) == ["1: Cora-Dev, rest"]
  expect understudy_changes(cast(season))
    == ["1: Giselle, Cora to nobody", "1: Albrecht, Dev to nobody"]
}

test "a night that's over, or a role with no understudy announced, is no change of understudy" {
  nights = [covered(for_ana(1), ["Cora", "Dev"]), covered(for_ana(3), [none, "Dev"]), for_ana(5)]
  expect understudy_changes(cast(Season { ..two_pairs(nights), today: day(2) })) == []
}

test "a drawn season's changes of understudy are those that the model finds" (seed: u64) {
  season = draw.mid_season_with_understudies(draw.well_rehearsed_season(seed), seed)
  casting = cast(season, effort: 1)
  var expected = List<UnderstudyChange>()
  for at, chosen in model.understudies(season, casting.sheets.map(sheet => sheet.leads)) {
    performance = season.performances[at]
    if model.is_over(season, performance) { continue }
    for index, cover in performance.announced_understudies else [none, none] {
      understudy = chosen[index]?.dancer
      if cover is some(name) and cover != understudy {
        role: Name = ["A", "B"][index]
        expected.push(UnderstudyChange { performance, role, announced: name, understudy })
      }
    }
  }

  expect casting.understudy_changes == expected
}
