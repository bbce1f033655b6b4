import random
import time { Date }
import ./draw
import ./model
import ./samples {
  announced, day, for_ana, giselle, one_pair, pairing, past_premiere, three_pairs, two_pairs,
}
import ./season {
  Ballet, Dancer, Name, Occasion, Pair, Pairing, PastPerformance, Performance, Prestige, Promise,
}

// The dancer in the first role of each performance, or - if it's uncast.
fn ballerinas(season: Season) -> Text {
  cast(season).sheets
    .map(sheet => if sheet.leads is some(leads) { leads[0][..] } else { "-" })
    .join(" ")
}

test "a season with mistakes is refused" {
  expect cast(Season { ..two_pairs([]), former_dancers: ["Ana"] }) fails InvalidSeason { .. }
}

test "a season may be empty" {
  expect cast(Season { name: "Dark", dancers: [], ballets: [], pairings: [], performances: [] })
    == Casting { sheets: [], shares: [], promises: [], is_best: true }
}

// Aim 1: the promised appearances.

test "two claims to one opening night leave one appearance missing" {
  var season = two_pairs([giselle(1, [:premiere]), giselle(2)])
  season.promises = [
    Promise { dancer: "Ana", appearances: 1, occasion: :premiere },
    Promise { dancer: "Cora", appearances: 1, occasion: :premiere },
  ]

  expect cast(season).promises.map(outcome => outcome.missing).sorted() == [0, 1]
}

test "a guarantee comes before filling every performance" {
  var season = two_pairs([giselle(1), giselle(1, [:matinee])])
  season.pairings.push(pairing("Ana", "Dev"))
  season.promises = [
    Promise { dancer: "Ana", appearances: 1, occasion: :matinee },
    Promise { dancer: "Dev", appearances: 1, occasion: :matinee },
  ]

  expect ballerinas(season) == "- Ana"
}

test "opening night gives way to a promise" {
  var season = one_pair([giselle(1, [:premiere]), giselle(2, [:matinee])], rest_days: 1)
  season.promises = [Promise { dancer: "Ana", appearances: 1, occasion: :matinee }]
  expect ballerinas(season) == "- Ana"
  expect cast(season).promises.map(outcome => outcome.missing) == [0]
}

test "a guarantee outranks the rotation" {
  var season = two_pairs([giselle(1, [:premiere]), giselle(2)])
  season.past = [past_premiere(-300, "Ana", "Ben")]
  season.promises = [Promise { dancer: "Ben", appearances: 2 }]
  expect ballerinas(season) == "Ana Ana"
}

// Aims 2 and 3: the performances, and the prestige, that are left uncast.

test "a performance is left uncast sooner than break a rest" {
  var season = two_pairs([giselle(1), giselle(2), giselle(3)])
  season.ballets[0].roles[0].rest_days = 2
  expect ballerinas(season).count("-") == 1
}

test "opening night gives way to two other performances" {
  expect ballerinas(one_pair([giselle(1), giselle(2, [:premiere]), giselle(3)], rest_days: 1))
    == "Ana - Ana"
}

test "opening night isn't left uncast so that a matinee can go on" {
  season = one_pair([giselle(1, [:premiere]), giselle(2, [:matinee])], rest_days: 1)
  expect ballerinas(season) == "Ana -"
  expect cast(season).shares.map(share => share.prestige) == [10, 10, 0, 0]
}

test "a matinee gives way to an ordinary evening" {
  expect ballerinas(one_pair([giselle(1, [:matinee]), giselle(2)], rest_days: 1)) == "- Ana"
}

test "a performance's own prestige decides whether it gives way" {
  season =
    one_pair([giselle(1, [:broadcast]), Performance { ..giselle(2), prestige: 7 }], rest_days: 1)
  expect ballerinas(season) == "- Ana"
}

test "opening night doesn't give way to its equal because its pair had the last one" {
  var season =
    one_pair([giselle(1, [:premiere]), Performance { ..giselle(2), prestige: 10 }], rest_days: 1)
  season.past = [past_premiere(-300, "Ana", "Ben")]
  expect ballerinas(season) == "Ana -"
}

// Each week has a premiere, and on the next day a matinee and an evening. Two pairs can dance only
// two of those, and Ana and Ben had last season's premiere.
fn crowded_weeks(count: Int) -> Season {
  var season = two_pairs([])
  season.ballets[0].roles[0].rest_days = 1
  season.past = [past_premiere(-364, "Ana", "Ben")]
  for week in 0..count {
    first = 1 + 7 * week
    season.performances.append([
      giselle(first, [:premiere]),
      giselle(first + 1, [:matinee]),
      giselle(first + 1),
    ])
  }

  season
}

test "in a long season, only the matinees give way" {
  casting = cast(crowded_weeks(30), each(1, default_effort))
  expect casting.sheets.size == 90
  for sheet in casting.sheets {
    expect (sheet.leads is none) == sheet.performance.occasions.has(:matinee)
  }
}

// Aim 4: the announced roles.

test "an announced cast is never changed for fairness" {
  season = two_pairs([for_ana(1, [:premiere]), for_ana(3, [:premiere]), for_ana(5)])
  expect ballerinas(season) == "Ana Ana Ana"
}

test "a pair who swap roles change both, so it's better to replace one of them" {
  var season = two_pairs([announced(giselle(1), "Ben", "Ana")])
  season.pairings.push(pairing("Cora", "Ana"))
  expect ballerinas(season) == "Cora"
}

// Aim 5: the rotation.

test "opening night goes to those who have waited longest" {
  var season = two_pairs([giselle(1, [:premiere]), giselle(2)])
  season.past = [past_premiere(-300, "Ana", "Ben")]
  expect ballerinas(season) == "Cora Ana"
  season.past += [past_premiere(-100, "Cora", "Dev"), past_premiere(-900, "Cora", "Dev")]
  expect ballerinas(season) == "Ana Cora"
}

test "matinees are taken in turn even if they're worth no points" {
  var season = two_pairs([giselle(1, [:matinee])])
  season.prestige.matinee = 0
  last = season.pairings[each(0, 1)].dancers
  season.past = [PastPerformance { date: day(-30), dancers: last, occasions: [:matinee] }]
  expect ballerinas(season) != last[0]
}

test "the performances that are cast are still rotated" {
  expect ballerinas(crowded_weeks(1)) == "Cora - Ana"
}

test "the occasion with more prestige is rotated first" {
  var season = two_pairs([giselle(1, [:premiere]), giselle(1, [:broadcast])])
  season.past = [
    PastPerformance { ..past_premiere(-300, "Ana", "Ben"), occasions: [:premiere, :broadcast] },
  ]

  expect ballerinas(season) == "Cora Ana"
  season.prestige.broadcast = 11
  expect ballerinas(season) == "Ana Cora"
}

test "a premiere is rotated before a broadcast of the same prestige" {
  var season = two_pairs([giselle(1, [:broadcast]), giselle(1, [:premiere])])
  season.prestige.broadcast = 10
  season.past = [
    PastPerformance { ..past_premiere(-364, "Ana", "Ben"), occasions: [:premiere, :broadcast] },
  ]

  expect ballerinas(season) == "Ana Cora"
}

test "a newcomer gets the better premiere, but not both" {
  grand = Performance { ..giselle(9, [:premiere]), prestige: 30 }
  var season = two_pairs([giselle(1, [:premiere]), grand])
  season.past = [-100, -200, -300, -400].map(number => past_premiere(number, "Ana", "Ben"))
  expect ballerinas(season) == "Ana Cora"
}

// Each ballet has just a premiere, and has been rehearsed by these pairs.
fn opening_nights(casts: [List<Pair>]) -> Season {
  var season = Season { ..two_pairs([]), pairings: [] }
  for at, pairs in casts {
    ballet = Ballet { ..season.ballets[0], name: "Ballet {at}" }
    season.ballets.push(ballet)
    season.performances.push(Performance { ..giselle(at + 1, [:premiere]), ballet: ballet.name })
    for dancers in pairs {
      season.pairings.push(Pairing { ballet: ballet.name, dancers })
      for name in dancers { season.dancers.push_unique(Dancer { name }) }
    }
  }

  season
}

test "a ballerina's only chance of a premiere doesn't go to one who has another" {
  var season = opening_nights([
    [["Ana", "Ben"]],
    [["Cora", "Ben"]],
    [["Eve", "Dev"]],
    [["Ana", "Dev"], ["Gia", "Ben"]],
  ])

  season.past = [past_premiere(-300, "Cora", "Ben")]
  expect ballerinas(season) == "Ana Cora Eve Gia"
}

// This counts heads, so that it doesn't depend on how either the search or the model scores.
test "no other casting gives a turn to more dancers" {
  for seed in 0..500 {
    season = draw.repertory_season(u64(seed))
    most = model.allowed_castings(season).map(leads => {
      season.dancers.count(
        dancer => not model.performances_of(season, leads, dancer.name).is_empty()
      )
    })

    expect cast(season, effort: 1).shares.count(share => share.appearances > 0) == most.max()
  }
}

fn premiere_worth(number: Int, prestige: u32) -> Performance {
  Performance { ..giselle(number, [:premiere]), prestige }
}

test "the best opening night goes to those who didn't have the last one" {
  opening = each(giselle(1, [:premiere, :broadcast]), premiere_worth(1, 20))
  var season = two_pairs([opening, giselle(30, [:premiere])])
  season.past = [
    PastPerformance {
      ..past_premiere(-364, "Ana", "Ben"),
      occasions: opening.occasions,
      prestige: opening.prestige,
    },
    past_premiere(-335, "Cora", "Dev"),
  ]

  expect ballerinas(season) == "Cora Ana"
}

test "among those who have had no turn as good, the last turn of any worth decides" {
  var season = two_pairs([premiere_worth(1, 20)])
  season.past = [past_premiere(-364, "Ana", "Ben"), past_premiere(-335, "Cora", "Dev")]
  expect ballerinas(season) == "Ana"
  season.past[0].prestige = 20
  expect ballerinas(season) == "Cora"
}

test "a pair with no turn is never passed over for two who have waited less for one as good" {
  for seed in 0..500 {
    season = draw.repertory_season(u64(seed))
    sheets = cast(season, effort: 1).sheets
    for sheet in sheets {
      leads = sheet.leads else panic("rest is no obstacle in these seasons")
      occasion = sheet.performance.occasions[0]
      for Pairing { ballet, dancers } in season.pairings {
        if ballet != sheet.performance.ballet { continue }
        if dancers.any(name => sheets.any(other => other.is_danced_by(name))) { continue }
        expect not dancers.all(waiting => leads.all(lead => {
          model.waiting_since(season, waiting, occasion, sheet.performance)
            < model.waiting_since(season, lead, occasion, sheet.performance)
        }))
      }
    }
  }
}

// The ballerina of the first performance in each of `count` seasons with the same calendar. Each
// season's casts are added to the next one's past.
fn openers(take season: Season, count: Int) -> List<Name> {
  var names = List<Name>()
  for _ in 0..count {
    for at, sheet in cast(season, effort: 1).sheets {
      Performance { date, occasions, prestige, .. } = sheet.performance
      dancers = sheet.leads else panic("rest is no obstacle in these seasons")
      if at == 0 { names.push(dancers[0]) }
      season.past.push(PastPerformance { date, dancers, occasions, prestige })
      season.performances[at].date = Date { ..date, year: date.year + 1 }
    }
  }

  names
}

test "three couples open three seasons, and then the next three in the same order" {
  season = three_pairs([premiere_worth(1, 20), giselle(10, [:premiere]), giselle(20, [:premiere])])
  names = openers(season, 6)
  expect names[..3].sorted() == ["Ana", "Cora", "Emi"]
  expect names[3..] == names[..3]
}

// This only looks at who opens, so that it doesn't depend on how the queue is worked out.
test "no couple has the best night of an occasion two seasons running" (seed: u64) {
  set_time_limit(120s)
  var rng = random.new(seed), season = Season { ..two_pairs([]), dancers: [], pairings: [] }
  for number in 0..rng.between(2, 5) {
    season.pairings.push(pairing("Ballerina {number}", "Danseur {number}"))
  }

  season.dancers = season.pairings.flat_map(one => one.dancers.map(name => Dancer { name }))
  occasion = Occasion.all[rng.below(3)]
  season.performances = List.filled_by(rng.between(1, 5), at => giselle(1 + 7 * at, [occasion]))
  season.performances[0].prestige = season.prestige.of_occasion(occasion) + u32(rng.between(1, 30))
  names = openers(season, 6)
  for year in 1..names.size { expect names[year] != names[year - 1] }
}

// Aim 6: even shares.

test "ordinary evenings make up for a premiere" {
  var season = two_pairs([giselle(1, [:premiere]), giselle(2), giselle(3), giselle(4)])
  season.past = [past_premiere(-300, "Ana", "Ben")]
  expect ballerinas(season) == "Cora Ana Ana Ana"
}

test "the largest prestige doesn't overflow" {
  most = u32.max_value()
  var season = two_pairs([1, 2, 3, 4].map(number => giselle(number, [:premiere, :broadcast])))
  season.prestige = Prestige { premiere: most, broadcast: most }
  expect ballerinas(season).count("Ana") == 2
}

// All the aims together, compared with the model.

fn expect_the_best_casting(season: Season) {
  casting = cast(season, effort: 1)
  leads = casting.sheets.map(sheet => sheet.leads)
  expect model.is_allowed(season, leads)
  expect casting.is_best
  expect model.faults(season, leads)
    == model.allowed_castings(season).map(other => model.faults(season, other)).min()
  expect casting.promises.map(outcome => outcome.missing)
    == season.promises.map(promise => model.missing_from(season, leads, promise))
}

test "no casting of a small season is better" (seed: u64) {
  expect_the_best_casting(draw.small_season(seed))
}

test "no casting of a season of six to twelve performances is better" (seed: u64) {
  set_time_limit(120s)
  expect_the_best_casting(draw.medium_season(seed))
}

test "no casting of a season that's announced and partly over is better" (seed: u64) {
  set_time_limit(120s)
  season = each(draw.medium_season(seed), draw.repertory_season(seed))
  expect_the_best_casting(draw.mid_season(season, seed))
}

test "no casting of a season of many ballets is better" (seed: u64) {
  expect_the_best_casting(draw.repertory_season(seed))
}

test "a long season has nothing needlessly uncast or withheld, even at the least effort" (
  seed: u64,
) {
  set_time_limit(120s)
  season = draw.crowded_season(seed)
  leads = cast(season, effort: 1).sheets.map(sheet => sheet.leads)
  expect model.is_allowed(season, leads)
  expect model.needlessly_uncast(season, leads) is none
  expect model.needlessly_withheld(season, leads) is none
}

test "a long season is recast with nothing needlessly changed, uncast or withheld" (seed: u64) {
  set_time_limit(120s)
  season = draw.mid_season(draw.crowded_season(seed), seed)
  leads = cast(season, effort: 1).sheets.map(sheet => sheet.leads)
  expect model.is_allowed(season, leads)
  expect model.needlessly_changed(season, leads) is none
  expect model.needlessly_uncast(season, leads) is none
  expect model.needlessly_withheld(season, leads) is none
}
