import ./casting { cast }
import ./draw
import ./model
import ./samples {
  covered, danced_by, day, for_ana, giselle, pairing, rest_from, three_pairs, two_pairs,
}
import ./summaries { cora_and_dev, covers_in, covers_on, emi_and_finn, nights_as_understudy }

// Ana and Ben dance on each of these days.
fn ana_and_ben(days: [Int]) -> List<CastSheet> {
  days.map(number => danced_by(giselle(number), "Ana", "Ben"))
}

fn covers(season: Season, sheets: [CastSheet]) -> List<Text> {
  with_understudies(season, sheets).map(sheet => covers_on(sheet))
}

test "a second pair covers both roles" {
  expect covers(two_pairs([]), ana_and_ben([1])) == ["Cora with Dev, Dev with Cora"]
}

test "someone who has rehearsed with the other lead is preferred" {
  var season = two_pairs([])
  season.pairings.push(pairing("Cora", "Ben"))
  expect covers(season, ana_and_ben([1])) == ["Cora with Ben, Dev with Cora"]
}

test "a lead neither understudies the other role, nor partners their own understudy" {
  season = Season {
    ..two_pairs([]),
    pairings: [pairing("Ana", "Ben"), pairing("Ben", "Dev"), pairing("Cora", "Ana")],
  }

  expect covers(season, ana_and_ben([1])) == ["-, -"]
}

test "nobody stands by if going on would cost them or their partner any rest" {
  var season = two_pairs([])
  season.dancers[2].rest_days = 1
  season.dancers[3].rest_periods = rest_from(9, 9)
  sheets = ana_and_ben([3, 4, 6, 9]) + [danced_by(giselle(5), "Cora", "Dev")]
  expect covers(season, sheets)[..4] == ["Cora with Dev, Dev with Cora", "-, -", "-, -", "-, -"]
}

test "the duty is shared" {
  expect covers(three_pairs([]), ana_and_ben([1, 2])) == [cora_and_dev, emi_and_finn]
}

test "an uncast performance has no understudies" {
  expect covers(two_pairs([]), [CastSheet { performance: giselle(1), leads: none }]) == ["-, -"]
}

test "announced understudies keep their nights, however often they have stood by" {
  casting = cast(three_pairs([1, 3, 5].map(number => covered(for_ana(number), ["Emi", "Finn"]))))
  expect covers_in(casting) == [emi_and_finn, emi_and_finn, emi_and_finn]
  expect nights_as_understudy(casting) == [0, 0, 0, 0, 3, 3, 0]
  expect casting.changes == []
}

test "an announced understudy comes before someone who can partner the other lead" {
  var season = three_pairs([covered(for_ana(1), ["Cora", none])])
  season.pairings[2] = pairing("Gia", "Ben")
  expect covers_in(cast(season)) == [cora_and_dev]
  season.performances = [covered(for_ana(1), [none, none])]
  expect covers_in(cast(season)) == ["Gia with Ben, Dev with Cora"]
}

test "an announced understudy partners the other lead if they can" {
  var season = three_pairs([covered(for_ana(1), ["Cora", "Dev"])])
  season.pairings.push(pairing("Cora", "Ben"))
  expect covers_in(cast(season)) == ["Cora with Ben, Dev with Cora"]
}

test "an announced understudy's partner is otherwise the one who has stood by least" {
  var season =
    three_pairs([covered(for_ana(1), ["Cora", "Dev"]), covered(for_ana(3), ["Cora", "Dev"])])
  season.pairings.push(pairing("Cora", "Finn"))
  expect covers_in(cast(season)) == [cora_and_dev, "Cora with Finn, Dev with Cora"]
}

test "announced nights count toward who has stood by least" {
  season = three_pairs([
    covered(for_ana(1), ["Cora", "Dev"]),
    covered(for_ana(3), ["Cora", "Dev"]),
    for_ana(5),
    for_ana(7),
  ])
  expect covers_in(cast(season)) == [cora_and_dev, cora_and_dev, emi_and_finn, emi_and_finn]
}

test "announced understudies keep a night whose leads are recast" {
  var season = three_pairs([covered(for_ana(3), ["Emi", "Finn"])])
  season.pairings.push(pairing("Gia", "Ben"))
  season.dancers[0].rest_periods = rest_from(3, 3)
  casting = cast(season)
  expect casting.sheets[0].leads == ["Gia", "Ben"]
  expect casting.changes.map(change => change.reason) == [:rest]
  expect covers_in(casting) == [emi_and_finn]
}

test "one dancer may be announced to cover both roles, with no leads announced" {
  var season = three_pairs([covered(giselle(1), ["Emi", "Emi"])])
  season.pairings.push(pairing("Gia", "Emi"))
  sheets = [danced_by(season.performances[0], "Ana", "Ben")]
  expect covers(season, sheets) == ["Emi with Finn, Emi with Gia"]
}

test "an announced understudy who leads, or hasn't rehearsed the role, is passed over" {
  name = each("Ana", "Ben", "Gia", "Finn")
  expect covers_in(cast(three_pairs([covered(for_ana(1), [name, "Finn"])])))
    == ["Cora with Dev, Finn with Emi"]
}

test "an announced understudy is passed over if they or their only partner must rest" {
  var season = three_pairs([covered(for_ana(1), ["Emi", "Finn"])])
  season.dancers[each(4, 5)].rest_periods = rest_from(1, 1)
  expect covers_in(cast(season)) == [cora_and_dev]
}

test "a performance that's over has no understudies, whoever was announced" {
  casting = cast(Season {
    ..three_pairs([covered(for_ana(1), ["Cora", "Dev"]), for_ana(3)]),
    today: day(2),
  })

  expect covers_in(casting) == ["-, -", emi_and_finn]
}

test "calling on any understudy gives a casting that the model allows" (seed: u64) {
  season = draw.small_season(seed)
  sheets = cast(season, effort: 1).sheets
  for at, sheet in sheets {
    for role, understudy in sheet.understudies {
      Understudy { dancer, partner } = understudy else continue
      expect sheet.leads is some(pair) and not pair.has(dancer)
      var leads = sheets.map(one => one.leads)
      leads[at] = if role == 0 { [dancer, partner] } else { [partner, dancer] }
      expect model.is_allowed(season, leads)
    }
  }
}

test "announcing understudies changes no leads, and they're chosen as in the model" (seed: u64) {
  set_time_limit(120s)
  drawn = draw.well_rehearsed_season(seed)
  plain = each(drawn, draw.mid_season(drawn, seed))
  season = draw.with_announced_understudies(plain, seed)
  before = cast(plain, effort: 1).sheets
  after = cast(season, effort: 1).sheets
  leads = before.map(sheet => sheet.leads)
  expect after.map(sheet => sheet.leads) == leads
  expect before.map(sheet => sheet.understudies) == model.understudies(plain, leads)
  expect after.map(sheet => sheet.understudies) == model.understudies(season, leads)
}
