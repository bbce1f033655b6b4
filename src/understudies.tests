import ./casting { Casting, cast, publish }
import ./draw
import ./model
import ./report
import ./samples {
  covered, danced_by, day, for_ana, giselle, pairing, rest_from, three_pairs, two_pairs,
}

// Ana and Ben dance on each of these days.
fn ana_and_ben(days: [Int]) -> List<CastSheet> {
  days.map(number => danced_by(giselle(number), "Ana", "Ben"))
}

fn describe(understudy: Understudy?) -> Text {
  if understudy is some(named) { "{named.dancer} with {named.partner}" } else { "-" }
}

fn covers(season: Season, sheets: [CastSheet]) -> List<Text> {
  with_understudies(season, sheets)
    .map(sheet => sheet.understudies.map(one => describe(one)).join(", "))
}

test "a second pair covers both roles" {
  expect covers(two_pairs([]), ana_and_ben([1])) == ["Cora with Dev, Dev with Cora"]
}

test "someone who has rehearsed with the other lead is preferred" {
  var season = two_pairs([])
  season.pairings.push(pairing("Cora", "Ben"))
  expect covers(season, ana_and_ben([1])) == ["Cora with Ben, Dev with Cora"]
}

test "a lead neither understudies the other role, nor partners their own understudy" {
  season = Season {
    ..two_pairs([]),
    pairings: [pairing("Ana", "Ben"), pairing("Ben", "Dev"), pairing("Cora", "Ana")],
  }

  expect covers(season, ana_and_ben([1])) == ["-, -"]
}

test "nobody stands by if going on would cost them or their partner any rest" {
  var season = two_pairs([])
  season.dancers[2].rest_days = 1
  season.dancers[3].rest_periods = rest_from(9, 9)
  sheets = ana_and_ben([3, 4, 6, 9]) + [danced_by(giselle(5), "Cora", "Dev")]
  expect covers(season, sheets)[..4] == ["Cora with Dev, Dev with Cora", "-, -", "-, -", "-, -"]
}

test "the duty is shared" {
  expect covers(three_pairs([]), ana_and_ben([1, 2])) == [cora_and_dev, emi_and_finn]
}

test "an uncast performance has no understudies" {
  expect covers(two_pairs([]), [CastSheet { performance: giselle(1), leads: none }]) == ["-, -"]
}

fn covers_in(casting: Casting) -> List<Text> {
  casting.sheets.map(sheet => sheet.understudies.map(one => describe(one)).join(", "))
}

const cora_and_dev = "Cora with Dev, Dev with Cora"
const emi_and_finn = "Emi with Finn, Finn with Emi"

test "announced understudies keep their nights, however often they have stood by" {
  casting = cast(three_pairs([1, 3, 5].map(number => covered(for_ana(number), ["Emi", "Finn"]))))
  expect covers_in(casting) == [emi_and_finn, emi_and_finn, emi_and_finn]
  expect casting.shares.map(share => share.understudies) == [0, 0, 0, 0, 3, 3, 0]
  expect casting.changes == []
}

test "an announced understudy comes before someone who can partner the other lead" {
  var season = three_pairs([covered(for_ana(1), ["Cora", none])])
  season.pairings[2] = pairing("Gia", "Ben")
  expect covers_in(cast(season)) == [cora_and_dev]
  season.performances = [covered(for_ana(1), [none, none])]
  expect covers_in(cast(season)) == ["Gia with Ben, Dev with Cora"]
}

test "an announced understudy partners the other lead if they can" {
  var season = three_pairs([covered(for_ana(1), ["Cora", "Dev"])])
  season.pairings.push(pairing("Cora", "Ben"))
  expect covers_in(cast(season)) == ["Cora with Ben, Dev with Cora"]
}

test "an announced understudy's partner is otherwise the one who has stood by least" {
  var season =
    three_pairs([covered(for_ana(1), ["Cora", "Dev"]), covered(for_ana(3), ["Cora", "Dev"])])
  season.pairings.push(pairing("Cora", "Finn"))
  expect covers_in(cast(season)) == [cora_and_dev, "Cora with Finn, Dev with Cora"]
}

test "announced nights count toward who has stood by least" {
  season = three_pairs([
    covered(for_ana(1), ["Cora", "Dev"]),
    covered(for_ana(3), ["Cora", "Dev"]),
    for_ana(5),
    for_ana(7),
  ])
  expect covers_in(cast(season)) == [cora_and_dev, cora_and_dev, emi_and_finn, emi_and_finn]
}

test "announced understudies keep a night whose leads are recast" {
  var season = three_pairs([covered(for_ana(3), ["Emi", "Finn"])])
  season.pairings.push(pairing("Gia", "Ben"))
  season.dancers[0].rest_periods = rest_from(3, 3)
  casting = cast(season)
  expect casting.sheets[0].leads == ["Gia", "Ben"]
  expect casting.changes.map(change => change.reason) == [:rest]
  expect covers_in(casting) == [emi_and_finn]
}

test "one dancer may be announced to cover both roles, with no leads announced" {
  var season = three_pairs([covered(giselle(1), ["Emi", "Emi"])])
  season.pairings.push(pairing("Gia", "Emi"))
  sheets = [danced_by(season.performances[0], "Ana", "Ben")]
  expect covers(season, sheets) == ["Emi with Finn, Emi with Gia"]
}

test "an announced understudy who leads, or hasn't rehearsed the role, is passed over" {
  name = each("Ana", "Ben", "Gia", "Finn")
  expect covers_in(cast(three_pairs([covered(for_ana(1), [name, "Finn"])])))
    == ["Cora with Dev, Finn with Emi"]
}

test "an announced understudy is passed over if they or their only partner must rest" {
  var season = three_pairs([covered(for_ana(1), ["Emi", "Finn"])])
  season.dancers[each(4, 5)].rest_periods = rest_from(1, 1)
  expect covers_in(cast(season)) == [cora_and_dev]
}

test "a performance that's over has no understudies, whoever was announced" {
  casting = cast(Season {
    ..three_pairs([covered(for_ana(1), ["Cora", "Dev"]), for_ana(3)]),
    today: day(2),
  })

  expect covers_in(casting) == ["-, -", emi_and_finn]
}

test "announcing understudies changes no leads, and they're chosen as in the model" (seed: u64) {
  set_time_limit(120s)
  drawn = draw.well_rehearsed_season(seed)
  plain = each(drawn, draw.mid_season(drawn, seed))
  season = draw.with_announced_understudies(plain, seed)
  before = cast(plain, effort: 1).sheets
  after = cast(season, effort: 1).sheets
  leads = before.map(sheet => sheet.leads)
  expect after.map(sheet => sheet.leads) == leads
  expect before.map(sheet => sheet.understudies) == model.understudies(plain, leads)
  expect after.map(sheet => sheet.understudies) == model.understudies(season, leads)
}

test "publishing announces the understudies on each sheet to come, and no others" {
  var season =
    three_pairs([covered(for_ana(1), ["Cora", "Dev"]), covered(for_ana(3), ["Gia", "Finn"])])
  season.today = day(2)
  published = publish(season, cast(season))
  expect published.performances
    == [covered(for_ana(1), ["Cora", "Dev"]), covered(for_ana(3), ["Emi", "Finn"])]
}

test "an injury to a lead doesn't reshuffle the understudies of later nights" {
  season = three_pairs([1, 3, 5, 7].map(number => for_ana(number)))
  var published = publish(season, cast(season))
  published.dancers[0].rest_periods = rest_from(1, 1)
  published.today = day(each(1, 2))
  expect covers_in(cast(published))[1..] == [emi_and_finn, cora_and_dev, emi_and_finn]
}

test "a drawn season that's cast as it was published keeps its understudies and their partners" (
  seed: u64,
) {
  set_time_limit(120s)
  drawn = draw.well_rehearsed_season(seed)
  season = each(drawn, draw.mid_season_with_understudies(drawn, seed))
  first = cast(season, effort: 1)
  second = cast(Season.from_json(publish(season, first).to_json()), effort: 1)
  keeps_leads = second.sheets.map(sheet => sheet.leads) == first.sheets.map(sheet => sheet.leads)
  expect keeps_leads or not first.is_best
  if keeps_leads { expect covers_in(second) == covers_in(first) }
}

fn nights_as_understudy(casting: Casting) -> List<Int> {
  casting.shares.map(share => share.understudies)
}

// Cora and Dev were announced to cover the two nights that are over.
fn two_nights_over() -> Season {
  nights = [
    covered(for_ana(1), ["Cora", "Dev"]),
    covered(for_ana(3), ["Cora", "Dev"]),
    for_ana(5),
    for_ana(7),
  ]
  Season { ..three_pairs(nights), today: day(4) }
}

test "nights that are over count for their understudies, who stay announced" {
  season = two_nights_over()
  casting = cast(season)
  expect covers_in(casting) == ["-, -", "-, -", emi_and_finn, emi_and_finn]
  expect nights_as_understudy(casting) == [0, 0, 2, 2, 2, 2, 0]
  expect publish(season, casting).performances[..2] == season.performances[..2]
}

test "a night that's over doesn't count for understudies who led it, or if it was uncast" {
  var season = two_nights_over()
  season.performances[0].announced = each(["Cora", "Dev"], ["Dev", "Cora"], none)
  casting = cast(season)
  expect covers_in(casting) == ["-, -", "-, -", emi_and_finn, cora_and_dev]
  expect nights_as_understudy(casting) == [0, 0, 2, 2, 1, 1, 0]
}

test "covering both roles is standing by twice, but is one night in a share" {
  nights = [covered(for_ana(1), ["Cora", "Cora"]), covered(for_ana(3), ["Emi", none]), for_ana(5)]
  casting = cast(Season { ..three_pairs(nights), today: day(4) })
  expect covers_in(casting) == ["-, -", "-, -", emi_and_finn]
  expect nights_as_understudy(casting) == [0, 0, 1, 0, 2, 1, 0]
}

test "a sheet that's over is understudied by nobody, though it still counts in the shares" {
  nights = [covered(for_ana(1), ["Cora", "Dev"]), covered(for_ana(3), ["Cora", "Dev"])]
  casting = cast(Season { ..two_pairs(nights), today: day(2) })
  expect casting.sheets.map(sheet => sheet.is_understudied_by("Cora")) == [false, true]
  expect casting.sheets.map(sheet => sheet.is_understudied_by("Ana")) == [false, false]
  expect nights_as_understudy(casting) == [0, 0, 2, 2]
}

test "moving today past a published night changes no partner or share" {
  var season = three_pairs([for_ana(1), for_ana(3)])
  season.pairings[2] = pairing("Cora", "Finn")
  later = Season { ..publish(season, cast(season)), today: day(2) }
  casting = cast(later)
  expect covers_in(casting) == ["-, -", "Cora with Finn, Finn with Cora"]
  expect nights_as_understudy(casting) == [0, 0, 2, 1, 0, 1, 0]
  expect report.describe(later, casting).contains("Nothing changed")
}

test "moving today forward in a drawn season changes no share, or understudy to come" (seed: u64) {
  set_time_limit(120s)
  drawn = draw.well_rehearsed_season(seed)
  season = each(drawn, draw.mid_season_with_understudies(drawn, seed))
  first = cast(season, effort: 1)
  var later = Season.from_json(publish(season, first).to_json())
  later.today = (season.today else day(1)).plus_days(Int(seed % 30))
  second = cast(later, effort: 1)
  keeps_leads = second.sheets.map(sheet => sheet.leads) == first.sheets.map(sheet => sheet.leads)
  expect keeps_leads or not first.is_best
  if keeps_leads {
    expect second.shares == first.shares
    expect second.changes == [] and second.newly_cast == [] and second.understudy_changes == []
    for at, sheet in second.sheets {
      expect model.is_over(later, sheet.performance)
        or sheet.understudies == first.sheets[at].understudies
    }
  }
}
