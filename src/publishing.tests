import ./draw
import ./model
import ./report
import ./samples {
  announced, covered, day, for_ana, giselle, pairing, past_premiere, rest_from, three_pairs,
  two_pairs,
}
import ./summaries { casts, cora_and_dev, covers_in, emi_and_finn, nights_as_understudy, show }

test "publishing announces the leads on each sheet, and casting that again changes none" {
  var season = two_pairs([
    for_ana(1, [:premiere]),
    giselle(2),
    Performance { ..giselle(5, [:premiere]), prestige: 12 },
    announced(giselle(7), "Ana", "Dev"),
  ])

  season.today = day(3)
  season.past = [past_premiere(-150, "Cora", "Dev")]
  published = publish(season, cast(season))
  expect published.performances.map(one => show(one.announced)).join(" ")
    == "Ana-Ben nobody Cora-Dev Ana-Ben"
  expect published.today == day(3)
  expect casts(cast(published)) == "Ana-Ben nobody Cora-Dev Ana-Ben"
  expect cast(published).changes == []
}

test "publishing announces the understudies on each sheet to come, and no others" {
  var season =
    three_pairs([covered(for_ana(1), ["Cora", "Dev"]), covered(for_ana(3), ["Gia", "Finn"])])
  season.today = day(2)
  published = publish(season, cast(season))
  expect published.performances
    == [covered(for_ana(1), ["Cora", "Dev"]), covered(for_ana(3), ["Emi", "Finn"])]
}

test "the understudies of nights that are over stay announced" {
  over = [1, 3].map(number => covered(for_ana(number), ["Cora", "Dev"]))
  season = Season { ..three_pairs(over + [for_ana(5), for_ana(7)]), today: day(4) }
  expect publish(season, cast(season)).performances[..2] == over
}

test "an injury to a lead doesn't reshuffle the understudies of later nights" {
  season = three_pairs([1, 3, 5, 7].map(number => for_ana(number)))
  var published = publish(season, cast(season))
  published.dancers[0].rest_periods = rest_from(1, 1)
  published.today = day(each(1, 2))
  expect covers_in(cast(published))[1..] == [emi_and_finn, cora_and_dev, emi_and_finn]
}

test "moving today past a published night changes no partner or share" {
  var season = three_pairs([for_ana(1), for_ana(3)])
  season.pairings[2] = pairing("Cora", "Finn")
  later = Season { ..publish(season, cast(season)), today: day(2) }
  casting = cast(later)
  expect covers_in(casting) == ["-, -", "Cora with Finn, Finn with Cora"]
  expect nights_as_understudy(casting) == [0, 0, 2, 1, 0, 1, 0]
  expect report.describe(later, casting).contains("Nothing changed")
}

test "a long season that's cast as it was published changes only for the first three aims" (
  seed: u64,
) {
  set_time_limit(120s)
  season = each(draw.crowded_season(seed), draw.mid_season(draw.crowded_season(seed), seed))
  first = cast(season, effort: 1)
  published = publish(season, first)
  second = cast(published, effort: 1)
  before = first.sheets.map(sheet => sheet.leads)
  after = second.sheets.map(sheet => sheet.leads)
  if after == before {
    expect second.changes == []
  } else {
    expect model.faults(published, after)[..3] < model.faults(published, before)[..3]
  }
}

test "a drawn season that's cast as it was published keeps its understudies and their partners" (
  seed: u64,
) {
  set_time_limit(120s)
  drawn = draw.well_rehearsed_season(seed)
  season = each(drawn, draw.mid_season_with_understudies(drawn, seed))
  first = cast(season, effort: 1)
  second = cast(Season.from_json(publish(season, first).to_json()), effort: 1)
  keeps_leads = second.sheets.map(sheet => sheet.leads) == first.sheets.map(sheet => sheet.leads)
  expect keeps_leads or not first.is_best
  if keeps_leads { expect covers_in(second) == covers_in(first) }
}

test "moving today forward in a drawn season changes no share, or understudy to come" (seed: u64) {
  set_time_limit(120s)
  drawn = draw.well_rehearsed_season(seed)
  season = each(drawn, draw.mid_season_with_understudies(drawn, seed))
  first = cast(season, effort: 1)
  var later = Season.from_json(publish(season, first).to_json())
  later.today = (season.today else day(1)).plus_days(Int(seed % 30))
  second = cast(later, effort: 1)
  keeps_leads = second.sheets.map(sheet => sheet.leads) == first.sheets.map(sheet => sheet.leads)
  expect keeps_leads or not first.is_best
  if keeps_leads {
    expect second.shares == first.shares
    expect second.changes == [] and second.newly_cast == [] and second.understudy_changes == []
    for at, sheet in second.sheets {
      expect model.is_over(later, sheet.performance)
        or sheet.understudies == first.sheets[at].understudies
    }
  }
}
