import random
import zone
import ./casting { cast }
import ./draw
import ./model
import ./samples {
  announced, covered, day, for_ana, giselle, manon, one_pair, rest_from, three_pairs, two_pairs,
}
import ./season { Name, Promise }

fn report_on(season: Season) -> Text { describe(season, cast(season)) }

test "cast sheets are in order of date, with a matinee before the evening" {
  lines = report_on(two_pairs([giselle(7), giselle(1), giselle(1, [:matinee])]))
    .lines()
    .map(line => "{line}")
  expect lines.filter(line => line.contains("2027")) == [
    "Mon 2027-03-01  Giselle (matinee, prestige 1)",
    "Mon 2027-03-01  Giselle (prestige 2)",
    "Sun 2027-03-07  Giselle (prestige 2)",
  ]
}

test "an uncast performance stands out" {
  report = report_on(two_pairs([manon(1)]))
  expect report.contains("Manon (prestige 2)\n  NOT CAST\n")
  expect report.ends_with("Every promise is met.\n\n1 performance not cast.\n")
}

test "a performance that's over is marked if it was danced, and has no understudies" {
  var season = two_pairs([announced(giselle(1), "Ana", "Dev"), giselle(2), giselle(3)])
  season.today = day(3)
  report = report_on(season)
  expect report.contains("Giselle (prestige 2)  danced\n  Giselle   Ana\n  Albrecht  Dev\n\n")
  expect report.contains("2027-03-02  Giselle (prestige 2)\n  NOT CAST\n")
  expect report.contains("2027-03-03  Giselle (prestige 2)\n")
}

test "the report lists the changes, or says that there are none" {
  season = two_pairs([for_ana(1)])
  expect report_on(season).contains("\nNothing changed in the announced casts.\n")
  expect report_on(one_pair([announced(giselle(1), "Ana", "Dev")])).contains(
    "Changed cast  Ballet   Announced    Now          Reason\n"
      + "2027-03-01    Giselle  Ana and Dev  Ana and Ben  unrehearsed\n"
  )
}

test "the report lists understudies who lose a night, even if no leads are announced" {
  night = each(for_ana(1), giselle(1))
  var season = three_pairs([covered(night, ["Cora", "Dev"])])
  season.promises = [Promise { dancer: "Ana", appearances: 1 }]
  season.dancers[3].rest_periods = rest_from(1, 1)
  report = report_on(season)
  expect not report.contains("Nothing changed")
  expect report.contains(
    "Changed understudy  Ballet   Role      Announced  Now\n"
      + "2027-03-01          Giselle  Giselle   Cora       Emi\n"
      + "2027-03-01          Giselle  Albrecht  Dev        Finn\n"
  )
}

test "the report lists a night that was published uncast, and now has leads" {
  report = report_on(one_pair([for_ana(1), giselle(3)]))
  expect not report.contains("Nothing changed")
  expect report.contains("Newly cast  Ballet   Leads\n2027-03-03  Giselle  Ana and Ben\n")
}

test "changed casts follow the sheets, and then come new casts and changed understudies" {
  var season = two_pairs([giselle(1), covered(for_ana(3), ["Cora", "Dev"])])
  season.dancers[0].rest_periods = rest_from(1, 3)
  expect report_on(season).contains(
    "  Albrecht  Dev   no understudy\n\n"
      + "Changed cast  Ballet   Announced    Now           Reason\n"
      + "2027-03-03    Giselle  Ana and Ben  Cora and Dev  rest\n\n"
      + "Newly cast  Ballet   Leads\n"
      + "2027-03-01  Giselle  Cora and Dev\n\n"
      + "Changed understudy  Ballet   Role      Announced  Now\n"
      + "2027-03-03          Giselle  Giselle   Cora       no understudy\n"
      + "2027-03-03          Giselle  Albrecht  Dev        no understudy\n\n"
      + "Dancer "
  )
}

test "a performance that's entered twice is two shows, and no prestige gives no percentage" {
  var season = one_pair([giselle(1), giselle(1)])
  season.prestige.ordinary = 0
  report = report_on(season)
  expect report.ends_with("\n1 performance not cast.\n")
  expect rows_of(report).filter(row => row.ends_with("|-"))
    == ["Ana|1|0|0|0|0|0|-", "Ben|1|0|0|0|0|0|-", "Cora|0|0|0|0|0|0|-", "Dev|0|0|0|0|0|0|-"]
}

test "a shortfall isn't passed off as unavoidable if the search didn't finish" {
  var season = two_pairs([giselle(1)])
  season.promises = [Promise { dancer: "Ana", appearances: 3, occasion: :premiere }]
  casting = cast(season)
  expect describe(season, casting)
    .ends_with("Ana            any     premiere         3        0        3\n")
  expect describe(season, Casting { ..casting, is_best: false }).ends_with("might do better.\n")
}

test "a name can't send codes to the terminal" {
  var season = two_pairs([Performance { date: day(1), ballet: "\u{1b}[2J" }])
  season.name = "\u{1b}[2J"
  season.ballets[1].name = "\u{1b}[2J"
  season.dancers[0].name = "\u{1b}[2J"
  season.pairings = []
  season.performances[0].announced = ["\u{1b}[2J", "Ben"]
  season.today = day(each(1, 2))
  expect not report_on(season).contains("\u{1b}")
}

// The report's lines, when a season and its one ballet have these names.
fn lines_with_titles(name: Name, ballet: Name) -> List<Text> {
  var season = Season { ..two_pairs([Performance { date: day(1), ballet }]), name }
  season.ballets[0].name = ballet
  for edit one in season.pairings { one.ballet = ballet }
  season.promises = [Promise { dancer: "Ana", appearances: 2, ballet }]
  describe(season, cast(season, effort: 1)).lines().map(line => "{line}")
}

test "a heading leaves out invisible direction marks, and replaces other control characters" {
  (entered, printed) = each(
    ("\u{200e}", ""),
    ("\u{200f}", ""),
    ("\u{61c}", ""),
    ("\t", "\u{fffd}"),
    ("\u{202e}", "\u{fffd}"),
  )

  expect lines_with_titles("Spring{entered}", "Giselle{entered}")[..3]
    == ["Spring{printed}", "", "Mon 2027-03-01  Giselle{printed} (prestige 2)"]
}

test "a title prints the same in the headings as in the tables" (seed: u64) {
  // Each character is one that can't be sent to a terminal as it is, or a Hebrew or Arabic letter.
  chars = List
    .filled_by(0x2100, code => u32(code))
    .filter_map(code => Char.of(code))
    .filter(char => char.is_unsafe_to_print() or char is '\u{5d0}' | '\u{628}')
  var rng = random.new(seed)
  title: Name = "<{rng.sample(chars, 12).map(char => "{char}").join("")}>"
  printed = lines_with_titles(title, title)
    .filter_map(line => line.cut('<').1.map(rest => "{rest.cut('>').0}"))

  // It names the season, heads the cast sheet, and is in the table of unmet promises.
  expect printed == [printed[2], printed[2], printed[2]]
}

// A report without its layout: the cells of each line that isn't blank, with a bar between them.
fn rows_of(report: Str) -> List<Text> {
  report.lines().filter(line => not line.is_blank()).map(line => {
    line.split_text("  ").filter(cell => not cell.is_blank()).map(cell => "{cell.trim()}").join("|")
  })
}

fn sheet_rows(season: Season, sheet: CastSheet) -> List<Text> {
  night = sheet.performance
  day = zone.format("%a %Y-%m-%d", night.date.start_of_day())
  occasions = night.occasions.map(occasion => "{occasion.name}, ").join("")
  heading = "{day}|{night.ballet} ({occasions}prestige {model.prestige_of(season, night)})"
  leads = sheet.leads else return [heading, "NOT CAST"]
  roles = season.ballets.filter(ballet => ballet.name == night.ballet)[0].roles
  if model.is_over(season, night) {
    return ["{heading}|danced", "{roles[0].name}|{leads[0]}", "{roles[1].name}|{leads[1]}"]
  }

  var rows: List<Text> = [heading]
  for role in 0..2 {
    rows.push(match sheet.understudies[role] {
      some(one) => "{roles[role].name}|{leads[role]}|understudy {one.dancer}, with {one.partner}"
      none => "{roles[role].name}|{leads[role]}|no understudy"
    })
  }

  rows
}

// Goes through a small season's days, with each matinee before the evening, and sorts nothing.
fn in_running_order<T: Copy + Owned>(items: [T], performance_of: fn(T) -> Performance) -> List<T> {
  var ordered = List<T>()
  for date in day(1).through(day(9)) {
    for is_matinee in [true, false] {
      ordered += items.filter(item => {
        night = performance_of(item)
        night.date == date and night.occasions.has(:matinee) == is_matinee
      })
    }
  }

  ordered
}

// Each entry is a performance, and the cells that follow its date and ballet.
fn table_rows(take header: Text, entries: [(Performance, Text)]) -> List<Text> {
  if entries.is_empty() { return [] }
  [header] + in_running_order(entries, entry => entry.0).map(((night, cells)) => {
    suffix = if night.occasions.has(:matinee) { " matinee" } else { "" }
    "{night.date}{suffix}|{night.ballet}|{cells}"
  })
}

fn change_rows(casting: Casting) -> List<Text> {
  changed_casts = casting.changes.map(one => {
    now: Text = if one.leads is some(pair) { pair.join(" and ") } else { "NOT CAST" }
    (one.performance, "{one.announced.join(" and ")}|{now}|{one.reason}")
  })

  new_casts = casting.newly_cast.map(one => (one.performance, one.leads.join(" and ")))
  changed_understudies = casting.understudy_changes.map(one => {
    (one.performance, "{one.role}|{one.announced}|{one.understudy else "no understudy"}")
  })

  table_rows("Changed cast|Ballet|Announced|Now|Reason", changed_casts)
    + table_rows("Newly cast|Ballet|Leads", new_casts)
    + table_rows("Changed understudy|Ballet|Role|Announced|Now", changed_understudies)
}

fn share_rows(shares: [Share]) -> List<Text> {
  var rows: List<Text> = ["Dancer|Dances|Premieres|Broadcasts|Matinees|Understudies|Prestige|Share"]
  total = shares.sum(share => share.prestige)
  for one in shares {
    counts = [one.appearances, one.premieres, one.broadcasts, one.matinees, one.understudies]
    percent = if total > 0 { "{(F64(100 * one.prestige) / F64(total)).to_fixed(1)}%" } else { "-" }
    rows.push("{one.dancer}|{counts.map(count => "{count}|").join("")}{one.prestige}|{percent}")
  }

  rows
}

// This works out the unmet promises from the leads, and doesn't read the casting's outcomes.
fn promise_rows(season: Season, leads: model.Leads) -> List<Text> {
  var rows: List<Text> = ["Unmet promise|Ballet|Occasion|Promised|Awarded|Missing"]
  for promise in season.promises {
    Promise { dancer, appearances, ballet, occasion } = promise
    missing = model.missing_from(season, leads, promise)
    terms = "{dancer}|{ballet else "any"}|{occasion?.name else "any"}|{appearances}"
    if missing > 0 { rows.push("{terms}|{appearances - missing}|{missing}") }
  }

  if rows.size > 1 { rows } else { ["Every promise is met."] }
}

test "a drawn season's report says all that its casting does, and no more" (seed: u64) {
  drawn = each(draw.small_season(seed), draw.mid_season(draw.small_season(seed), seed))
  season = each(drawn, draw.with_announced_understudies(drawn, seed))
  casting = Casting { ..cast(season, effort: 1), is_best: each(true, false) }
  leads = casting.sheets.map(sheet => sheet.leads)

  var expected: List<Text> = [season.name]
  for sheet in in_running_order(casting.sheets, sheet => sheet.performance) {
    expected += sheet_rows(season, sheet)
  }

  tables = change_rows(casting)
  expected += tables
  if tables.is_empty() and season.performances.any(night => night.announced is not none) {
    expected.push("Nothing changed in the announced casts.")
  }

  expected += share_rows(casting.shares) + promise_rows(season, leads)
  uncast = leads.count(pair => pair is none)
  if uncast == 1 { expected.push("1 performance not cast.") }
  if uncast > 1 { expected.push("{uncast} performances not cast.") }
  if not casting.is_best and model.faults(season, leads)[..4] != [0, 0, 0, 0] {
    expected.push("This is the best casting found. A search with more effort might do better.")
  }

  expect rows_of(describe(season, casting)) == expected
}

// Whether a report has a row for this performance, apart from its cast sheet, with these cells.
fn tells_of(report: Str, performance: Performance, cells: Str) -> Bool {
  rows_of(report).any(row => row.starts_with("{performance.date}") and row.contains(cells))
}

// This goes by the sheets, and doesn't read the casting's lists of changes.
test "every announced understudy who loses a night to come is in the report" (seed: u64) {
  drawn = draw.small_season(seed)
  season = draw.with_announced_understudies(each(drawn, draw.mid_season(drawn, seed)), seed)
  casting = cast(season, effort: 1)
  report = describe(season, casting)
  for CastSheet { performance, understudies, .. } in casting.sheets {
    if model.is_over(season, performance) { continue }
    covers = performance.announced_understudies else continue
    for at, role in ["A", "B"] {
      name = covers[at] else continue
      if understudies[at]?.dancer == some(name) { continue }
      expect tells_of(report, performance, "|{performance.ballet}|{role}|{name}|")
      expect not report.contains("Nothing changed")
    }
  }
}

test "once casts are announced, every pair who gain a night are in the report" (seed: u64) {
  season = draw.mid_season(draw.small_season(seed), seed)
  if season.performances.all(night => night.announced is none) { return }
  casting = cast(season, effort: 1)
  report = describe(season, casting)
  for CastSheet { performance, leads, .. } in casting.sheets {
    if leads is some(pair) and leads != performance.announced {
      expect tells_of(report, performance, "|{pair[0]} and {pair[1]}")
      expect not report.contains("Nothing changed")
    }
  }
}
