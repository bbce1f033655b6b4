// Lays out a casting as text, for people to read.
pub module

import printf { replace_control_chars }
import unicode { format_table }
import ./casting { Casting }
import ./changes { Change, NewCast, UnderstudyChange }
import ./promises { Outcome }
import ./season { Pair, Performance, Season }
import ./shares { Share }
import ./sheet { CastSheet, Understudy }

const weekdays: List<Text> = ["Mon", "Tue", "Wed", "Thu", "Fri", "Sat", "Sun"]

// The casting has to be this season's.
pub fn describe(season: Season, casting: Casting) -> Text {
  var sections: List<Text> = ["{printable(season.name)}\n"]
  for sheet in casting.sheets.sorted_by(sheet => running_order(sheet.performance)) {
    sections.push(cast_sheet(season, sheet))
  }

  sections += what_changed(season, casting)
  sections.push(share_table(casting.shares))
  sections.push(promise_table(casting.promises))

  uncast = casting.sheets.count(sheet => sheet.leads is none)
  if uncast > 0 {
    sections.push("{uncast.with_noun("performance")} not cast.\n")
  }

  is_short = uncast > 0 or casting.promises.any(one => one.missing > 0)
  if not casting.is_best and (is_short or not casting.changes.is_empty()) {
    sections.push("This is the best casting found. A search with more effort might do better.\n")
  }

  sections.join("\n")
}

// A name for a heading. Like `format_table`, this leaves out the invisible direction marks that
// come with Hebrew or Arabic, and replaces any other control character.
fn printable(name: Str) -> Text {
  replace_control_chars(name.replace("\u{200e}", "").replace("\u{200f}", "").replace("\u{61c}", ""))
}

fn running_order(performance: Performance) -> (Int, Bool) {
  (performance.date.day_number(), not performance.occasions.has(:matinee))
}

fn cast_sheet(season: Season, sheet: CastSheet) -> Text {
  Performance { date, ballet, occasions, .. } = sheet.performance
  var details: List<Text> = occasions.map(occasion => "{occasion}")
  details.push("prestige {season.prestige.of_performance(sheet.performance)}")
  title = printable(ballet)
  heading = "{weekdays[date.weekday() - 1]} {date}  {title} ({details.join(", ")})"

  leads = sheet.leads else return "{heading}\n  NOT CAST\n"
  is_danced = season.is_over(sheet.performance)
  var rows = List<List<Text>>()
  for at, role in season.ballet_of(sheet.performance).roles {
    var row: List<Text> = ["  {role.name}", leads[at]]
    if not is_danced { row.push(cover(sheet.understudies[at])) }
    rows.push(row)
  }

  heading + (if is_danced { "  danced\n" } else { "\n" }) + format_table(rows, [])
}

fn cover(understudy: Understudy?) -> Text {
  named = understudy else return "no understudy"
  "understudy {named.dancer}, with {named.partner}"
}

// A table for each kind of change that the casting has.
fn what_changed(season: Season, casting: Casting) -> List<Text> {
  changed_casts = casting.changes.map(changed_cast_row)
  new_casts = casting.newly_cast.map(new_cast_row)
  changed_understudies = casting.understudy_changes.map(changed_understudy_row)
  tables = [
    change_table("Changed cast", ["Announced", "Now", "Reason"], changed_casts),
    change_table("Newly cast", ["Leads"], new_casts),
    change_table("Changed understudy", ["Role", "Announced", "Now"], changed_understudies),
  ].filter_map(one => one)

  if tables.is_empty() and season.has_announced_leads() {
    return ["Nothing changed in the announced casts.\n"]
  }

  tables
}

// A line of a table of changes. Its cells follow the performance's date and ballet.
data ChangeRow { performance: read Performance, cells: List<Text> }

// Lists the rows by date, or returns none if there aren't any.
fn change_table(take title: Text, take columns: List<Text>, take rows: List<ChangeRow>) -> Text? {
  if rows.is_empty() { return none }
  rows.sort_by(row => running_order(row.performance))
  var lines: List<List<Text>> = [[title, "Ballet"] + columns]
  for ChangeRow { performance, cells } in take rows {
    Performance { date, ballet, occasions, .. } = performance
    when: Text = if occasions.has(:matinee) { "{date} matinee" } else { "{date}" }
    lines.push([when, ballet] + cells)
  }

  format_table(lines, [])
}

fn changed_cast_row(change: Change) -> ChangeRow {
  Change { performance, announced, leads, reason } = change
  now: Text = if leads is some(pair) { couple(pair) } else { "NOT CAST" }
  ChangeRow { performance, cells: [couple(announced), now, reason.name] }
}

fn new_cast_row(new_cast: NewCast) -> ChangeRow {
  ChangeRow { performance: new_cast.performance, cells: [couple(new_cast.leads)] }
}

fn changed_understudy_row(change: UnderstudyChange) -> ChangeRow {
  UnderstudyChange { performance, role, announced, understudy } = change
  ChangeRow { performance, cells: [role, announced, understudy else "no understudy"] }
}

fn couple(pair: Pair) -> Text { "{pair[0]} and {pair[1]}" }

fn share_table(shares: [Share]) -> Text {
  var rows: List<List<Text>> = [
    [
      "Dancer", "Dances", "Premieres", "Broadcasts", "Matinees", "Understudies", "Prestige",
      "Share",
    ],
  ]

  total = shares.sum(share => share.prestige)
  for share in shares {
    rows.push([
      share.dancer,
      "{share.appearances}",
      "{share.premieres}",
      "{share.broadcasts}",
      "{share.matinees}",
      "{share.understudies}",
      "{share.prestige}",
      if total == 0 { "-" } else { "{(100.0 * F64(share.prestige) / F64(total)).to_fixed(1)}%" },
    ])
  }

  format_table(rows, [:left, :right, :right, :right, :right, :right, :right, :right])
}

fn promise_table(outcomes: [Outcome]) -> Text {
  unmet = outcomes.filter(outcome => outcome.missing > 0)
  if unmet.is_empty() { return "Every promise is met.\n" }

  var rows: List<List<Text>> = [
    ["Unmet promise", "Ballet", "Occasion", "Promised", "Awarded", "Missing"],
  ]
  for outcome in unmet {
    promise = outcome.promise
    rows.push([
      promise.dancer,
      promise.ballet else "any",
      promise.occasion?.name else "any",
      "{promise.appearances}",
      "{outcome.awarded}",
      "{outcome.missing}",
    ])
  }

  format_table(rows, [:left, :left, :left, :right, :right, :right])
}
