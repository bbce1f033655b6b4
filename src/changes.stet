// The announced casts that a casting changes, so that the office knows whom to ring.
pub module

import json { Json }
import ./rules { have_rehearsed, is_away, is_rehearsed, must_rest }
import ./season { Pair, Performance, Season }
import ./sheet { CastSheet }

pub data Change {
  performance: Performance,
  announced: Pair,
  leads: Pair?,  // This is none if nobody was cast.
  reason: Reason,
}

pub Change is Json { writes_null = true }

// A change has the first of these that applies.
pub type Reason =
  | unrehearsed  // The announced pair isn't among the ballet's pairings.
  | rest         // One of them is in a rest period, or resting after what has already been danced.
  | rearranged

spec fn is_changed(sheet: CastSheet) -> Bool {
  sheet.performance.announced is not none and sheet.leads != sheet.performance.announced
}

spec fn Change.tells_of(self, season: Season, sheet: CastSheet) -> Bool {
  is_known = have_rehearsed(season, @performance.ballet, @announced)
  is_resting =
    is_away(season, @announced[0], @performance) or is_away(season, @announced[1], @performance)
  @performance == sheet.performance
    and sheet.performance.announced == some(@announced)
    and @leads == sheet.leads
    and match @reason {
      :unrehearsed => not is_known
      :rest => is_known and is_resting
      :rearranged => is_known and not is_resting
    }
}

pub spec fn lists_each_change(season: Season, sheets: [CastSheet], changes: [Change]) -> Bool {
  changed = sheets.filter(sheet => is_changed(sheet))
  changes.size == changed.size
    and every at, change in changes { change.tells_of(season, changed[at]) }
}

pub fn changes_in(season: Season, sheets: [CastSheet]) -> List<Change> {
  claim lists_each_change(season, sheets, result)

  var changes = List<Change>()
  for sheet in sheets {
    CastSheet { performance, leads, .. } = sheet
    announced = performance.announced else continue
    if leads == some(announced) { continue }
    reason = reason_for(season, performance, announced)
    changes.push(Change { performance, announced, leads, reason })
  }

  changes
}

fn reason_for(season: Season, performance: Performance, announced: Pair) -> Reason {
  if not is_rehearsed(season, performance.ballet, announced) { return :unrehearsed }
  if announced.any(name => must_rest(season, name, performance)) { :rest } else { :rearranged }
}
