// How a casting differs from what was announced, so that the office knows whom to ring.
pub module

import json { Json }
import ./mistakes { is_consistent }
import ./rules {
  RoleIndex, have_rehearsed, must_be_resting, is_over, is_rehearsed, lists_each_performance,
  must_rest,
}
import ./season { Name, Pair, Performance, Season }
import ./sheet { CastSheet }

pub data Change {
  performance: Performance,
  announced: Pair,
  leads: Pair?,  // This is none if nobody was cast.
  reason: Reason,
}

pub Change is Json { writes_null = true }

// A change has the first of these that applies.
pub type Reason =
  | unrehearsed  // The announced pair isn't among the ballet's pairings.
  | rest         // One of them is in a rest period, or resting after what has already been danced.
  | rearranged

spec fn is_changed(sheet: CastSheet) -> Bool {
  sheet.performance.announced is not none and sheet.leads != sheet.performance.announced
}

spec fn Change.tells_of(self, season: Season, sheet: CastSheet) -> Bool {
  is_known = have_rehearsed(season, @performance.ballet, @announced)
  is_resting = must_be_resting(season, @announced[0], @performance)
    or must_be_resting(season, @announced[1], @performance)
  @performance == sheet.performance
    and sheet.performance.announced == some(@announced)
    and @leads == sheet.leads
    and match @reason {
      :unrehearsed => not is_known
      :rest => is_known and is_resting
      :rearranged => is_known and not is_resting
    }
}

pub spec fn lists_each_change(season: Season, sheets: [CastSheet], changes: [Change]) -> Bool {
  changed = sheets.filter(sheet => is_changed(sheet))
  changes.size == changed.size
    and every at, change in changes { change.tells_of(season, changed[at]) }
}

pub fn changes_in(season: Season, sheets: [CastSheet]) -> List<Change> {
  claim lists_each_change(season, sheets, result)

  var changes = List<Change>()
  for sheet in sheets {
    CastSheet { performance, leads, .. } = sheet
    announced = performance.announced else continue
    if leads == some(announced) { continue }
    reason = reason_for(season, performance, announced)
    changes.push(Change { performance, announced, leads, reason })
  }

  changes
}

fn reason_for(season: Season, performance: Performance, announced: Pair) -> Reason {
  if not is_rehearsed(season, performance.ballet, announced) { return :unrehearsed }
  if announced.any(name => must_rest(season, name, performance)) { :rest } else { :rearranged }
}

// A performance that has leads, but had none announced.
pub data NewCast { performance: Performance, leads: Pair }

pub NewCast is Json

// Until some cast is announced, the whole season is new, and no performance is singled out.
pub spec fn lists_each_new_cast(season: Season, sheets: [CastSheet], casts: [NewCast]) -> Bool {
  if every performance in season.performances { performance.announced is none } {
    return casts.size == 0
  }

  gained = sheets.filter(sheet => sheet.performance.announced is none and sheet.leads is not none)
  casts.size == gained.size and every at, one in casts {
    one.performance == gained[at].performance and some(one.leads) == gained[at].leads
  }
}

pub fn new_casts_in(season: Season, sheets: [CastSheet]) -> List<NewCast> {
  claim lists_each_new_cast(season, sheets, result)

  if not season.has_announced_leads() { return [] }
  var casts = List<NewCast>()
  for CastSheet { performance, leads, .. } in sheets {
    if performance.announced is none and leads is some(pair) {
      casts.push(NewCast { performance, leads: pair })
    }
  }

  casts
}

// A role, in a performance that's still to come, whose announced understudy isn't on its sheet.
pub data UnderstudyChange {
  performance: Performance,
  role: Name,
  announced: Name,
  understudy: Name?,  // This is none if the role now has no understudy.
}

pub UnderstudyChange is Json { writes_null = true }

spec fn loses_understudy(season: Season, sheet: CastSheet, role: RoleIndex) -> Bool {
  not is_over(season, sheet.performance)
    and sheet.performance.announced_understudies is some(covers)
    and covers[role] is some(name)
    and (sheet.understudies[role] is not some(named) or named.dancer != name)
}

spec fn UnderstudyChange.tells_of(self, season: Season, sheet: CastSheet, role: RoleIndex) -> Bool {
  @performance == sheet.performance
    and any ballet in season.ballets {
      ballet.name == @performance.ballet and ballet.roles[role].name == @role
    }
    and @performance.announced_understudies is some(covers)
    and covers[role] == some(@announced)
    and @understudy == sheet.understudies[role]?.dancer
}

pub spec fn lists_each_understudy_change(
  season: Season,
  sheets: [CastSheet],
  changes: [UnderstudyChange],
) -> Bool {
  changes.size == sheets.sum(sheet => {
    Int(loses_understudy(season, sheet, 0)) + Int(loses_understudy(season, sheet, 1))
  })
    and every sheet in sheets {
      every role in 0..2 {
        not loses_understudy(season, sheet, role)
          or any change in changes { change.tells_of(season, sheet, role) }
      }
    }
    and every change in changes {
      any sheet in sheets {
        any role in 0..2 {
          loses_understudy(season, sheet, role) and change.tells_of(season, sheet, role)
        }
      }
    }
}

pub fn understudy_changes_in(season: Season, sheets: [CastSheet]) -> List<UnderstudyChange> {
  proved require is_consistent(season), lists_each_performance(season, sheets)
  claim lists_each_understudy_change(season, sheets, result)

  var changes = List<UnderstudyChange>()
  for at, sheet in sheets {
    invariant lists_each_understudy_change(season, sheets[..at], changes)

    CastSheet { performance, understudies, .. } = sheet
    if season.is_over(performance) { continue }
    covers = performance.announced_understudies else continue
    for index, role in season.ballet_of(performance).roles {
      announced = covers[index] else continue
      understudy = understudies[index]?.dancer
      if understudy == some(announced) { continue }
      changes.push(UnderstudyChange { performance, role: role.name, announced, understudy })
    }
  }

  changes
}
