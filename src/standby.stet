// Whom a performance counts for as its understudies, whether it's over or still to come. Both the
// shares and the choice of later understudies go by this.
import ./rules { RoleIndex, is_over }
import ./season { Season }
import ./sheet { CastSheet }

// The understudy whom a role counts for. Once it's over, the sheet has none, so that's whoever was
// announced, unless they led the performance or nobody did.
pub fn standing_by(season: Season, sheet: CastSheet, role: RoleIndex) -> Str? {
  claim every name: Text {
    (result == some(name[..])) == stands_by(season, sheet, role, name)
  }

  if not season.is_over(sheet.performance) { return (try sheet.understudies[role]).dancer }
  covers = try sheet.performance.announced_understudies
  name = try covers[role]
  if sheet.leads is none or sheet.is_danced_by(name) { none } else { name }
}

// Whether a performance counts for this dancer as a role's understudy.
pub spec fn stands_by(season: Season, sheet: CastSheet, role: RoleIndex, name: Str) -> Bool {
  if is_over(season, sheet.performance) {
    sheet.leads is some(leads)
      and name != leads[0]
      and name != leads[1]
      and sheet.performance.announced_understudies is some(covers)
      and covers[role] is some(announced)
      and announced == name
  } else {
    sheet.understudies[role] is some(named) and named.dancer == name
  }
}

spec fn roles_covered(season: Season, sheet: CastSheet, name: Str) -> Int {
  Int(stands_by(season, sheet, 0, name)) + Int(stands_by(season, sheet, 1, name))
}

pub spec fn duties_in(season: Season, sheets: [CastSheet], name: Str) -> Int {
  sheets.sum(sheet => roles_covered(season, sheet, name))
}

// Whether two sheets count for the same understudies.
pub spec fn count_alike(
  season: Season,
  sheet: CastSheet,
  other: Season,
  other_sheet: CastSheet,
) -> Bool {
  every name: Text {
    stands_by(season, sheet, 0, name) == stands_by(other, other_sheet, 0, name)
      and stands_by(season, sheet, 1, name) == stands_by(other, other_sheet, 1, name)
  }
}
