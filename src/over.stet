// The part of a season that's over. The search never sees those performances, only what they leave
// behind: rest that's due, promises that are partly kept, and turns that have been taken. They also
// still count for those who stood by.
import ./promises { appearances_toward, counts_toward }
import ./rules { RoleIndex, is_over, lists_each_performance }
import ./season { Performance, Promise, Season }
import ./sheet { CastSheet }

// The season as it has been danced, with all that's to come still uncast.
pub fn sheets_so_far(season: Season) -> List<CastSheet> {
  claim lists_each_performance(season, result)
  claim every sheet in result {
    sheet.leads
      == if is_over(season, sheet.performance) { sheet.performance.announced } else { none }
  }

  claim every promise in season.promises {
    appearances_toward(promise, result) == already_danced(season, promise)
  }

  season.performances.map(performance => CastSheet {
    performance,
    leads: if season.is_over(performance) { performance.announced } else { none },
  })
}

pub spec fn was_danced_toward(season: Season, promise: Promise, performance: Performance) -> Bool {
  is_over(season, performance)
    and performance.announced is some(leads)
    and counts_toward(promise, performance, leads)
}

pub spec fn already_danced(season: Season, promise: Promise) -> Int {
  season.performances.count(performance => was_danced_toward(season, promise, performance))
}

// The appearances that a promise still needs from the performances to come.
pub spec fn still_owed(season: Season, promise: Promise) -> Int {
  max(promise.appearances - already_danced(season, promise), 0)
}

pub spec fn was_missed(season: Season, performance: Performance) -> Bool {
  is_over(season, performance) and performance.announced is none
}

pub spec fn prestige_missed(season: Season, performance: Performance) -> Int {
  if was_missed(season, performance) { season.prestige.worth(performance) } else { 0 }
}

// Whether a performance counts for this dancer as a role's understudy.
pub spec fn stands_by(season: Season, sheet: CastSheet, role: RoleIndex, name: Str) -> Bool {
  if is_over(season, sheet.performance) {
    sheet.leads is some(leads)
      and name != leads[0]
      and name != leads[1]
      and sheet.performance.announced_understudies is some(covers)
      and covers[role] is some(announced)
      and announced == name
  } else {
    sheet.understudies[role] is some(named) and named.dancer == name
  }
}

// Whether two sheets count for the same understudies.
pub spec fn count_alike(
  season: Season,
  sheet: CastSheet,
  other: Season,
  other_sheet: CastSheet,
) -> Bool {
  every name: Text {
    stands_by(season, sheet, 0, name) == stands_by(other, other_sheet, 0, name)
      and stands_by(season, sheet, 1, name) == stands_by(other, other_sheet, 1, name)
  }
}

// The understudy whom a role counts for. Once it's over, the sheet has none, so that's whoever was
// announced, unless they led the performance or nobody did.
pub fn standing_by(season: Season, sheet: CastSheet, role: RoleIndex) -> Str? {
  claim every name: Text {
    (result == some(name[..])) == stands_by(season, sheet, role, name)
  }

  if not season.is_over(sheet.performance) { return (try sheet.understudies[role]).dancer }
  covers = try sheet.performance.announced_understudies
  name = try covers[role]
  if sheet.leads is none or sheet.is_danced_by(name) { none } else { name }
}
