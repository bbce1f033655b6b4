// Sets each promise beside what the cast sheets give.
pub module

import json { Json }
import ./season { Pair, Performance, Promise }
import ./sheet { CastSheet }

pub data Outcome { promise: Promise, awarded: Int, missing: Int }

pub Outcome is Json

// Whether it counts toward a promise if this pair dances this performance.
pub spec fn counts_toward(promise: Promise, performance: Performance, leads: Pair) -> Bool {
  (leads[0] == promise.dancer or leads[1] == promise.dancer)
    and (promise.ballet is none or promise.ballet == some(performance.ballet))
    and (promise.occasion is not some(occasion) or performance.occasions.has(occasion))
}

// The appearances that count toward a promise. Standing by as an understudy isn't one.
pub spec fn appearances_toward(promise: Promise, sheets: [CastSheet]) -> Int {
  sheets.count(
    sheet => sheet.leads is some(leads) and counts_toward(promise, sheet.performance, leads)
  )
}

// Whether each promise is either met, or is reported with exactly what would make it up.
pub spec fn accounts_for(promises: [Promise], sheets: [CastSheet], outcomes: [Outcome]) -> Bool {
  outcomes.size == promises.size and every index, outcome in outcomes {
    promised = promises[index].appearances
    outcome.promise == promises[index]
      and outcome.awarded == appearances_toward(promises[index], sheets)
      and if outcome.awarded >= promised {
        outcome.missing == 0
      } else {
        outcome.awarded + outcome.missing == promised
      }
  }
}

// Whether the promised dancer's appearing in this performance would count.
pub fn applies_to(promise: Promise, performance: Performance) -> Bool {
  if promise.ballet is some(ballet) and ballet != performance.ballet { return false }
  occasion = promise.occasion else return true
  performance.occasions.has(occasion)
}

pub fn settle(promises: [Promise], sheets: [CastSheet]) -> List<Outcome> {
  claim accounts_for(promises, sheets, result)

  promises.map(promise => {
    awarded = count_awarded(promise, sheets)
    Outcome { promise, awarded, missing: max(promise.appearances - awarded, 0) }
  })
}

fn count_awarded(promise: Promise, sheets: [CastSheet]) -> Int {
  claim result == appearances_toward(promise, sheets)

  sheets.count(
    sheet => sheet.is_danced_by(promise.dancer) and applies_to(promise, sheet.performance)
  )
}
