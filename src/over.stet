// The part of a season that's over. The search never sees those performances, only what they leave
// behind: rest that's due, promises that are partly kept, and turns that have been taken.
import ./promises { appearances_toward, counts_toward }
import ./rules { is_over, lists_each_performance }
import ./season { Performance, Promise, Season }
import ./sheet { CastSheet }

// The season as it has been danced, with all that's to come still uncast.
pub fn sheets_so_far(season: Season) -> List<CastSheet> {
  claim lists_each_performance(season, result)
  claim every sheet in result {
    sheet.leads
      == if is_over(season, sheet.performance) { sheet.performance.announced } else { none }
  }

  claim every promise in season.promises {
    appearances_toward(promise, result) == already_danced(season, promise)
  }

  season.performances.map(performance => CastSheet {
    performance,
    leads: if season.is_over(performance) { performance.announced } else { none },
  })
}

pub spec fn was_danced_toward(season: Season, promise: Promise, performance: Performance) -> Bool {
  is_over(season, performance)
    and performance.announced is some(leads)
    and counts_toward(promise, performance, leads)
}

pub spec fn already_danced(season: Season, promise: Promise) -> Int {
  season.performances.count(performance => was_danced_toward(season, promise, performance))
}

// The appearances that a promise still needs from the performances to come.
pub spec fn still_owed(season: Season, promise: Promise) -> Int {
  max(promise.appearances - already_danced(season, promise), 0)
}

pub spec fn was_missed(season: Season, performance: Performance) -> Bool {
  is_over(season, performance) and performance.announced is none
}

pub spec fn prestige_missed(season: Season, performance: Performance) -> Int {
  if was_missed(season, performance) { season.prestige.worth(performance) } else { 0 }
}
