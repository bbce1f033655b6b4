// The part of a season that's over. The search never sees those performances, only what they leave
// behind: rest that's due, promises that are partly kept, and turns that have been taken.
import ./promises { counts_toward }
import ./rules { is_over, lists_each_performance }
import ./season { Promise, Season }
import ./sheet { CastSheet }

// The season as it has been danced, with all that's to come still uncast.
pub fn sheets_so_far(season: Season) -> List<CastSheet> {
  claim lists_each_performance(season, result)
  claim every sheet in result {
    sheet.leads
      == if is_over(season, sheet.performance) { sheet.performance.announced } else { none }
  }

  season.performances.map(performance => CastSheet {
    performance,
    leads: if season.is_over(performance) { performance.announced } else { none },
  })
}

// The appearances that a promise still needs from the performances to come.
pub spec fn still_owed(season: Season, promise: Promise) -> Int {
  danced = season.performances.count(performance => {
    is_over(season, performance)
      and performance.announced is some(leads)
      and counts_toward(promise, performance, leads)
  })

  max(promise.appearances - danced, 0)
}
