// A casting in progress. It keeps running totals, so that a change is quick to try and to undo.
import ./plan { Plan }
import ./score { Picks, Score, Solution }

pub type Board {
  pub readonly plan: read Plan,
  pub readonly picks: Picks,
  pub readonly score: Score,
  diaries: List<List<Booking>>,  // For each dancer, in order of day.
  awarded: List<Int>,            // For each promise.
}

data Booking { night: Int, day: Int, rest_days: Int }

// Every night starts uncast.
pub fn Board.new(plan: Plan) -> Board {
  Board {
    plan,
    picks: List<Int?>.filled(plan.nights.size, none),
    score: Score { missing: plan.wanted.sum(), uncast: plan.nights.size },
    diaries: List.filled(plan.dancer_count, List<Booking>()),
    awarded: List.filled(plan.wanted.size, 0),
  }
}

pub fn Board.solution(self) -> Solution { Solution { picks: @picks, score: @score } }

// Returns a night that would have to be cleared before this choice could be made.
pub fn Board.obstacle(self, night: Int, choice: Int) -> Int? {
  day = @plan.nights[night].day
  for lead in @plan.nights[night].choices[choice].leads {
    // The rests in a diary never overlap, so only the nearest booking on each side can be in the
    // way.
    diary = @diaries[lead.dancer]
    next = diary.partition_point(booking => booking.day < day)
    if diary.get(next) is some(later) and later.day - day <= lead.rest_days { return later.night }
    if diary.get(next - 1) is some(earlier) and day - earlier.day <= earlier.rest_days {
      return earlier.night
    }
  }

  none
}

// What this choice for an uncast night would add to the score. No part of it ever falls as other
// nights are cast, which the exhaustive search relies on.
pub fn Board.cost(self, night: Int, choice: Int) -> Score {
  promises = @plan.nights[night].choices[choice].promises
  Score { missing: -promises.count(id => @awarded[id] < @plan.wanted[id]), uncast: -1 }
}

// The night has to be uncast, and the choice must have no obstacle.
pub fn Board.award(edit self, night: Int, choice: Int) {
  require @picks[night] is none

  @score = @score.plus(@cost(night, choice))
  @picks[night] = choice
  @tally(night, choice, 1)
  day = @plan.nights[night].day
  for lead in @plan.nights[night].choices[choice].leads {
    edit diary = @diaries[lead.dancer]
    at = diary.partition_point(booking => booking.day < day)
    diary.insert(at, Booking { night, day, rest_days: lead.rest_days })
  }
}

pub fn Board.clear(edit self, night: Int) {
  choice = @picks[night] else return
  day = @plan.nights[night].day
  for lead in @plan.nights[night].choices[choice].leads {
    edit diary = @diaries[lead.dancer]
    _ = diary.remove(diary.partition_point(booking => booking.day < day))
  }

  @tally(night, choice, -1)
  @picks[night] = none
  @score = @score.minus(@cost(night, choice))
}

fn Board.tally(edit self, night: Int, choice: Int, change: Int) {
  for id in @plan.nights[night].choices[choice].promises { @awarded[id] += change }
}
