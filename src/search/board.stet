// A casting in progress. It keeps running totals, so that a change is quick to try and to undo.
import ./plan { Night, Plan }
import ./score { Picks, Score, Solution }

pub type Board {
  pub readonly plan: read Plan,
  pub readonly picks: Picks,
  pub readonly score: Score,
  diaries: List<List<Booking>>,  // For each dancer, in order of day.
  awarded: List<Int>,            // For each promise.
  totals: List<Totals>,          // For each dancer.
}

data Totals { prestige: Int = 0, turns: [Int; 3] = [0; 3] }
data Booking { night: Int, day: Int, rest_days: Int }

// Every night starts uncast.
pub fn Board.new(plan: Plan) -> Board {
  Board {
    plan,
    picks: List<Int?>.filled(plan.nights.size, none),
    score: Score {
      missing: plan.wanted.sum(),
      uncast: plan.nights.size,
      uncast_prestige: plan.nights.sum(night => night.prestige),
    },
    diaries: List.filled(plan.dancer_count, List<Booking>()),
    awarded: List.filled(plan.wanted.size, 0),
    totals: List.filled(plan.dancer_count, Totals {}),
  }
}

pub fn Board.of(plan: Plan, picks: Picks) -> Board {
  var board = Board(plan)
  for night, pick in picks {
    if pick is some(choice) { board.award(night, choice) }
  }

  board
}

pub fn Board.appearances(self, dancer: Int) -> Int { @diaries[dancer].size }
pub fn Board.night_of(self, dancer: Int, nth: Int) -> Int { @diaries[dancer][nth].night }

// The uncast nights that some pair could dance, if no other night were in the way.
pub fn Board.vacancies(self) -> List<Int> {
  List
    .filled_by(@picks.size, night => night)
    .filter(night => @picks[night] is none and not @plan.nights[night].choices.is_empty())
}

pub fn Board.solution(self) -> Solution { Solution { picks: @picks, score: @score } }

// Returns a night that would have to be cleared before this choice could be made.
pub fn Board.obstacle(self, night: Int, choice: Int) -> Int? {
  day = @plan.nights[night].day
  for lead in @plan.nights[night].choices[choice].leads {
    // The rests in a diary never overlap, so only the nearest booking on each side can be in the
    // way.
    diary = @diaries[lead.dancer]
    next = diary.partition_point(booking => booking.day < day)
    if diary.get(next) is some(later) and later.day - day <= lead.rest_days { return later.night }
    if diary.get(next - 1) is some(earlier) and day - earlier.day <= earlier.rest_days {
      return earlier.night
    }
  }

  none
}

// What this choice for an uncast night would add to the score. No part of it ever falls as other
// nights are cast, which the exhaustive search relies on.
pub fn Board.cost(self, night: Int, choice: Int) -> Score {
  Night { prestige, occasions, choices, .. } = @plan.nights[night]
  kept = choices[choice].promises.count(id => @awarded[id] < @plan.wanted[id])
  var cost = Score { missing: -kept, uncast: -1, uncast_prestige: -prestige }
  for lead in choices[choice].leads {
    totals = @totals[lead.dancer]
    for rank in occasions {
      cost.rotations[rank].repeats += totals.turns[rank]
      cost.rotations[rank].queue_jumps += i128(prestige) * @plan.queues[rank][lead.dancer]
    }

    cost.unevenness += i128(prestige) * (2 * totals.prestige + prestige)
  }

  cost
}

// The night has to be uncast, and the choice must have no obstacle.
pub fn Board.award(edit self, night: Int, choice: Int) {
  require @picks[night] is none

  @score.add(@cost(night, choice))
  @picks[night] = choice
  @tally(night, choice, 1)
  day = @plan.nights[night].day
  for lead in @plan.nights[night].choices[choice].leads {
    edit diary = @diaries[lead.dancer]
    at = diary.partition_point(booking => booking.day < day)
    diary.insert(at, Booking { night, day, rest_days: lead.rest_days })
  }
}

pub fn Board.clear(edit self, night: Int) {
  choice = @picks[night] else return
  day = @plan.nights[night].day
  for lead in @plan.nights[night].choices[choice].leads {
    edit diary = @diaries[lead.dancer]
    _ = diary.remove(diary.partition_point(booking => booking.day < day))
  }

  @tally(night, choice, -1)
  @picks[night] = none
  @score.subtract(@cost(night, choice))
}

fn Board.tally(edit self, night: Int, choice: Int, change: Int) {
  Night { prestige, occasions, choices, .. } = @plan.nights[night]
  for id in choices[choice].promises { @awarded[id] += change }
  for lead in choices[choice].leads {
    edit totals = @totals[lead.dancer]
    totals.prestige += change * prestige
    for rank in occasions { totals.turns[rank] += change }
  }
}
