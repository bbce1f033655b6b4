// A casting in progress. It keeps running totals, so that a change is quick to try and to undo.
import ./counting {
  awarded, effect_of_award, gain, losses_from, losses_in, losses_with_nothing_cast,
}
import ./diary { Booking, Diary }
import ./plan { Night, Plan, Queue, Totals, announced_picks }
import ./score { Picks, Rotation, Score, Solution, rank_count, turn_weight }

pub type Board {
  pub readonly plan: read Plan,
  pub readonly picks: Picks,
  pub readonly score: Score,
  diaries: List<Diary>,  // For each dancer.
  tally: Tally,
}
  claim @plan.allows(@picks)
  claim @diaries.size == @plan.dancer_count
  claim every dancer, diary in @diaries { is_diary_of(@plan, @picks, dancer, diary) }
  claim losses_in(@score) == losses_from(@plan, @picks)
  claim @tally.is_of(@plan, @picks)

// Whether a diary has a booking for each of the dancer's nights, and no other.
spec fn is_diary_of(plan: Plan, picks: Picks, dancer: Int, diary: Diary) -> Bool {
  every booking: Booking {
    diary.bookings.has(booking)
      == (picks.get(booking.night) is some(some(choice))
        and plan.offers(booking.night, choice)
        and booking.day == plan.nights[booking.night].day
        and any role in 0..2 {
          lead = plan.nights[booking.night].choices[choice].leads[role]
          lead.dancer == dancer and lead.rest_days == booking.rest_days
        })
  }
}

spec fn is_booked(plan: Plan, diaries: [Diary], night: Int, choice: Int) -> Bool {
  plan.offers(night, choice) and every role in 0..2 {
    lead = plan.nights[night].choices[choice].leads[role]
    booking = Booking { night, day: plan.nights[night].day, rest_days: lead.rest_days }
    diaries.get(lead.dancer) is some(diary) and diary.bookings.has(booking)
  }
}

// Every night starts uncast.
pub fn Board.new(plan: Plan) -> Board {
  claim result.plan == plan and every pick in result.picks { pick is none }

  picks = List<Int?>.filled(plan.nights.size, none)
  proof losses_with_nothing_cast(plan, picks)
  Board {
    plan,
    picks,
    score: Score {
      missing: plan.wanted.sum(),
      uncast: plan.nights.size,
      uncast_prestige: plan.nights.sum(night => night.prestige),
      changed: plan.nights.sum(night => night.announced_roles),
      rotations: [Rotation { left_out: plan.dancer_count }; rank_count],
    },
    diaries: List.filled(plan.dancer_count, Diary()),
    tally: Tally { awarded: List.filled(plan.wanted.size, 0), totals: plan.danced },
  }
}

pub fn Board.of(plan: Plan, picks: Picks) -> Board {
  proved require plan.allows(picks)
  claim result.plan == plan and result.picks == picks

  var board = Board(plan)
  for night, pick in picks {
    invariant every at, one in board.picks {
      one == if at < night { picks[at] } else { none }
    }

    if pick is some(choice) { board.award(night, choice) }
  }

  board
}

// Gives each night to its announced pair, unless an earlier night is in the way.
pub fn Board.as_announced(plan: Plan) -> Board {
  claim result.plan == plan
  claim if plan.allows(announced_picks(plan)) { result.picks == announced_picks(plan) }

  var board = Board(plan)
  spec picks = announced_picks(plan)
  for night in 0..plan.nights.size {
    invariant every later in night..picks.size { board.picks[later] is none }
    invariant not plan.allows(picks) or every done in 0..night { board.picks[done] == picks[done] }

    choice = plan.nights[night].announced_choice() else continue
    if board.obstacle(night, choice) is none { board.award(night, choice) }
  }

  board
}

pub fn Board.appearances(self, dancer: Int) -> Int {
  proved require 0 <= dancer < @plan.dancer_count

  @diaries[dancer].bookings.size
}

pub fn Board.night_of(self, dancer: Int, nth: Int) -> Int {
  proved require 0 <= dancer < @plan.dancer_count, 0 <= nth < @appearances(dancer)
  claim 0 <= result < @picks.size and @picks[result] is not none

  @diaries[dancer].bookings[nth].night
}

// The uncast nights that some pair could dance, if no other night were in the way.
pub fn Board.vacancies(self) -> List<Int> {
  claim @plan.has_nights(result)

  List
    .filled_by(@picks.size, night => night)
    .filter(night => @picks[night] is none and not @plan.nights[night].choices.is_empty())
}

pub fn Board.solution(self) -> Solution {
  claim result.picks == @picks and result.score == @score and @plan.is_solved_by(result)

  Solution { picks: @picks, score: @score }
}

// Returns a night that would have to be cleared before this choice could be made.
pub fn Board.obstacle(self, night: Int, choice: Int) -> Int? {
  proved require @plan.offers(night, choice)
  claim if result is some(other) {
    0 <= other < @picks.size
      and @picks[other] is some(pick)
      and @plan.clash(night, choice, other, pick)
  } else {
    @plan.has_room(@picks, night, choice)
  }

  day = @plan.nights[night].day
  [first, second] = @plan.nights[night].choices[choice].leads
  prove every other, pick in @picks {
    pick is not some(made) or is_booked(@plan, @diaries, other, made)
  }

  @diaries[first.dancer].obstacle(Booking { night, day, rest_days: first.rest_days })
    else @diaries[second.dancer].obstacle(Booking { night, day, rest_days: second.rest_days })
}

// What this choice for an uncast night would add to the score. No part of it ever falls as other
// nights are cast, which the exhaustive search relies on.
pub fn Board.cost(self, night: Int, choice: Int) -> Score {
  proved require @plan.offers(night, choice)
  claim result.missing == -gain(@plan, @picks, night, choice)
  claim result.uncast == -1 and result.uncast_prestige == -@plan.nights[night].prestige
  claim result.changed == -@plan.nights[night].choices[choice].kept_roles

  @tally.cost(@plan, night, choice)
}

pub fn Board.award(edit self, night: Int, choice: Int) {
  proved require @plan.offers(night, choice), @picks[night] is none
  proved require @plan.has_room(@picks, night, choice)
  claim @plan == old @plan and @picks == (old @picks).with_item_at(night, choice)

  cost = @cost(night, choice)
  proof effect_of_award(@plan, @picks, night, choice)
  @score.add(cost)
  @picks[night] = choice
  @tally.add(@plan.nights[night], choice, 1)
  day = @plan.nights[night].day
  [first, second] = @plan.nights[night].choices[choice].leads
  @diaries[first.dancer].book(Booking { night, day, rest_days: first.rest_days })
  @diaries[second.dancer].book(Booking { night, day, rest_days: second.rest_days })
}

pub fn Board.clear(edit self, night: Int) {
  proved require 0 <= night < @picks.size
  claim @plan == old @plan and @picks == (old @picks).with_item_at(night, none)

  choice = @picks[night] else return
  day = @plan.nights[night].day
  [first, second] = @plan.nights[night].choices[choice].leads
  @diaries[first.dancer].cancel(Booking { night, day, rest_days: first.rest_days })
  @diaries[second.dancer].cancel(Booking { night, day, rest_days: second.rest_days })
  @tally.add(@plan.nights[night], choice, -1)
  @picks[night] = none
  proof effect_of_award(@plan, @picks, night, choice)
  prove @picks.with_item_at(night, choice) == old @picks
  @score.subtract(@tally.cost(@plan, night, choice))
}

// The running totals that a cost depends on.
pub type Tally {
  awarded: List<Int>,    // For each promise.
  totals: List<Totals>,  // For each dancer.
}

spec fn Tally.fits(self, plan: Plan) -> Bool {
  @awarded.size == plan.wanted.size and @totals.size == plan.dancer_count
}

spec fn Tally.is_of(self, plan: Plan, picks: Picks) -> Bool {
  @fits(plan) and every id, count in @awarded { count == awarded(plan, picks, id) }
}

pub fn Tally.cost(self, plan: Plan, night: Int, choice: Int) -> Score {
  proved require plan.offers(night, choice), @fits(plan)
  claim every picks: Picks {
    not @is_of(plan, picks) or result.missing == -gain(plan, picks, night, choice)
  }

  claim result.uncast == -1 and result.uncast_prestige == -plan.nights[night].prestige
  claim result.changed == -plan.nights[night].choices[choice].kept_roles

  Night { prestige, queues, choices, .. } = plan.nights[night]
  kept = choices[choice].promises.count(id => @awarded[id] < plan.wanted[id])
  changed = -choices[choice].kept_roles
  var cost = Score { missing: -kept, uncast: -1, uncast_prestige: -prestige, changed }
  for lead in choices[choice].leads {
    totals = @totals[lead.dancer]
    for Queue { rank, places } in queues {
      if totals.turns[rank] == 0 { cost.rotations[rank].left_out -= 1 }
      cost.rotations[rank].repeats += totals.turns[rank]
      cost.rotations[rank].queue_jumps += turn_weight(prestige) * places[lead.dancer]
    }

    cost.unevenness += i128(prestige) * (2 * totals.prestige + prestige)
  }

  cost
}

pub fn Tally.add(edit self, night: Night, choice: Int, change: Int) {
  proved require 0 <= choice < night.choices.size, night.is_valid(@totals.size, @awarded.size)
  claim @awarded.size == old @awarded.size and @totals.size == old @totals.size
  claim every id, count in @awarded {
    count == (old @awarded)[id] + if night.choices[choice].promises.has(id) { change } else { 0 }
  }

  for id in night.choices[choice].promises { @awarded[id] += change }
  for lead in night.choices[choice].leads {
    edit totals = @totals[lead.dancer]
    totals.prestige += change * night.prestige
    for queue in night.queues { totals.turns[queue.rank] += change }
  }
}
