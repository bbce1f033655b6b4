// A season as the search sees it: the nights to come in order of date, each with the pairs that
// could dance it. Dancers and promises are known by their positions in the season.
import time { DayNumber }
import ../mistakes { is_consistent }
import ../over { sheets_so_far }
import ../promises { settle }
import ../season { Occasion, Season }
import ../shares { Share, shares_of }
import ./company { Company }
import ./counting { losses_from, losses_in }
import ./meaning { chances_for, is_night_of, is_plan_of, night_is_valid, to_come }
import ./score { Picks, Rank, Solution, rank_count }

pub type Plan {
  pub readonly nights: List<Night>,
  pub readonly dancer_count: Size,
  // For each promise, how many of the appearances still owed there are nights for. No casting gives
  // the others.
  pub readonly wanted: List<Int>,
  pub readonly danced: List<Totals>,  // What each dancer had from the performances that are over.
}
  claim every night in @nights { night.is_valid(@dancer_count, @wanted.size) }
  claim every count in @wanted { count >= 0 }
  claim @danced.size == @dancer_count

pub data Night {
  performance: Int,  // Its position in the season.
  day: DayNumber,
  prestige: Int,
  queues: List<Queue>,   // One for each of its occasions.
  announced_roles: Int,  // Both of them, or none.
  choices: List<Choice>,
}

// The company's queue for one occasion of a night.
pub data Queue {
  rank: Rank,
  places: List<Int>,  // For each dancer, how many have waited longer for a turn this good.
}

// A rehearsed pair that neither a rest period nor what they have already danced keeps from a night.
pub data Choice {
  pairing: Int,
  leads: [Lead; 2],
  promises: List<Int>,  // Those that it would count toward.
  kept_roles: Int,      // The announced roles that it gives to those who were announced for them.
}

pub data Lead { dancer: Int, rest_days: Int }

// One dancer's prestige, and turns at each occasion by rank.
pub data Totals { prestige: Int, turns: [Int; rank_count] }

pub spec fn Night.is_valid(self, dancer_count: Int, promise_count: Int) -> Bool {
  @prestige >= 0
    and @has_valid_queues(dancer_count)
    and 0 <= @announced_roles <= 2
    and every choice in @choices {
      choice.is_valid(dancer_count, promise_count) and 0 <= choice.kept_roles <= @announced_roles
    }
}

pub spec fn Night.has_valid_queues(self, dancer_count: Int) -> Bool {
  every queue in @queues { queue.places.size == dancer_count }
}

pub spec fn Choice.is_valid(self, dancer_count: Int, promise_count: Int) -> Bool {
  @leads[0].dancer != @leads[1].dancer
    and every role in 0..2 {
      0 <= @leads[role].dancer < dancer_count and @leads[role].rest_days >= 0
    }
    and @promises.all_distinct(id => id)
    and every id in @promises { 0 <= id < promise_count }
}

pub spec fn Plan.has_nights(self, nights: [Int]) -> Bool {
  every night in nights { 0 <= night < @nights.size }
}

pub spec fn Plan.offers(self, night: Int, choice: Int) -> Bool {
  0 <= night < @nights.size and 0 <= choice < @nights[night].choices.size
}

// Whether two choices have a dancer in common, who would get too little rest between their nights.
pub spec fn Plan.clash(self, night: Int, choice: Int, other: Int, other_choice: Int) -> Bool {
  @offers(night, choice) and @offers(other, other_choice) and any role in 0..2 {
    any other_role in 0..2 {
      lead = @nights[night].choices[choice].leads[role]
      other_lead = @nights[other].choices[other_choice].leads[other_role]
      days = @nights[other].day - @nights[night].day
      lead.dancer == other_lead.dancer and -other_lead.rest_days <= days <= lead.rest_days
    }
  }
}

// Whether a choice clashes with none of the picks.
pub spec fn Plan.has_room(self, picks: Picks, night: Int, choice: Int) -> Bool {
  every other, pick in picks {
    pick is not some(made) or not @clash(night, choice, other, made)
  }
}

// Whether each night is uncast or has one of its choices, and no two of those clash.
pub spec fn Plan.allows(self, picks: Picks) -> Bool {
  picks.size == @nights.size and every night, pick in picks {
    if pick is some(choice) {
      @offers(night, choice) and every other, other_pick in picks {
        other == night or other_pick is not some(made) or not @clash(night, choice, other, made)
      }
    } else {
      true
    }
  }
}

pub spec fn Plan.is_solved_by(self, solution: Solution) -> Bool {
  @allows(solution.picks) and losses_in(solution.score) == losses_from(self, solution.picks)
}

// Whatever a later casting gains in fairness, it mustn't be worse by the first four aims.
pub spec fn Plan.may_replace(self, earlier: Solution, later: Solution) -> Bool {
  @is_solved_by(later) and losses_in(later.score).are_no_worse_than(losses_in(earlier.score))
}

pub fn Plan.new(season: Season) -> Plan {
  proved require is_consistent(season)
  claim is_plan_of(season, result)

  company = Company(season)
  ranked = Occasion.all.sorted_by(occasion => -Int(season.prestige.of_occasion(occasion)))
  var nights = List<Night>()
  for index, performance in season.performances {
    invariant nights.map(night => night.performance) == to_come(season, index)
    invariant every night in nights {
      is_night_of(season, night) and night.has_valid_queues(season.dancers.size)
    }

    if season.is_over(performance) { continue }
    prestige = season.prestige.of_performance(performance)
    queues = performance.occasions.filter_map(occasion => {
      Queue { rank: try ranked.find(occasion), places: company.places_for(occasion, prestige) }
    })

    nights.push(Night {
      performance: index,
      day: performance.date.day_number(),
      prestige,
      queues,
      announced_roles: if performance.announced is none { 0 } else { 2 },
      choices: company.choices_for(performance),
    })
  }

  prove every night in nights { night.is_valid(season.dancers.size, season.promises.size) } by {
    night_is_valid(season, night)
  }

  spec unsorted = nights
  nights.sort_by(night => night.day)
  proof permutation_map(nights, unsorted, night => night.performance)

  so_far = sheets_so_far(season)
  owed = settle(season.promises, so_far)
  wanted = List.filled_by(owed.size, id => min(owed[id].missing, count_chances(nights, id)))
  danced = shares_of(season, so_far).map(share => totals_of(share, ranked))
  Plan { nights, dancer_count: season.dancers.size, wanted, danced }
}

// The announced pair for each night, where it's one of the choices. These picks may clash.
pub spec fn announced_picks(plan: Plan) -> Picks {
  plan.nights.map(night => night.announced_choice())
}

pub fn Night.announced_choice(self) -> Int? {
  @choices.find_where(choice => choice.kept_roles == 2)
}

fn totals_of(share: Share, ranked: [Occasion]) -> Totals {
  proved require ranked.size == rank_count

  turns = ranked.map(occasion => match occasion {
    :premiere => share.premieres
    :broadcast => share.broadcasts
    :matinee => share.matinees
  })

  Totals { prestige: share.prestige, turns: [turns[0], turns[1], turns[2]] }
}

fn count_chances(nights: [Night], id: Int) -> Int {
  claim result == chances_for(nights, id)

  nights.count(night => night.choices.any(choice => choice.promises.has(id)))
}
