// Random seasons, to compare the library with the model on. A seed always draws the same one.
import random { Rng }
import ./samples { day, rest_from }
import ./season {
  Ballet, Dancer, Name, Occasion, Pair, Pairing, PastPerformance, Performance, Promise, Role,
  Season,
}

const dancer_names: List<Name> = ["Ana", "Ben", "Cora", "Dev", "Eve"]
const ballet_names: List<Name> = ["Giselle", "Manon"]

// The dates are unsorted and often the same, and anyone may have rehearsed either role.
pub fn small_season(seed: u64) -> Season {
  var rng = random.new(seed)
  var season = Season { name: "Small", dancers: [], ballets: [], pairings: [], performances: [] }
  season.prestige.broadcast = u32(rng.below(15))
  season.prestige.matinee = u32(rng.below(15))
  for name in dancer_names {
    from = rng.between(1, 20)
    rest_periods = rest_from(from, from + rng.below(3))
    season.dancers.push(Dancer { name, rest_days: rng.below(2), rest_periods })
  }

  for name in ballet_names {
    roles = [
      Role { name: "A", rest_days: rng.below(4) },
      Role { name: "B", rest_days: rng.below(2) },
    ]
    season.ballets.push(Ballet { name, roles })
    for _ in 0..rng.between(1, 4) {
      season.pairings.push_unique(Pairing { ballet: name, dancers: any_pair(edit rng) })
    }
  }

  for _ in 0..rng.between(2, 5) { season.performances.push(any_performance(edit rng, 9)) }

  for dancer in dancer_names {
    promise = Promise { dancer, appearances: rng.below(4) }
    if rng.chance(0.3) { season.promises.push(promise) }
    if rng.chance(0.1) { season.promises.push(Promise { ..promise, ballet: "Manon" }) }
    if rng.chance(0.1) {
      season.promises.push(Promise { ..promise, occasion: :premiere })
    }
  }

  for _ in 0..rng.below(5) {
    season.past.push(PastPerformance {
      date: day(-rng.below(6)),
      dancers: any_pair(edit rng),
      ballet: ballet_names.get(rng.below(3)),
      occasions: any_occasions(edit rng),
      prestige: if rng.chance(0.3) { u32(rng.below(20)) } else { none },
    })
  }

  season
}

// About the longest that the model can still try every casting of.
pub fn medium_season(seed: u64) -> Season {
  var season = small_season(seed), rng = random.new(~seed)
  count = rng.between(6, 12)
  while season.performances.size < count { season.performances.push(any_performance(edit rng, 9)) }
  for edit promise in season.promises { promise.appearances = rng.below(6) }
  season
}

// A week for each of several ballets, which opens with some occasion. Rest is no obstacle, so the
// rotation decides, and each ballet has its own few pairs to choose from.
pub fn repertory_season(seed: u64) -> Season {
  var rng = random.new(seed)
  var season = Season { name: "Mixed", dancers: [], ballets: [], pairings: [], performances: [] }
  names = dancer_names + ["Finn", "Gia", "Hal"]
  season.dancers = names.map(name => Dancer { name })
  occasion = Occasion.all[rng.below(3)]
  season.prestige.matinee = u32(rng.below(3))
  for week in 0..rng.between(1, 6) {
    ballet: Name = "Ballet {week}"
    season.ballets.push(Ballet { name: ballet, roles: [Role { name: "A" }, Role { name: "B" }] })
    season.performances.push(Performance {
      date: day(1 + 7 * week),
      ballet,
      occasions: [occasion],
      prestige: if rng.chance(0.3) { u32(rng.below(4)) } else { none },
    })

    for _ in 0..rng.between(1, 3) {
      season.pairings.push_unique(Pairing { ballet, dancers: any_pair(edit rng, names) })
    }
  }

  for year in 1..=rng.below(4) {
    season.past.push(PastPerformance {
      date: day(-365 * year),
      dancers: any_pair(edit rng, names),
      occasions: [occasion],
      prestige: if rng.chance(0.3) { u32(rng.below(12)) } else { none },
    })
  }

  season
}

// Too long to search in full, and too crowded to cast in full. Some promises are easy to keep, and
// some are out of reach.
pub fn crowded_season(seed: u64) -> Season {
  var season = small_season(seed), rng = random.new(~seed)
  count = rng.between(20, 80)
  last_day = rng.between(count / 2, 2 * count)
  for _ in 0..count {
    season.performances.push(any_performance(edit rng, last_day))
  }

  for edit promise in season.promises { promise.appearances = rng.below(count / 3) }
  season
}

// The same season with most casts announced, and usually partway through. They heed no rest, and
// some haven't rehearsed.
pub fn mid_season(take season: Season, seed: u64) -> Season {
  var rng = random.new(seed ^ 0x5eed)
  date = season.performances[rng.below(season.performances.size)].date
  if rng.chance(0.8) { season.today = date.plus_days(rng.between(-2, 1)) }
  names = season.dancers.map(dancer => dancer.name)
  for edit performance in season.performances {
    rehearsed = season.pairings.filter(pairing => pairing.ballet == performance.ballet)
    performance.announced = match rng.below(5) {
      0 => none
      1 => any_pair(edit rng, names)
      else => rehearsed[rng.below(rehearsed.size)].dancers
    }
  }

  season
}

// The same season with most understudies announced. Some of them lead, rest or haven't rehearsed.
pub fn with_announced_understudies(take season: Season, seed: u64) -> Season {
  var rng = random.new(seed ^ 0xc0fe)
  names = season.dancers.map(dancer => dancer.name)
  for edit performance in season.performances {
    if rng.chance(0.2) { continue }

    // One of the positions is past the end, which gives a null.
    performance.announced_understudies = [
      names.get(rng.below(names.size + 1)),
      names.get(rng.below(names.size + 1)),
    ]
  }

  season
}

pub fn mid_season_with_understudies(take season: Season, seed: u64) -> Season {
  with_announced_understudies(mid_season(season, seed), seed)
}

// Many pairs have rehearsed and the dates are far apart, so there are understudies to choose from.
pub fn well_rehearsed_season(seed: u64) -> Season {
  var season = medium_season(seed), rng = random.new(seed ^ 0xba11)
  for _ in 0..12 {
    season.pairings.push_unique(Pairing {
      ballet: ballet_names[rng.below(2)],
      dancers: any_pair(edit rng),
    })
  }

  for edit performance in season.performances { performance.date = day(rng.between(1, 40)) }
  season
}

fn any_performance(edit rng: Rng, last_day: Int) -> Performance {
  Performance {
    date: day(rng.between(1, last_day)),
    ballet: ballet_names[rng.below(2)],
    occasions: any_occasions(edit rng),
    prestige: if rng.chance(0.2) { u32(rng.below(20)) } else { none },
  }
}

fn any_pair(edit rng: Rng, company: [Name] = dancer_names) -> Pair {
  names = rng.sample(company, 2)
  [names[0], names[1]]
}

fn any_occasions(edit rng: Rng) -> List<Occasion> { rng.sample(Occasion.all, rng.below(3)) }
