// What the artistic office enters. A program can build a Season itself, or read one from JSON.
pub module

import json { Json }
import time { Date }
import ./rules

pub type Name = Text where not it.is_blank(), "can't be blank"
pub type Count = Int where it >= 0

// Two dancers, in the order of their ballet's roles.
pub type Pair = [Name; 2]

// Who stands by for each of a ballet's roles, if anyone. One dancer may cover both.
pub type Covers = [Name?; 2]

pub data Season {
  name: Name,
  prestige: Prestige = Prestige {},
  dancers: List<Dancer>,
  ballets: List<Ballet>,
  pairings: List<Pairing>,
  performances: List<Performance>,
  promises: List<Promise> = [],
  past: List<PastPerformance> = [],
  former_dancers: List<Name> = [],  // People who are named in `past`, and have left the company.
  today: Date? = none,              // The performances before this date are over.
}

pub Season is Json

pub data Dancer {
  name: Name,
  rest_days: Count = 0,  // Whole days off after any appearance.
  rest_periods: List<Period> = [],
}

// Both ends are included.
pub data Period { from: Date, to: Date } where from <= to, "ends before it begins"

pub data Ballet { name: Name, roles: [Role; 2] }

pub data Role {
  name: Name,
  rest_days: Count = 0,  // Whole days off after dancing this role.
}

// Two dancers who have rehearsed a ballet together.
pub data Pairing { ballet: Name, dancers: Pair }

pub type Occasion = premiere | broadcast | matinee

// The points that each occasion is worth. A performance with no occasion is ordinary.
pub data Prestige { premiere: u32 = 10, broadcast: u32 = 6, matinee: u32 = 1, ordinary: u32 = 2 }

pub data Performance {
  date: Date,
  ballet: Name,
  occasions: List<Occasion> = [],
  prestige: u32? = none,    // Replaces the points of its occasions.
  announced: Pair? = none,  // The cast that's been announced, or who danced if it's over.
  announced_understudies: Covers? = none,
}

// A contractual guarantee. If it names a ballet or an occasion, only those performances count.
pub data Promise {
  dancer: Name,
  appearances: Count,
  ballet: Name? = none,
  occasion: Occasion? = none,
}

// A performance of an earlier season. Its ballet only matters for the rest that its roles require.
pub data PastPerformance {
  date: Date,
  dancers: Pair,
  ballet: Name? = none,
  occasions: List<Occasion> = [],
  prestige: u32? = none,  // Replaces the points that its occasions have this season.
}

// An unknown field is refused, since a misspelled "rest_days" would otherwise drop someone's rest.
pub fn Season.from_json(source: [u8]) -> Season fails json.Error {
  json.decode_strict<Season>(source)
}

pub fn Season.to_json(self) -> Text { json.pretty(json.encode(self)) }

pub fn Season.is_over(self, performance: Performance) -> Bool {
  claim result == rules.is_over(self, performance)

  @today is some(today) and performance.date < today
}

pub fn Season.has_announced_leads(self) -> Bool {
  @performances.any(performance => performance.announced is not none)
}

pub fn Season.ballet_of(self, performance: Performance) -> read Ballet {
  @ballets.first_where(ballet => ballet.name == performance.ballet)
    else panic("the performance is from another season")
}

pub fn Prestige.of_occasion(self, occasion: Occasion) -> u32 {
  match occasion {
    :premiere => @premiere
    :broadcast => @broadcast
    :matinee => @matinee
  }
}

// A performance's own prestige if it has one, or else the points for what kind of night it is.
pub spec fn Prestige.worth(self, performance: Performance) -> Int {
  claim result >= 0

  if performance.prestige is some(points) { return points }
  if performance.occasions.size == 0 { return @ordinary }
  performance.occasions.sum(occasion => match occasion {
    :premiere => Int(@premiere)
    :broadcast => Int(@broadcast)
    :matinee => Int(@matinee)
  })
}

pub fn Prestige.of_performance(self, performance: Performance) -> Int {
  claim result == @worth(performance)

  if performance.prestige is some(points) { points } else { @of_occasions(performance.occasions) }
}

pub fn Prestige.of_past(self, past: PastPerformance) -> Int {
  if past.prestige is some(points) { points } else { @of_occasions(past.occasions) }
}

fn Prestige.of_occasions(self, occasions: [Occasion]) -> Int {
  if occasions.is_empty() { return @ordinary }
  occasions.sum(occasion => Int(@of_occasion(occasion)))
}
