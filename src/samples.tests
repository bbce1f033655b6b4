// Short ways for tests to build seasons and castings.
import time { Date }
import ./over { sheets_so_far }
import ./search/plan { Plan }
import ./search/score { Picks }
import ./season {
  Ballet, Count, Covers, Dancer, Name, Occasion, Pair, Pairing, PastPerformance, Performance,
  Period, Role, Season,
}
import ./sheet { CastSheet }

// Day 1 is 1 March 2027.
pub fn day(number: Int) -> Date {
  Date { year: 2027, month: 3, day: 1 }.plus_days(number - 1) else panic("tests use nearby days")
}

pub fn rest_from(first: Int, last: Int) -> List<Period> {
  [Period { from: day(first), to: day(last) }]
}

pub fn giselle(number: Int, take occasions: List<Occasion> = []) -> Performance {
  Performance { date: day(number), ballet: "Giselle", occasions }
}

pub fn manon(number: Int) -> Performance { Performance { date: day(number), ballet: "Manon" } }

pub fn announced(
  take performance: Performance,
  take first: Name,
  take second: Name,
) -> Performance {
  Performance { ..performance, announced: [first, second] }
}

// Giselle, announced for Ana and Ben.
pub fn for_ana(number: Int, take occasions: List<Occasion> = []) -> Performance {
  announced(giselle(number, occasions), "Ana", "Ben")
}

pub fn covered(take performance: Performance, take covers: Covers) -> Performance {
  Performance { ..performance, announced_understudies: covers }
}

pub fn past_premiere(number: Int, first: Str, second: Str) -> PastPerformance {
  PastPerformance { date: day(number), dancers: [first, second], occasions: [:premiere] }
}

pub fn pairing(take first: Name, take second: Name) -> Pairing {
  Pairing { ballet: "Giselle", dancers: [first, second] }
}

// Ana has rehearsed Giselle with Ben, and Cora with Dev. Nobody has rehearsed Manon.
pub fn two_pairs(take performances: List<Performance>) -> Season {
  Season {
    name: "Spring",
    dancers: [
      Dancer { name: "Ana" },
      Dancer { name: "Ben" },
      Dancer { name: "Cora" },
      Dancer { name: "Dev" },
    ],
    ballets: [
      Ballet { name: "Giselle", roles: [Role { name: "Giselle" }, Role { name: "Albrecht" }] },
      Ballet { name: "Manon", roles: [Role { name: "Manon" }, Role { name: "Des Grieux" }] },
    ],
    pairings: [pairing("Ana", "Ben"), pairing("Cora", "Dev")],
    performances,
  }
}

// The same company, but only Ana and Ben have rehearsed. The rest days follow the role of Giselle.
pub fn one_pair(take performances: List<Performance>, rest_days: Count = 0) -> Season {
  var season = two_pairs(performances)
  season.pairings = [pairing("Ana", "Ben")]
  season.ballets[0].roles[0].rest_days = rest_days
  season
}

// Besides the two pairs, Emi has rehearsed with Finn, and Gia with nobody.
pub fn three_pairs(take performances: List<Performance>) -> Season {
  var season = two_pairs(performances)
  season.dancers += [Dancer { name: "Emi" }, Dancer { name: "Finn" }, Dancer { name: "Gia" }]
  season.pairings.push(pairing("Emi", "Finn"))
  season
}

pub fn danced_by(take performance: Performance, take first: Name, take second: Name) -> CastSheet {
  CastSheet { performance, leads: [first, second] }
}

// The leads of each performance, in the season's order.
pub fn leads_of(season: Season, plan: Plan, picks: Picks) -> List<Pair?> {
  var leads: List<Pair?> = sheets_so_far(season).map(sheet => sheet.leads)
  for at, night in plan.nights {
    choice = picks[at] else continue
    leads[night.performance] = season.pairings[night.choices[choice].pairing].dancers
  }

  leads
}
