// Short ways for tests to build seasons and castings.
import time { Date }
import ./over { sheets_so_far }
import ./search/plan { Plan }
import ./search/score { Picks }
import ./season { Ballet, Covers, Dancer, Name, Occasion, Pair, Pairing, Performance, Role, Season }
import ./sheet { CastSheet }

// Day 1 is 1 March 2027.
pub fn day(number: Int) -> Date {
  Date { year: 2027, month: 3, day: 1 }.plus_days(number - 1) else panic("tests use nearby days")
}

pub fn giselle(number: Int, take occasions: List<Occasion> = []) -> Performance {
  Performance { date: day(number), ballet: "Giselle", occasions }
}

pub fn announced(
  take performance: Performance,
  take first: Name,
  take second: Name,
) -> Performance {
  Performance { ..performance, announced: [first, second] }
}

pub fn covered(take performance: Performance, take covers: Covers) -> Performance {
  Performance { ..performance, announced_understudies: covers }
}

pub fn pairing(take first: Name, take second: Name) -> Pairing {
  Pairing { ballet: "Giselle", dancers: [first, second] }
}

// Ana has rehearsed Giselle with Ben, and Cora with Dev. Nobody has rehearsed Manon.
pub fn two_pairs(take performances: List<Performance>) -> Season {
  Season {
    name: "Spring",
    dancers: [
      Dancer { name: "Ana" },
      Dancer { name: "Ben" },
      Dancer { name: "Cora" },
      Dancer { name: "Dev" },
    ],
    ballets: [
      Ballet { name: "Giselle", roles: [Role { name: "Giselle" }, Role { name: "Albrecht" }] },
      Ballet { name: "Manon", roles: [Role { name: "Manon" }, Role { name: "Des Grieux" }] },
    ],
    pairings: [pairing("Ana", "Ben"), pairing("Cora", "Dev")],
    performances,
  }
}

pub fn danced_by(take performance: Performance, take first: Name, take second: Name) -> CastSheet {
  CastSheet { performance, leads: [first, second] }
}

// The leads of each performance, in the season's order.
pub fn leads_of(season: Season, plan: Plan, picks: Picks) -> List<Pair?> {
  var leads: List<Pair?> = sheets_so_far(season).map(sheet => sheet.leads)
  for at, night in plan.nights {
    choice = picks[at] else continue
    leads[night.performance] = season.pairings[night.choices[choice].pairing].dancers
  }

  leads
}
