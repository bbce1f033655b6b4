// How poor a casting is, or how much a change adds to that. Lower is better, and an earlier field
// outweighs all that come after it.
pub data Score {
  missing: Int = 0,  // Promised appearances that weren't awarded.
  uncast: Int = 0,   // Performances with no leads.
}

pub Score is Ordered

pub fn Score.plus(self, other: Score) -> Score {
  Score { missing: @missing + other.missing, uncast: @uncast + other.uncast }
}

pub fn Score.minus(self, other: Score) -> Score {
  Score { missing: @missing - other.missing, uncast: @uncast - other.uncast }
}

// For each night of a Plan, a position in its choices, or none if it's uncast.
pub type Picks = List<Int?>

pub data Solution { picks: Picks, score: Score }
