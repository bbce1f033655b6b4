// How poor a casting is, or how much a change adds to that. Lower is better, and an earlier field
// outweighs all that come after it. What's over is the same in every casting, so it isn't scored.
pub data Score {
  missing: Int = 0,  // Promised appearances that weren't awarded.
  uncast: Int = 0,  // Performances with no leads.
  uncast_prestige: Int = 0,  // The total prestige of those performances.
  changed: Int = 0,  // Announced roles that someone else, or nobody, dances.
  rotations: [Rotation; rank_count] = [Rotation {}; rank_count],  // By Rank.
  // The sum of the squares of the dancers' prestige, which is least when they all have the same.
  unevenness: i128 = 0,
}

// An occasion's place by prestige, where 0 is the most prestigious.
pub type Rank = Int where 0 <= it < rank_count

pub const rank_count = 3  // One for each Occasion.

// How poorly one occasion is rotated.
pub data Rotation {
  left_out: Int = 0,  // Dancers who get no turn this season.
  repeats: Int = 0,  // A dancer's second turn of the season adds 1, the third adds 2, and so on.
  queue_jumps: i128 = 0,  // Each turn adds its weight for every dancer who has waited longer.
}

// A turn's prestige in half points. It's never 0, or the queue would count for nothing.
pub fn turn_weight(prestige: Int) -> i128 { max(2 * i128(prestige), 1) }

pub Score is Ordered
pub Rotation is Ordered

// The parts that come before fairness.
pub fn Score.losses(self) -> (Int, Int, Int, Int) {
  (@missing, @uncast, @uncast_prestige, @changed)
}

pub fn Score.add(edit self, other: Score) {
  @missing += other.missing
  @uncast += other.uncast
  @uncast_prestige += other.uncast_prestige
  @changed += other.changed
  for rank, rotation in other.rotations {
    @rotations[rank].left_out += rotation.left_out
    @rotations[rank].repeats += rotation.repeats
    @rotations[rank].queue_jumps += rotation.queue_jumps
  }

  @unevenness += other.unevenness
}

pub fn Score.subtract(edit self, other: Score) {
  @missing -= other.missing
  @uncast -= other.uncast
  @uncast_prestige -= other.uncast_prestige
  @changed -= other.changed
  for rank, rotation in other.rotations {
    @rotations[rank].left_out -= rotation.left_out
    @rotations[rank].repeats -= rotation.repeats
    @rotations[rank].queue_jumps -= rotation.queue_jumps
  }

  @unevenness -= other.unevenness
}

// For each night of a Plan, a position in its choices, or none if it's uncast.
pub type Picks = List<Int?>

pub data Solution { picks: Picks, score: Score }

// The local search heeds more of the score in each stage. While the later parts are ignored, it can
// move freely among castings that are equally good on the earlier ones.
pub type Stage = guarantees | announcements | rotation(rank: Rank) | evenness

pub fn Stage.view(self, score: Score) -> Score {
  Score { missing, uncast, uncast_prestige, changed, .. } = score
  var heeded = Score { missing, uncast, uncast_prestige, changed }
  match self {
    :guarantees => return Score { missing, uncast }
    :announcements => {}
    :rotation(last) => for rank in 0..=last { heeded.rotations[rank] = score.rotations[rank] }
    :evenness => return score
  }

  heeded
}
