import json { Json }
import ./season { Pair, Performance }

// Who dances one performance.
pub data CastSheet {
  performance: Performance,
  leads: Pair?,  // This is none if nobody was cast.
}

pub CastSheet is Json { writes_null = true }
