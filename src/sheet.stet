import json { Json }
import ./season { Pair, Performance }

// Who dances one performance.
pub data CastSheet {
  performance: Performance,
  leads: Pair?,  // This is none if nobody was cast.
}

pub CastSheet is Json { writes_null = true }

pub fn CastSheet.is_danced_by(self, name: Str) -> Bool {
  @leads is some(leads) and (leads[0] == name or leads[1] == name)
}
