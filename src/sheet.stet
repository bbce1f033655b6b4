pub module

import json { Json }
import ./season { Name, Pair, Performance }

// Who dances one performance.
pub data CastSheet {
  performance: Performance,
  leads: Pair?,                                   // This is none if nobody was cast.
  understudies: [Understudy?; 2] = [none, none],  // In the order of the roles.
}

// Who goes on if a lead can't. The partner is the other lead, or else replaces the other lead.
pub data Understudy { dancer: Name, partner: Name }

pub CastSheet is Json { writes_null = true }

pub fn CastSheet.is_danced_by(self, name: Str) -> Bool {
  @leads is some(leads) and (leads[0] == name or leads[1] == name)
}

// Whether this sheet names the dancer as an understudy. It's always false once the performance is
// over, though that still counts in the shares, so use `Share.understudies` to count nights.
pub fn CastSheet.is_understudied_by(self, name: Str) -> Bool {
  @understudies.any(understudy => understudy is some(named) and named.dancer == name)
}
