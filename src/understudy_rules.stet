// Who may understudy a role and who comes first, with what follows from that. Only claims use this,
// and the code that it judges is in understudies.stet.
import ./rules { RoleIndex, have_rehearsed, is_allowed, is_free, is_over }
import ./season { Name, Pair, Pairing, Season }
import ./sheet { CastSheet, Understudy }
import ./standby { duties_in }

// Whether `dancer` could take over a role at `at`, and dance it with `partner`.
spec fn could_go_on(
  season: Season,
  sheets: [CastSheet],
  at: Int,
  role: RoleIndex,
  dancer: Name,
  partner: Name,
) -> Bool {
  pair: Pair = if role == 0 { [dancer, partner] } else { [partner, dancer] }
  0 <= at < sheets.size
    and not is_over(season, sheets[at].performance)
    and sheets[at].leads is some(leads)
    and dancer != leads[0]
    and dancer != leads[1]
    and partner != leads[role]
    and have_rehearsed(season, sheets[at].performance.ballet, pair)
    and is_free(season, sheets, at, dancer, role)
    and is_free(season, sheets, at, partner, 1 - role)
}

// Whether this understudy could go on, or if there's none, that nobody could.
pub spec fn is_sound(
  season: Season,
  sheets: [CastSheet],
  at: Int,
  role: RoleIndex,
  understudy: Understudy?,
) -> Bool {
  if understudy is some(named) {
    could_go_on(season, sheets, at, role, named.dancer, named.partner)
  } else {
    every pairing in season.pairings {
      not could_go_on(season, sheets, at, role, pairing.dancers[role], pairing.dancers[1 - role])
    }
  }
}

pub spec fn has_sound_understudies(season: Season, sheets: [CastSheet], at: Int) -> Bool {
  0 <= at < sheets.size
    and is_sound(season, sheets, at, 0, sheets[at].understudies[0])
    and is_sound(season, sheets, at, 1, sheets[at].understudies[1])
}

spec fn is_announced(sheet: CastSheet, role: RoleIndex, dancer: Name) -> Bool {
  sheet.performance.announced_understudies is some(covers) and covers[role] == some(dancer)
}

// Whether `pair` is strictly preferred to `other` for covering a role, after the `earlier` sheets.
spec fn is_preferred(
  season: Season,
  sheet: CastSheet,
  earlier: [CastSheet],
  role: RoleIndex,
  pair: Pair,
  other: Pair,
) -> Bool {
  is_wanted = is_announced(sheet, role, pair[role])
  if is_wanted != is_announced(sheet, role, other[role]) { return is_wanted }
  leads = sheet.leads else return false
  keeps_lead = pair[1 - role] == leads[1 - role]
  if keeps_lead != (other[1 - role] == leads[1 - role]) { return keeps_lead }
  duties_in(season, earlier, pair[0]) + duties_in(season, earlier, pair[1])
    < duties_in(season, earlier, other[0]) + duties_in(season, earlier, other[1])
}

// The pairings that could take over a role, in the season's order.
pub spec fn candidates_for(
  season: Season,
  sheets: [CastSheet],
  at: Int,
  role: RoleIndex,
) -> [Pairing] {
  season.pairings.filter(pairing => is_candidate(season, sheets, at, role, pairing))
}

spec fn is_candidate(
  season: Season,
  sheets: [CastSheet],
  at: Int,
  role: RoleIndex,
  pairing: Pairing,
) -> Bool {
  could_go_on(season, sheets, at, role, pairing.dancers[role], pairing.dancers[1 - role])
    and pairing.ballet == sheets[at].performance.ballet
}

// Whether no candidate is preferred to this understudy and partner. A tie goes to the first.
pub spec fn is_first_choice(
  season: Season,
  sheets: [CastSheet],
  at: Int,
  role: RoleIndex,
  earlier: [CastSheet],
  understudy: Understudy?,
) -> Bool {
  sheet = sheets.get(at) else return false
  candidates = candidates_for(season, sheets, at, role)
  named = understudy else return candidates.size == 0
  any index, chosen in candidates {
    chosen.dancers[role] == named.dancer
      and chosen.dancers[1 - role] == named.partner
      and every other in candidates {
        not is_preferred(season, sheet, earlier, role, other.dancers, chosen.dancers)
      }
      and every other in candidates[..index] {
        is_preferred(season, sheet, earlier, role, chosen.dancers, other.dancers)
      }
  }
}

pub spec fn has_first_choices(season: Season, sheets: [CastSheet], at: Int) -> Bool {
  0 <= at < sheets.size
    and is_first_choice(season, sheets, at, 0, sheets[..at], sheets[at].understudies[0])
    and is_first_choice(season, sheets, at, 1, sheets[..at], sheets[at].understudies[1])
}

// If I was announced, and could go on with anyone, then I keep the night.
pub proof fn an_announced_understudy_keeps_the_night(
  season: Season,
  sheets: [CastSheet],
  at: Int,
  role: RoleIndex,
  dancer: Name,
  partner: Name,
) {
  require has_first_choices(season, sheets, at), is_announced(sheets[at], role, dancer)
  require could_go_on(season, sheets, at, role, dancer, partner)
  claim sheets[at].understudies[role] is some(named) and named.dancer == dancer
}

spec fn with_called_on(sheet: CastSheet, role: RoleIndex, named: Understudy) -> CastSheet {
  pair: Pair = if role == 0 { [named.dancer, named.partner] } else { [named.partner, named.dancer] }
  CastSheet { ..sheet, leads: pair }
}

// The harm that an understudy mustn't come to, or cause: going on keeps the rules for everyone.
pub proof fn an_understudy_can_go_on(
  season: Season,
  sheets: [CastSheet],
  at: Int,
  role: RoleIndex,
  named: Understudy,
) {
  require is_allowed(season, sheets), has_sound_understudies(season, sheets, at)
  require sheets[at].understudies[role] == some(named)
  claim not sheets[at].is_danced_by(named.dancer)
  claim is_allowed(season, sheets.with_item_at(at, with_called_on(sheets[at], role, named)))
}

pub spec fn have_same_leads(sheets: [CastSheet], others: [CastSheet]) -> Bool {
  sheets.size == others.size and every at, sheet in sheets { others[at].leads == sheet.leads }
}

// Whether two castings are of the same company, dates and ballets, whoever was announced for them,
// and whatever day it is.
pub spec fn have_same_schedule(
  season: Season,
  sheets: [CastSheet],
  other: Season,
  others: [CastSheet],
) -> Bool {
  other == Season { ..season, performances: other.performances, today: other.today }
    and sheets.size == others.size
    and every at, sheet in sheets {
      others[at].performance.date == sheet.performance.date
        and others[at].performance.ballet == sheet.performance.ballet
    }
}

pub proof fn same_candidates(
  season: Season,
  sheets: [CastSheet],
  other: Season,
  others: [CastSheet],
  at: Int,
  role: RoleIndex,
) {
  require have_same_schedule(season, sheets, other, others), have_same_leads(sheets, others)
  require 0 <= at < sheets.size
  require is_over(season, sheets[at].performance) == is_over(other, others[at].performance)
  claim candidates_for(season, sheets, at, role) == candidates_for(other, others, at, role)

  prove every pairing in season.pairings {
    is_candidate(season, sheets, at, role, pairing)
      == is_candidate(other, others, at, role, pairing)
  } by {
    equally_free(season, sheets, other, others, at, pairing.dancers[role], role)
    equally_free(season, sheets, other, others, at, pairing.dancers[1 - role], 1 - role)
  }

  filter_same(
    season.pairings,
    pairing => is_candidate(season, sheets, at, role, pairing),
    pairing => is_candidate(other, others, at, role, pairing),
  )
}

proof fn equally_free(
  season: Season,
  sheets: [CastSheet],
  other: Season,
  others: [CastSheet],
  at: Int,
  name: Str,
  role: RoleIndex,
) {
  require have_same_schedule(season, sheets, other, others), have_same_leads(sheets, others)
  claim is_free(season, sheets, at, name, role) == is_free(other, others, at, name, role)
}

// Whether an understudy is sound depends on the leads, and not on the other understudies.
pub proof fn stays_sound(
  season: Season,
  a: [CastSheet],
  b: [CastSheet],
  at: Int,
  role: RoleIndex,
  understudy: Understudy?,
) {
  require have_same_schedule(season, a, season, b), have_same_leads(a, b)
  require is_sound(season, a, at, role, understudy)
  claim is_sound(season, b, at, role, understudy)
}

// Nor do the other sheets' understudies decide who comes first, apart from those in `earlier`.
pub proof fn stays_first_choice(
  season: Season,
  a: [CastSheet],
  b: [CastSheet],
  at: Int,
  role: RoleIndex,
  earlier: [CastSheet],
  understudy: Understudy?,
) {
  require have_same_schedule(season, a, season, b), have_same_leads(a, b)
  require is_first_choice(season, a, at, role, earlier, understudy)
  require a[at].performance == b[at].performance
  claim is_first_choice(season, b, at, role, earlier, understudy)

  same_candidates(season, a, season, b, at, role)
}
