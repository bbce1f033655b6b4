// Names an understudy for each role, once the leads are settled.
import ./rules { RoleIndex, can_dance, have_rehearsed, is_allowed, is_free, is_over }
import ./season { Name, Pair, Performance, Season }
import ./sheet { CastSheet, Understudy }

// Whether `dancer` could take over a role at `at`, and dance it with `partner`.
spec fn could_go_on(
  season: Season,
  sheets: [CastSheet],
  at: Int,
  role: RoleIndex,
  dancer: Name,
  partner: Name,
) -> Bool {
  pair: Pair = if role == 0 { [dancer, partner] } else { [partner, dancer] }
  0 <= at < sheets.size
    and not is_over(season, sheets[at].performance)
    and sheets[at].leads is some(leads)
    and dancer != leads[0]
    and dancer != leads[1]
    and partner != leads[role]
    and have_rehearsed(season, sheets[at].performance.ballet, pair)
    and is_free(season, sheets, at, dancer, role)
    and is_free(season, sheets, at, partner, 1 - role)
}

// Whether this understudy could go on, or if there's none, that nobody could.
spec fn is_sound(
  season: Season,
  sheets: [CastSheet],
  at: Int,
  role: RoleIndex,
  understudy: Understudy?,
) -> Bool {
  if understudy is some(named) {
    could_go_on(season, sheets, at, role, named.dancer, named.partner)
  } else {
    every pairing in season.pairings {
      not could_go_on(season, sheets, at, role, pairing.dancers[role], pairing.dancers[1 - role])
    }
  }
}

pub spec fn has_sound_understudies(season: Season, sheets: [CastSheet], at: Int) -> Bool {
  0 <= at < sheets.size
    and is_sound(season, sheets, at, 0, sheets[at].understudies[0])
    and is_sound(season, sheets, at, 1, sheets[at].understudies[1])
}

spec fn with_called_on(sheet: CastSheet, role: RoleIndex, named: Understudy) -> CastSheet {
  pair: Pair = if role == 0 { [named.dancer, named.partner] } else { [named.partner, named.dancer] }
  CastSheet { ..sheet, leads: pair }
}

// The harm that an understudy mustn't come to, or cause: going on keeps the rules for everyone.
pub proof fn an_understudy_can_go_on(
  season: Season,
  sheets: [CastSheet],
  at: Int,
  role: RoleIndex,
  named: Understudy,
) {
  require is_allowed(season, sheets), has_sound_understudies(season, sheets, at)
  require sheets[at].understudies[role] == some(named)
  claim not sheets[at].is_danced_by(named.dancer)
  claim is_allowed(season, sheets.with_item_at(at, with_called_on(sheets[at], role, named)))
}

// Whether a performance announces just this sheet's understudies, or nothing if it has none.
pub spec fn announces_understudies(performance: Performance, sheet: CastSheet) -> Bool {
  is_covered = any understudy in sheet.understudies { understudy is not none }
  covers = performance.announced_understudies else return not is_covered
  is_covered and every role in 0..2 {
    if sheet.understudies[role] is some(named) {
      covers[role] == some(named.dancer)
    } else {
      covers[role] is none
    }
  }
}

pub spec fn have_same_leads(a: [CastSheet], b: [CastSheet]) -> Bool {
  a.size == b.size and every at in 0..a.size {
    a[at].performance == b[at].performance and a[at].leads == b[at].leads
  }
}

pub fn with_understudies(season: Season, sheets: [CastSheet]) -> List<CastSheet> {
  claim have_same_leads(result, sheets)
  claim every at in 0..result.size { has_sound_understudies(season, result, at) }

  var covered = List<CastSheet>(), duties = Map<Text, Int>()
  for at, sheet in sheets {
    invariant every done in 0..at {
      is_sound(season, sheets, done, 0, covered[done].understudies[0])
        and is_sound(season, sheets, done, 1, covered[done].understudies[1])
    }

    understudies = [choose(season, sheets, at, 0, duties), choose(season, sheets, at, 1, duties)]
    for understudy in understudies {
      if understudy is some(named) { duties.increment(named.dancer) }
    }

    covered.push(CastSheet { ..sheet, understudies })
  }

  prove every at in 0..covered.size { has_sound_understudies(season, covered, at) } by {
    stays_sound(season, sheets, covered, at, 0, covered[at].understudies[0])
    stays_sound(season, sheets, covered, at, 1, covered[at].understudies[1])
  }

  covered
}

// Whether an understudy is sound depends on the leads, and not on the other understudies.
proof fn stays_sound(
  season: Season,
  a: [CastSheet],
  b: [CastSheet],
  at: Int,
  role: RoleIndex,
  understudy: Understudy?,
) {
  require have_same_leads(b, a), is_sound(season, a, at, role, understudy)
  claim is_sound(season, b, at, role, understudy)
}

// Prefers the announced understudy, and next someone who can dance with the other lead, who then
// keeps the night. After that it prefers those with the fewest duties, which gives both roles to
// the same pair if it can.
fn choose(
  season: Season,
  sheets: [CastSheet],
  at: Int,
  role: RoleIndex,
  duties: Map<Text, Int>,
) -> Understudy? {
  require 0 <= at < sheets.size
  claim is_sound(season, sheets, at, role, result)

  sheet = sheets[at]
  if season.is_over(sheet.performance) { return none }
  leads = try sheet.leads
  candidates = season.pairings.filter(pairing => {
    pairing.ballet == sheet.performance.ballet
      and not sheet.is_danced_by(pairing.dancers[role])
      and pairing.dancers[1 - role] != leads[role]
      and can_dance(season, sheets, at, pairing.dancers[role], role)
      and can_dance(season, sheets, at, pairing.dancers[1 - role], 1 - role)
  })

  announced = sheet.performance.announced_understudies else [none, none]
  chosen = try candidates.min_by(pairing => {
    is_unannounced = announced[role] != some(pairing.dancers[role])
    replaces_both = pairing.dancers[1 - role] != leads[1 - role]
    (is_unannounced, replaces_both, pairing.dancers.sum(name => duties.get(name) else 0))
  })

  Understudy { dancer: chosen.dancers[role], partner: chosen.dancers[1 - role] }
}
