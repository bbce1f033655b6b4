// Names an understudy for each role, once the leads are settled.
import ./rules { RoleIndex, can_dance }
import ./season { Season }
import ./sheet { CastSheet, Understudy }
import ./standby { duties_in, standing_by }
import ./understudy_rules {
  candidates_for, has_first_choices, has_sound_understudies, have_same_leads, is_first_choice,
  is_sound, stays_first_choice, stays_sound,
}

pub fn with_understudies(season: Season, sheets: [CastSheet]) -> List<CastSheet> {
  claim have_same_leads(sheets, result)
    and every at, sheet in sheets { result[at].performance == sheet.performance }
  claim every at in 0..result.size { has_sound_understudies(season, result, at) }
  claim every at in 0..result.size { has_first_choices(season, result, at) }

  var covered = List<CastSheet>(), duties = Map<Text, Int>()
  for at, sheet in sheets {
    invariant every done in 0..at {
      is_sound(season, sheets, done, 0, covered[done].understudies[0])
        and is_sound(season, sheets, done, 1, covered[done].understudies[1])
    }

    invariant every name: Text {
      (duties.get(name) else 0) == duties_in(season, covered, name)
    }

    invariant every done in 0..at {
      is_first_choice(season, sheets, done, 0, covered[..done], covered[done].understudies[0])
        and is_first_choice(season, sheets, done, 1, covered[..done], covered[done].understudies[1])
    }

    understudies = [choose(season, sheets, at, 0, duties), choose(season, sheets, at, 1, duties)]
    covered.push(CastSheet { ..sheet, understudies })
    for role in 0..2 {
      if standing_by(season, covered[at], role) is some(name) { duties.increment(name) }
    }
  }

  prove every at in 0..covered.size { has_sound_understudies(season, covered, at) } by {
    stays_sound(season, sheets, covered, at, 0, covered[at].understudies[0])
    stays_sound(season, sheets, covered, at, 1, covered[at].understudies[1])
  }

  prove every at in 0..covered.size { has_first_choices(season, covered, at) } by {
    stays_first_choice(season, sheets, covered, at, 0, covered[..at], covered[at].understudies[0])
    stays_first_choice(season, sheets, covered, at, 1, covered[..at], covered[at].understudies[1])
  }

  covered
}

// Prefers the announced understudy, and next someone who can dance with the other lead, who then
// keeps the night. After that it prefers those with the fewest duties, which gives both roles to
// the same pair if it can.
fn choose(
  season: Season,
  sheets: [CastSheet],
  at: Int,
  role: RoleIndex,
  duties: Map<Text, Int>,
) -> Understudy? {
  require 0 <= at < sheets.size
  claim is_sound(season, sheets, at, role, result)
  claim every earlier: List<CastSheet> {
    if every name: Text {
      (duties.get(name) else 0) == duties_in(season, earlier, name)
    } {
      is_first_choice(season, sheets, at, role, earlier, result)
    }
  }

  sheet = sheets[at]
  if season.is_over(sheet.performance) { return none }
  leads = try sheet.leads
  candidates = season.pairings.filter(pairing => {
    pairing.ballet == sheet.performance.ballet
      and not sheet.is_danced_by(pairing.dancers[role])
      and pairing.dancers[1 - role] != leads[role]
      and can_dance(season, sheets, at, pairing.dancers[role], role)
      and can_dance(season, sheets, at, pairing.dancers[1 - role], 1 - role)
  })

  prove candidates == candidates_for(season, sheets, at, role)
  announced = sheet.performance.announced_understudies else [none, none]
  chosen = try candidates.min_by(pairing => {
    is_unannounced = announced[role] != some(pairing.dancers[role])
    replaces_both = pairing.dancers[1 - role] != leads[1 - role]
    (is_unannounced, replaces_both, pairing.dancers.sum(name => duties.get(name) else 0))
  })

  Understudy { dancer: chosen.dancers[role], partner: chosen.dancers[1 - role] }
}
