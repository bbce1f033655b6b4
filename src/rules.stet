// The rules on partners and rest. They're stated on the season just as the office entered it, and
// share nothing with the search, so that a slip in the search can't hide itself.
pub module

import time { Date }
import ./season { Dancer, Pair, PastPerformance, Performance, Season }
import ./sheet { CastSheet }

// A position in a ballet's roles, and so in a Pair.
pub type RoleIndex = Int where 0 <= it < 2

pub spec fn lists_each_performance(season: Season, sheets: [CastSheet]) -> Bool {
  sheets.size == season.performances.size
    and every at, sheet in sheets { sheet.performance == season.performances[at] }
}

pub spec fn have_rehearsed(season: Season, ballet: Str, pair: Pair) -> Bool {
  any pairing in season.pairings { pairing.ballet == ballet and pairing.dancers == pair }
}

// Whether the dancer's own rest after an appearance lasts until `days` later. It always covers the
// remainder of the same day.
spec fn own_rest_lasts(season: Season, name: Str, days: Int) -> Bool {
  days == 0 or any dancer in season.dancers { dancer.name == name and 0 < days <= dancer.rest_days }
}

// Whether the rest after a role lasts until `days` later.
spec fn role_rest_lasts(season: Season, name: Str, role: RoleIndex, days: Int) -> Bool {
  any ballet in season.ballets {
    ballet.name == name and 0 < days <= ballet.roles[role].rest_days
  }
}

pub spec fn days_from(start: Date, end: Date) -> Int { end.day_number() - start.day_number() }

// Today's performances are still to come, and so are all those of a season with no `today`.
pub spec fn is_over(season: Season, performance: Performance) -> Bool {
  season.today is some(today) and days_from(performance.date, today) >= 1
}

pub spec fn keeps_what_is_over(season: Season, sheets: [CastSheet]) -> Bool {
  every sheet in sheets {
    not is_over(season, sheet.performance) or sheet.leads == sheet.performance.announced
  }
}

// Whether a dancer's rest after a role, in a ballet if that's known, lasts until `days` later.
spec fn rest_lasts(season: Season, name: Str, ballet: Str?, role: RoleIndex, days: Int) -> Bool {
  own_rest_lasts(season, name, days)
    or (ballet is some(known) and role_rest_lasts(season, known, role, days))
}

// Whether that rest is exactly `length` days long.
pub spec fn is_length_of_rest(
  season: Season,
  name: Str,
  ballet: Str?,
  role: RoleIndex,
  length: Int,
) -> Bool {
  length >= 0 and every days: Int {
    (0 <= days <= length) == rest_lasts(season, name, ballet, role, days)
  }
}

// Whether a dancer is one of these leads, and is still resting `days` after they danced.
pub spec fn rests_after_leading(
  season: Season,
  name: Str,
  leads: Pair,
  ballet: Str?,
  days: Int,
) -> Bool {
  any role in 0..2 {
    leads[role] == name and rest_lasts(season, name, ballet, role, days)
  }
}

pub spec fn in_rest_period(season: Season, name: Str, date: Date) -> Bool {
  any dancer in season.dancers {
    dancer.name == name and any period in dancer.rest_periods { period.from <= date <= period.to }
  }
}

pub spec fn rests_after_earlier_seasons(season: Season, name: Str, date: Date) -> Bool {
  any past in season.past {
    rests_after_leading(season, name, past.dancers, past.ballet, days_from(past.date, date))
  }
}

pub spec fn rests_after_what_is_over(season: Season, name: Str, date: Date) -> Bool {
  any danced in season.performances {
    is_over(season, danced)
      and danced.announced is some(leads)
      and rests_after_leading(season, name, leads, danced.ballet, days_from(danced.date, date))
  }
}

// Whether a dancer has to rest during a performance, however those to come are cast.
pub spec fn must_be_resting(season: Season, name: Str, performance: Performance) -> Bool {
  in_rest_period(season, name, performance.date)
    or rests_after_earlier_seasons(season, name, performance.date)
    or rests_after_what_is_over(season, name, performance.date)
}

// Whether dancing a role in `performance` would fall in the dancer's rest after `other`, or the
// other way around.
pub spec fn clashes_with(
  season: Season,
  name: Str,
  performance: Performance,
  role: RoleIndex,
  other: CastSheet,
) -> Bool {
  days = days_from(other.performance.date, performance.date)
  other.leads is some(leads) and any other_role in 0..2 {
    leads[other_role] == name
      and (rest_lasts(season, name, other.performance.ballet, other_role, days)
        or rest_lasts(season, name, performance.ballet, role, -days))
  }
}

// Whether a dancer can take a role in the performance at `at` without losing any rest.
pub spec fn is_free(
  season: Season,
  sheets: [CastSheet],
  at: Int,
  name: Str,
  role: RoleIndex,
) -> Bool {
  0 <= at < sheets.size
    and not in_rest_period(season, name, sheets[at].performance.date)
    and not rests_after_earlier_seasons(season, name, sheets[at].performance.date)
    and every index, other in sheets {
      index == at or not clashes_with(season, name, sheets[at].performance, role, other)
    }
}

// Whether the leads at `at` have rehearsed that ballet together, and neither should be resting.
// Those rules don't bind a performance that's over, whose leads have to be just as announced.
pub spec fn leads_may_dance(season: Season, sheets: [CastSheet], at: Int) -> Bool {
  0 <= at < sheets.size
    and if is_over(season, sheets[at].performance) {
      sheets[at].leads == sheets[at].performance.announced
    } else if sheets[at].leads is some(leads) {
      have_rehearsed(season, sheets[at].performance.ballet, leads)
        and is_free(season, sheets, at, leads[0], 0)
        and is_free(season, sheets, at, leads[1], 1)
    } else {
      true
    }
}

// Whether these sheets are a casting of the season that keeps the rules on partners and rest.
pub spec fn is_allowed(season: Season, sheets: [CastSheet]) -> Bool {
  lists_each_performance(season, sheets)
    and every at in 0..sheets.size { leads_may_dance(season, sheets, at) }
}

// The harm that the rules on rest have to prevent, from the side of one dancer with two dates, of
// which at least one is still to come.
pub proof fn nobody_is_overworked(
  season: Season,
  sheets: [CastSheet],
  dancer: Dancer,
  first: Int,
  second: Int,
) {
  require every at in 0..sheets.size { leads_may_dance(season, sheets, at) }
  require season.dancers.has(dancer)
  require 0 <= first < sheets.size, 0 <= second < sheets.size, first != second
  require not is_over(season, sheets[second].performance)
  require sheets[first].is_danced_by(dancer.name), sheets[second].is_danced_by(dancer.name)

  // I'm never due on stage twice in a day, and I get all my days off in between.
  claim sheets[first].performance.date != sheets[second].performance.date
  claim time.days_between(sheets[first].performance.date, sheets[second].performance.date).abs()
    > dancer.rest_days
}

// Checks the leads of a whole season, such as sheets that a person has changed by hand.
pub fn keeps_the_rules(season: Season, sheets: [CastSheet]) -> Bool {
  claim result == every at in 0..sheets.size { leads_may_dance(season, sheets, at) }

  for at, sheet in sheets {
    if season.is_over(sheet.performance) {
      if sheet.leads != sheet.performance.announced { return false }
      continue
    }

    leads = sheet.leads else continue
    is_allowed = is_rehearsed(season, sheet.performance.ballet, leads)
      and can_dance(season, sheets, at, leads[0], 0)
      and can_dance(season, sheets, at, leads[1], 1)
    if not is_allowed { return false }
  }

  true
}

pub fn is_rehearsed(season: Season, ballet: Str, pair: Pair) -> Bool {
  claim result == have_rehearsed(season, ballet, pair)

  season.pairings.any(pairing => pairing.ballet == ballet and pairing.dancers == pair)
}

pub fn can_dance(season: Season, sheets: [CastSheet], at: Int, name: Str, role: RoleIndex) -> Bool {
  require 0 <= at < sheets.size
  claim result == is_free(season, sheets, at, name, role)

  performance = sheets[at].performance
  if has_rest_period(season, name, performance.date) { return false }
  if needs_rest_after_earlier_seasons(season, name, performance.date) { return false }
  for index, other in sheets {
    if index != at and is_too_close(season, name, performance, role, other) { return false }
  }

  true
}

pub fn must_rest(season: Season, name: Str, performance: Performance) -> Bool {
  claim result == must_be_resting(season, name, performance)

  has_rest_period(season, name, performance.date)
    or needs_rest_after_earlier_seasons(season, name, performance.date)
    or needs_rest_after_what_is_over(season, name, performance.date)
}

fn has_rest_period(season: Season, name: Str, date: Date) -> Bool {
  claim result == in_rest_period(season, name, date)

  season.dancers.any(dancer => {
    dancer.name == name and dancer.rest_periods.any(period => period.from <= date <= period.to)
  })
}

fn needs_rest_after_earlier_seasons(season: Season, name: Str, date: Date) -> Bool {
  claim result == rests_after_earlier_seasons(season, name, date)

  season.past.any(past => {
    // Nearly all of a long past is other dancers', and it's quicker to skip that here.
    if past.dancers[0] != name and past.dancers[1] != name { return false }
    days = time.days_between(past.date, date)
    needs_rest_after_leading(season, name, past.dancers, past.ballet, days)
  })
}

fn needs_rest_after_what_is_over(season: Season, name: Str, date: Date) -> Bool {
  claim result == rests_after_what_is_over(season, name, date)

  season.performances.any(danced => {
    if not season.is_over(danced) { return false }
    leads = danced.announced else return false
    days = time.days_between(danced.date, date)
    needs_rest_after_leading(season, name, leads, danced.ballet, days)
  })
}

fn needs_rest_after_leading(
  season: Season,
  name: Str,
  leads: Pair,
  ballet: Str?,
  days: Int,
) -> Bool {
  claim result == rests_after_leading(season, name, leads, ballet, days)

  for role in 0..2 {
    if leads[role] != name { continue }
    if needs_own_rest(season, name, days) { return true }
    if ballet is some(known) and needs_role_rest(season, known, role, days) { return true }
  }

  false
}

fn is_too_close(
  season: Season,
  name: Str,
  performance: Performance,
  role: RoleIndex,
  other: CastSheet,
) -> Bool {
  claim result == clashes_with(season, name, performance, role, other)

  leads = other.leads else return false
  for other_role in 0..2 {
    if leads[other_role] != name { continue }
    days = time.days_between(other.performance.date, performance.date)
    is_resting = needs_own_rest(season, name, days.abs())
      or needs_role_rest(season, other.performance.ballet, other_role, days)
      or needs_role_rest(season, performance.ballet, role, -days)
    if is_resting { return true }
  }

  false
}

fn needs_own_rest(season: Season, name: Str, days: Int) -> Bool {
  claim result == own_rest_lasts(season, name, days)

  if days <= 0 { return days == 0 }
  season.dancers.any(dancer => days <= dancer.rest_days and dancer.name == name)
}

fn needs_role_rest(season: Season, name: Str, role: RoleIndex, days: Int) -> Bool {
  claim result == role_rest_lasts(season, name, role, days)

  days > 0
    and season.ballets.any(ballet => days <= ballet.roles[role].rest_days and ballet.name == name)
}
