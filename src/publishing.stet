// Publishing writes a casting back into its season, as the announcements for the next casting to
// keep. This is a part of `casting`, so that callers import `publish` along with `cast`.
part of casting

import time { Date }
import ./aims { is_as_announced }
import ./rules { is_over, leads_may_dance, lists_each_performance }
import ./season { Covers, Performance }
import ./shares { same_share }
import ./standby { count_alike, duties_in }
import ./understudy_rules { have_same_leads, have_same_schedule, same_candidates }

// The season with each performance's leads and understudies announced, which is the input for next
// time. The casting has to be this season's.
pub fn publish(season: Season, casting: Casting) -> Season {
  require casting.sheets.size == season.performances.size
  claim announces(result, season, casting.sheets)

  var published = season
  for at, sheet in casting.sheets {
    edit performance = published.performances[at]
    performance.announced = sheet.leads
    if season.is_over(performance) { continue }  // Its sheet no longer says who stood by.
    covers: Covers = [sheet.understudies[0]?.dancer, sheet.understudies[1]?.dancer]
    performance.announced_understudies = if covers == [none, none] { none } else { covers }
  }

  published
}

// Whether `published` announces who's on these sheets, and is otherwise the same season. A
// performance that's over keeps the understudies that were entered for it.
spec fn announces(published: Season, season: Season, sheets: [CastSheet]) -> Bool {
  published == Season { ..season, performances: published.performances }
    and published.performances.size == season.performances.size
    and sheets.size == season.performances.size
    and every at, performance in published.performances {
      performance == Performance {
        ..season.performances[at],
        announced: sheets[at].leads,
        announced_understudies: performance.announced_understudies,
      }
        and if is_over(season, performance) {
          performance.announced_understudies == season.performances[at].announced_understudies
        } else {
          announces_understudies(performance, sheets[at])
        }
    }
}

// Whether a performance announces just this sheet's understudies, or nothing if it has none.
spec fn announces_understudies(performance: Performance, sheet: CastSheet) -> Bool {
  is_covered = any understudy in sheet.understudies { understudy is not none }
  covers = performance.announced_understudies else return not is_covered
  is_covered and every role in 0..2 {
    if sheet.understudies[role] is some(named) {
      covers[role] == some(named.dancer)
    } else {
      covers[role] is none
    }
  }
}

// Published casts keep the rules, so `aims.announced_casts_stand` applies when they're cast again.
pub proof fn published_casts_keep_the_rules(
  published: Season,
  season: Season,
  sheets: [CastSheet],
  announced: [CastSheet],
) {
  require is_allowed(season, sheets), announces(published, season, sheets)
  require lists_each_performance(published, announced), is_as_announced(announced)
  claim is_allowed(published, announced)

  prove every at in 0..announced.size { leads_may_dance(published, announced, at) } by {
    prove leads_may_dance(season, sheets, at)
  }
}

// What's published is never refused.
pub proof fn published_season_is_consistent(
  published: Season,
  season: Season,
  sheets: [CastSheet],
) {
  require is_consistent(season), is_allowed(season, sheets), announces(published, season, sheets)
  require every at in 0..sheets.size { has_sound_understudies(season, sheets, at) }
  claim is_consistent(published)
}

// Cast a published season again, at any effort, with its `today` left alone or moved forward. If
// the leads stay the same, so do all the shares, understudies and partners, except that a
// performance that has become over no longer has understudies on its sheet.
pub proof fn published_understudies_and_shares_stay(
  season: Season,
  effort: Effort,
  today: Date?,
  later_effort: Effort,
) {
  require is_consistent(season)
  require season.today is not some(before) or (today is some(now) and before <= now)

  spec first = cast(season, effort)
  spec later = Season { ..publish(season, first), today }
  claim is_consistent(later)
    and if have_same_leads(first.sheets, cast(later, later_effort).sheets) {
      second = cast(later, later_effort)
      second.shares == first.shares and every at, sheet in second.sheets {
        sheet.understudies == first.sheets[at].understudies
          or (is_over(later, sheet.performance) and not is_over(season, sheet.performance))
      }
    }

  published_season_is_consistent(publish(season, first), season, first.sheets)
  second = cast(later, later_effort)
  if have_same_leads(first.sheets, second.sheets) {
    announced_understudies_stand(season, first.sheets, later, second.sheets, first.sheets.size)
    prove every at, share in first.shares { second.shares[at] == share } by {
      same_share(season, first.sheets, share, later, second.sheets, second.shares[at])
    }
  }
}

// If the first `count` sheets' understudies are announced, then choosing again, on the same day or
// a later one, counts each sheet for the same dancers, and gives the same ones for what's to come.
pub proof fn announced_understudies_stand(
  season: Season,
  first: [CastSheet],
  published: Season,
  second: [CastSheet],
  count: Int,
) {
  require have_same_schedule(season, first, published, second), have_same_leads(first, second)
  require 0 <= count <= first.size
  require every at, sheet in first {
    has_sound_understudies(season, first, at)
      and has_first_choices(season, first, at)
      and has_first_choices(published, second, at)
      and if is_over(season, sheet.performance) {
        is_over(published, second[at].performance)
          and second[at].performance.announced_understudies
            == sheet.performance.announced_understudies
      } else {
        announces_understudies(second[at].performance, sheet)
      }
  }

  claim every at in 0..count {
    is_over(published, second[at].performance) or second[at].understudies == first[at].understudies
  }

  claim every at in 0..count { count_alike(season, first[at], published, second[at]) }

  if count > 0 {
    last = count - 1
    announced_understudies_stand(season, first, published, second, last)
    if not is_over(published, second[last].performance) {
      prove every name: Text {
        duties_in(season, first[..last], name) == duties_in(published, second[..last], name)
      }

      same_candidates(season, first, published, second, last, 0)
      same_candidates(season, first, published, second, last, 1)
      prove second[last].understudies[0] == first[last].understudies[0]
      prove second[last].understudies[1] == first[last].understudies[1]
    }

    prove count_alike(season, first[last], published, second[last])
  }
}
