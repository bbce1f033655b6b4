// The library's entry point: `cast` turns a Season into a Casting. It uses no files or clocks, so
// the same season always gets the same casting.
pub module

import json { Json }
import time { Date }
import ./aims {
  is_as_announced, is_no_worse_than_announced, losses_of, no_casting_is_better, no_trade_is_better,
}
import ./changes {
  Change, NewCast, UnderstudyChange, changes_in, lists_each_change, lists_each_new_cast,
  lists_each_understudy_change, new_casts_in, understudy_changes_in,
}
import ./mistakes { Mistake, find_mistakes, is_consistent }
import ./over { sheets_so_far }
import ./promises { Outcome, accounts_for, settle }
import ./rules { is_allowed, is_over, keeps_what_is_over, leads_may_dance, lists_each_performance }
import ./search/board { Tally }
import ./search/counting { losses_from }
import ./search/exhaustive { search_all }
import ./search/local { search_nearby, secure_guarantees }
import ./search/meaning {
  allowed_picks_keep_the_rules, announcements_agree, best_castings_agree, is_plan_of, losses_agree,
  nights_are_performances, shows, shows_night, trades_agree,
}
import ./search/plan { Plan }
import ./search/rescue { rescue_nights }
import ./search/score { Picks, Score }
import ./season { Covers, Performance, Season }
import ./shares { Share, same_share, shares_of, shows_each_share }
import ./sheet { CastSheet }
import ./understudies {
  announced_understudies_stand, announces_understudies, has_first_choices, has_sound_understudies,
  with_understudies,
}

pub data Casting {
  sheets: List<CastSheet>,     // One for each performance, in the season's order.
  shares: List<Share>,         // One for each dancer, in the season's order.
  promises: List<Outcome>,     // One for each promise, in the season's order.
  is_best: Bool,               // Whether the search ruled out every better casting.
  changes: List<Change> = [],  // One for each announced cast that changed, in the season's order.
  // One for each announced understudy who loses a role, in the season's order and then the roles'.
  understudy_changes: List<UnderstudyChange> = [],
  // If any cast is announced, one for each other performance that has leads, in the season's order.
  newly_cast: List<NewCast> = [],
}

pub Casting is Json

pub data InvalidSeason { mistakes: List<Mistake> }

// How long to search. The time is roughly in proportion.
pub type Effort = u32 where it >= 1

pub const default_effort: Effort = 50

const exhaustive_steps_per_effort = 40_000

pub fn cast(season: Season, effort: Effort = default_effort) -> Casting fails InvalidSeason {
  // The exceptions add up totals, which only hundreds of millions of performances could overflow.
  // `stet prove` notes that they aren't needed, but the claim isn't proved without them.
  claim never panics except [
    Score.add,
    Score.subtract,
    Tally.cost,
    Tally.add,
    prelude.Slice.sum,
    "deep recursion",
  ]
  claim terminates
  claim fails == not is_consistent(season)
  claim if succeeds {
    sheets = result.sheets
    is_allowed(season, sheets)
      and keeps_what_is_over(season, sheets)
      and no_trade_is_better(season, sheets)
      and is_no_worse_than_announced(season, sheets)
      and (not result.is_best or no_casting_is_better(season, sheets))
      and every at in 0..sheets.size { has_sound_understudies(season, sheets, at) }
      and every at in 0..sheets.size { has_first_choices(season, sheets, at) }
      and accounts_for(season.promises, sheets, result.promises)
      and shows_each_share(season, sheets, result.shares)
      and lists_each_change(season, sheets, result.changes)
      and lists_each_understudy_change(season, sheets, result.understudy_changes)
      and lists_each_new_cast(season, sheets, result.newly_cast)
  }

  // Rotating and evening out never cost what was secured before they began.
  claim if succeeds {
    plan = Plan(season)
    draft = sheets_for(season, plan, secure_guarantees(plan, effort).picks)
    losses_of(season, result.sheets).are_no_worse_than(losses_of(season, draft))
  }

  mistakes = find_mistakes(season)
  if not mistakes.is_empty() { fail InvalidSeason { mistakes } }

  plan = Plan(season)
  var best = search_nearby(plan, effort)
  is_best = search_all(plan, edit best, Int(effort) * exhaustive_steps_per_effort)
  rescue_nights(plan, edit best)  // This comes last, since either search may have stopped short.

  sheets = with_understudies(season, sheets_for(season, plan, best.picks))
  proof allowed_picks_keep_the_rules(season, plan, best.picks, sheets)
  proof trades_agree(season, plan, best.picks, sheets)
  proof best_castings_agree(season, plan, best.picks, sheets)
  proof losses_agree(season, plan, best.picks, sheets)
  spec secured = secure_guarantees(plan, effort).picks
  prove losses_from(plan, best.picks).are_no_worse_than(losses_from(plan, secured))
  proof announcements_agree(season, plan, best.picks, sheets)
  prove every draft: List<CastSheet> {
    if shows(season, plan, secured, draft) {
      losses_of(season, sheets).are_no_worse_than(losses_of(season, draft))
    }
  } by {
    losses_agree(season, plan, secured, draft)
  }

  shares = shares_of(season, sheets)
  promises = settle(season.promises, sheets)
  changes = changes_in(season, sheets)
  understudy_changes = understudy_changes_in(season, sheets)
  newly_cast = new_casts_in(season, sheets)
  Casting { sheets, shares, promises, is_best, changes, understudy_changes, newly_cast }
}

// The season with each performance's leads and understudies announced, which is the input for next
// time. The casting has to be this season's.
pub fn publish(season: Season, casting: Casting) -> Season {
  require casting.sheets.size == season.performances.size
  claim announces(result, season, casting.sheets)

  var published = season
  for at, sheet in casting.sheets {
    edit performance = published.performances[at]
    performance.announced = sheet.leads
    if season.is_over(performance) { continue }  // Its sheet no longer says who stood by.
    covers: Covers = [sheet.understudies[0]?.dancer, sheet.understudies[1]?.dancer]
    performance.announced_understudies = if covers == [none, none] { none } else { covers }
  }

  published
}

// Whether `published` announces who's on these sheets, and is otherwise the same season. A
// performance that's over keeps the understudies that were entered for it.
spec fn announces(published: Season, season: Season, sheets: [CastSheet]) -> Bool {
  published == Season { ..season, performances: published.performances }
    and published.performances.size == season.performances.size
    and sheets.size == season.performances.size
    and every at, performance in published.performances {
      performance == Performance {
        ..season.performances[at],
        announced: sheets[at].leads,
        announced_understudies: performance.announced_understudies,
      }
        and if is_over(season, performance) {
          performance.announced_understudies == season.performances[at].announced_understudies
        } else {
          announces_understudies(performance, sheets[at])
        }
    }
}

// Published casts keep the rules, so `aims.announced_casts_stand` applies when they're cast again.
pub proof fn published_casts_keep_the_rules(
  published: Season,
  season: Season,
  sheets: [CastSheet],
  announced: [CastSheet],
) {
  require is_allowed(season, sheets), announces(published, season, sheets)
  require lists_each_performance(published, announced), is_as_announced(announced)
  claim is_allowed(published, announced)

  prove every at in 0..announced.size { leads_may_dance(published, announced, at) } by {
    prove leads_may_dance(season, sheets, at)
  }
}

// What's published is never refused.
pub proof fn published_season_is_consistent(
  published: Season,
  season: Season,
  sheets: [CastSheet],
) {
  require is_consistent(season), is_allowed(season, sheets), announces(published, season, sheets)
  require every at in 0..sheets.size { has_sound_understudies(season, sheets, at) }
  claim is_consistent(published)
}

// If a season is cast just as it was published, and its leads stay the same, so do all its
// understudies and their partners. The two castings needn't have the same effort.
pub proof fn published_understudies_stay(season: Season, effort: Effort, later_effort: Effort) {
  require is_consistent(season)

  spec casting = cast(season, effort)
  spec first = casting.sheets
  spec published = publish(season, casting)
  claim is_consistent(published)
    and if keeps_leads(first, cast(published, later_effort).sheets) {
      cast(published, later_effort).sheets.map(sheet => sheet.understudies)
        == first.map(sheet => sheet.understudies)
    }

  published_season_is_consistent(published, season, first)
  second = cast(published, later_effort).sheets
  if keeps_leads(first, second) {
    announced_understudies_stand(season, first, published, second, first.size)
    prove every at in 0..first.size { second[at].understudies == first[at].understudies }
  }
}

// If only `today` moves forward in a published season, and its leads stay the same, so do all its
// shares, and the understudies and partners that are still to come.
pub proof fn moving_today_changes_nothing(
  season: Season,
  effort: Effort,
  today: Date,
  later_effort: Effort,
) {
  require is_consistent(season), season.today is not some(before) or before <= today

  spec first = cast(season, effort)
  spec later = Season { ..publish(season, first), today }
  claim is_consistent(later)
    and if keeps_leads(first.sheets, cast(later, later_effort).sheets) {
      second = cast(later, later_effort)
      second.shares == first.shares and every at, sheet in second.sheets {
        is_over(later, sheet.performance) or sheet.understudies == first.sheets[at].understudies
      }
    }

  published_season_is_consistent(publish(season, first), season, first.sheets)
  second = cast(later, later_effort)
  if keeps_leads(first.sheets, second.sheets) {
    announced_understudies_stand(season, first.sheets, later, second.sheets, first.sheets.size)
    prove every at, share in first.shares { second.shares[at] == share } by {
      same_share(season, first.sheets, share, later, second.sheets, second.shares[at])
    }
  }
}

spec fn keeps_leads(first: [CastSheet], second: [CastSheet]) -> Bool {
  second.map(sheet => sheet.leads) == first.map(sheet => sheet.leads)
}

fn sheets_for(season: Season, plan: Plan, picks: Picks) -> List<CastSheet> {
  proved require is_plan_of(season, plan), plan.allows(picks)
  claim shows(season, plan, picks, result)

  proof nights_are_performances(season, plan)
  var sheets = sheets_so_far(season)
  for index, night in plan.nights {
    invariant every at in 0..picks.size {
      shows_night(season, plan.nights[at], if at < index { picks[at] } else { none }, sheets)
    }

    choice = picks[index] else continue
    sheets[night.performance].leads = season.pairings[night.choices[choice].pairing].dancers
  }

  sheets
}
