// The library's entry point: `cast` turns a Season into a Casting. It uses no files or clocks, so
// the same season always gets the same casting.
pub module

part publishing

import json { Json }
import ./aims { is_no_worse_than_announced, losses_of, no_casting_is_better, no_trade_is_better }
import ./changes {
  Change, NewCast, UnderstudyChange, changes_in, lists_each_change, lists_each_new_cast,
  lists_each_understudy_change, new_casts_in, understudy_changes_in,
}
import ./mistakes { Mistake, find_mistakes, is_consistent }
import ./over { sheets_so_far }
import ./promises { Outcome, accounts_for, settle }
import ./rules { is_allowed, keeps_what_is_over }
import ./search/board { Tally }
import ./search/counting { losses_from }
import ./search/exhaustive { search_all }
import ./search/local { search_nearby, draft_casting }
import ./search/meaning {
  allowed_picks_keep_the_rules, announcements_agree, best_castings_agree, is_plan_of, losses_agree,
  nights_are_performances, shows, shows_night, trades_agree,
}
import ./search/plan { Plan }
import ./search/trades { make_helpful_trades }
import ./search/score { Picks, Score }
import ./season { Season }
import ./shares { Share, shares_of, shows_each_share }
import ./sheet { CastSheet }
import ./understudies { with_understudies }
import ./understudy_rules { has_first_choices, has_sound_understudies }

pub data Casting {
  sheets: List<CastSheet>,     // One for each performance, in the season's order.
  shares: List<Share>,         // One for each dancer, in the season's order.
  promises: List<Outcome>,     // One for each promise, in the season's order.
  is_best: Bool,               // Whether the search ruled out every better casting.
  changes: List<Change> = [],  // One for each announced cast that changed, in the season's order.
  // One for each announced understudy who loses a role, in the season's order and then the roles'.
  understudy_changes: List<UnderstudyChange> = [],
  // If any cast is announced, one for each other performance that has leads, in the season's order.
  newly_cast: List<NewCast> = [],
}

pub Casting is Json

pub data InvalidSeason { mistakes: List<Mistake> }

// How long to search. The time is roughly in proportion.
pub type Effort = u32 where it >= 1

pub const default_effort: Effort = 50

// A step is one look at one night. In trials at the default effort, this was enough to finish 35 of
// 36 seasons of a dozen performances, and cost half a second on one of 144, which it can't finish.
const exhaustive_steps_per_effort = 40_000

pub fn cast(season: Season, effort: Effort = default_effort) -> Casting fails InvalidSeason {
  // The exceptions add up totals, which only hundreds of millions of performances could overflow.
  // `stet prove` notes that they aren't needed, but the claim isn't proved without them.
  claim never panics except [
    Score.add,
    Score.subtract,
    Tally.cost,
    Tally.add,
    prelude.Slice.sum,
    "deep recursion",
  ]
  claim terminates
  claim fails == not is_consistent(season)
  claim if succeeds {
    sheets = result.sheets
    is_allowed(season, sheets)
      and keeps_what_is_over(season, sheets)
      and no_trade_is_better(season, sheets)
      and is_no_worse_than_announced(season, sheets)
      and (not result.is_best or no_casting_is_better(season, sheets))
      and every at in 0..sheets.size { has_sound_understudies(season, sheets, at) }
      and every at in 0..sheets.size { has_first_choices(season, sheets, at) }
      and accounts_for(season.promises, sheets, result.promises)
      and shows_each_share(season, sheets, result.shares)
      and lists_each_change(season, sheets, result.changes)
      and lists_each_understudy_change(season, sheets, result.understudy_changes)
      and lists_each_new_cast(season, sheets, result.newly_cast)
  }

  // Rotating and evening out never cost what the draft had before they began.
  claim if succeeds {
    plan = Plan(season)
    draft = sheets_for(season, plan, draft_casting(plan, effort).picks)
    losses_of(season, result.sheets).are_no_worse_than(losses_of(season, draft))
  }

  mistakes = find_mistakes(season)
  if not mistakes.is_empty() { fail InvalidSeason { mistakes } }

  plan = Plan(season)
  var best = search_nearby(plan, effort)
  is_best = search_all(plan, edit best, Int(effort) * exhaustive_steps_per_effort)

  // This comes last, since either search may have stopped short.
  make_helpful_trades(plan, edit best)

  sheets = with_understudies(season, sheets_for(season, plan, best.picks))
  proof allowed_picks_keep_the_rules(season, plan, best.picks, sheets)
  proof trades_agree(season, plan, best.picks, sheets)
  proof best_castings_agree(season, plan, best.picks, sheets)
  proof losses_agree(season, plan, best.picks, sheets)
  spec drafted = draft_casting(plan, effort).picks
  prove losses_from(plan, best.picks).are_no_worse_than(losses_from(plan, drafted))
  proof announcements_agree(season, plan, best.picks, sheets)
  prove every draft: List<CastSheet> {
    if shows(season, plan, drafted, draft) {
      losses_of(season, sheets).are_no_worse_than(losses_of(season, draft))
    }
  } by {
    losses_agree(season, plan, drafted, draft)
  }

  shares = shares_of(season, sheets)
  promises = settle(season.promises, sheets)
  changes = changes_in(season, sheets)
  understudy_changes = understudy_changes_in(season, sheets)
  newly_cast = new_casts_in(season, sheets)
  Casting { sheets, shares, promises, is_best, changes, understudy_changes, newly_cast }
}

fn sheets_for(season: Season, plan: Plan, picks: Picks) -> List<CastSheet> {
  proved require is_plan_of(season, plan), plan.allows(picks)
  claim shows(season, plan, picks, result)

  proof nights_are_performances(season, plan)
  var sheets = sheets_so_far(season)
  for index, night in plan.nights {
    invariant every at in 0..picks.size {
      shows_night(season, plan.nights[at], if at < index { picks[at] } else { none }, sheets)
    }

    choice = picks[index] else continue
    sheets[night.performance].leads = season.pairings[night.choices[choice].pairing].dancers
  }

  sheets
}
