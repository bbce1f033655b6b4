// The four aims that come before fairness, stated on the season and its cast sheets. Only claims
// use this.
import ./promises { appearances_toward }
import ./rules { is_allowed }
import ./season { Pair, Performance, Season }
import ./sheet { CastSheet }

// What a casting fails to give. Each field outweighs those after it.
pub spec data Losses { missing: Int, uncast: Int, uncast_prestige: Int, changed: Int }

pub spec fn losses_of(season: Season, sheets: [CastSheet]) -> Losses {
  Losses {
    missing: season.promises.sum(
      promise => max(promise.appearances - appearances_toward(promise, sheets), 0)
    ),
    uncast: sheets.count(sheet => sheet.leads is none),
    uncast_prestige: sheets.sum(sheet => prestige_lost(season, sheet)),
    changed: sheets.sum(sheet => roles_changed(sheet.performance, sheet.leads)),
  }
}

// An announced role is changed if someone else, or nobody, dances it.
pub spec fn roles_changed(performance: Performance, leads: Pair?) -> Int {
  announced = performance.announced else return 0
  pair = leads else return 2
  Int(pair[0] != announced[0]) + Int(pair[1] != announced[1])
}

spec fn prestige_lost(season: Season, sheet: CastSheet) -> Int {
  if sheet.leads is none { season.prestige.worth(sheet.performance) } else { 0 }
}

pub spec fn Losses.are_no_worse_than(self, other: Losses) -> Bool {
  if @missing != other.missing { return @missing < other.missing }
  if @uncast != other.uncast { return @uncast < other.uncast }
  if @uncast_prestige != other.uncast_prestige { return @uncast_prestige < other.uncast_prestige }
  @changed <= other.changed
}

pub spec fn no_casting_is_better(season: Season, sheets: [CastSheet]) -> Bool {
  every rival: List<CastSheet> {
    not is_allowed(season, rival)
      or losses_of(season, sheets).are_no_worse_than(losses_of(season, rival))
  }
}

// Whether `rival` casts the performance at `at`, leaves the one at `given_up` uncast unless that's
// the same one, and has all the others as they're cast in `sheets`.
pub spec fn is_trade(sheets: [CastSheet], rival: [CastSheet], at: Int, given_up: Int) -> Bool {
  rival.size == sheets.size and every index, sheet in rival {
    if index == at {
      sheet.leads is not none
    } else if index == given_up {
      sheet.leads is none
    } else {
      sheet.leads == sheets[index].leads
    }
  }
}

pub spec fn no_trade_is_better(season: Season, sheets: [CastSheet]) -> Bool {
  every rival: List<CastSheet> {
    every at in 0..sheets.size {
      every given_up in 0..sheets.size {
        not (is_allowed(season, rival) and is_trade(sheets, rival, at, given_up))
          or losses_of(season, sheets).are_no_worse_than(losses_of(season, rival))
      }
    }
  }
}

// The harms that this rules out, in the words of NOTES.md.
pub proof fn nothing_is_needlessly_lost(
  season: Season,
  sheets: [CastSheet],
  rival: List<CastSheet>,
  at: Int,
  given_up: Int,
) {
  require is_allowed(season, sheets), no_trade_is_better(season, sheets)
  require 0 <= at < sheets.size, 0 <= given_up < sheets.size
  require is_allowed(season, rival), is_trade(sheets, rival, at, given_up)

  spec missing = losses_of(season, sheets).missing
  spec is_lesser = season.prestige.worth(sheets[given_up].performance)
    < season.prestige.worth(sheets[at].performance)

  // No trade would make up an appearance without losing another.
  claim losses_of(season, rival).missing >= missing

  // If a pair could dance an uncast performance, by giving up nothing or one of less prestige, then
  // more promised appearances would be missing.
  claim if sheets[at].leads is none and (given_up == at or is_lesser) {
    losses_of(season, rival).missing > missing
  }

  between = sheets.with_item_at(given_up, rival[given_up])
  after = between.with_item_at(at, rival[at])
  prove after.map(sheet => sheet.leads) == rival.map(sheet => sheet.leads)
  prove after.map(sheet => prestige_lost(season, sheet))
    == rival.map(sheet => prestige_lost(season, sheet))
  prove after.count(sheet => sheet.leads is none) == rival.count(sheet => sheet.leads is none)
}
