// The four aims that come before fairness, stated on the season and its cast sheets. Only claims
// use this.
import ./promises { appearances_toward }
import ./rules { is_allowed, is_over }
import ./season { Pair, Performance, Season }
import ./sheet { CastSheet }

// What a casting fails to give. Each field outweighs those after it.
pub spec data Losses { missing: Int, uncast: Int, uncast_prestige: Int, changed: Int }

pub spec fn losses_of(season: Season, sheets: [CastSheet]) -> Losses {
  Losses {
    missing: season.promises.sum(
      promise => max(promise.appearances - appearances_toward(promise, sheets), 0)
    ),
    uncast: sheets.count(sheet => sheet.leads is none),
    uncast_prestige: sheets.sum(sheet => prestige_lost(season, sheet)),
    changed: sheets.sum(sheet => roles_changed(sheet.performance, sheet.leads)),
  }
}

// An announced role is changed if someone else, or nobody, dances it.
pub spec fn roles_changed(performance: Performance, leads: Pair?) -> Int {
  announced = performance.announced else return 0
  pair = leads else return 2
  Int(pair[0] != announced[0]) + Int(pair[1] != announced[1])
}

spec fn prestige_lost(season: Season, sheet: CastSheet) -> Int {
  if sheet.leads is none { season.prestige.worth(sheet.performance) } else { 0 }
}

pub spec fn Losses.are_no_worse_than(self, other: Losses) -> Bool {
  if @missing != other.missing { return @missing < other.missing }
  if @uncast != other.uncast { return @uncast < other.uncast }
  if @uncast_prestige != other.uncast_prestige { return @uncast_prestige < other.uncast_prestige }
  @changed <= other.changed
}

pub spec fn Losses.are_less_by_three_aims(self, other: Losses) -> Bool {
  not Losses { ..other, changed: 0 }.are_no_worse_than(Losses { ..self, changed: 0 })
}

pub spec fn no_casting_is_better(season: Season, sheets: [CastSheet]) -> Bool {
  every rival: List<CastSheet> {
    not is_allowed(season, rival)
      or losses_of(season, sheets).are_no_worse_than(losses_of(season, rival))
  }
}

// Whether `rival` casts the performance at `at`, leaves the one at `given_up` uncast unless that's
// the same one, and has all the others as they're cast in `sheets`. Both have to be still to come.
pub spec fn is_trade(
  season: Season,
  sheets: [CastSheet],
  rival: [CastSheet],
  at: Int,
  given_up: Int,
) -> Bool {
  rival.size == sheets.size and every index, sheet in rival {
    if index == at {
      sheet.leads is not none and not is_over(season, sheet.performance)
    } else if index == given_up {
      sheet.leads is none and not is_over(season, sheet.performance)
    } else {
      sheet.leads == sheets[index].leads
    }
  }
}

pub spec fn no_trade_is_better(season: Season, sheets: [CastSheet]) -> Bool {
  every rival: List<CastSheet> {
    every at in 0..sheets.size {
      every given_up in 0..sheets.size {
        not (is_allowed(season, rival) and is_trade(season, sheets, rival, at, given_up))
          or losses_of(season, sheets).are_no_worse_than(losses_of(season, rival))
      }
    }
  }
}

// The harms that this rules out: a dancer left short, or a performance left uncast, for nothing.
pub proof fn nothing_is_needlessly_lost(
  season: Season,
  sheets: [CastSheet],
  rival: List<CastSheet>,
  at: Int,
  given_up: Int,
) {
  require is_allowed(season, sheets), no_trade_is_better(season, sheets)
  require 0 <= at < sheets.size, 0 <= given_up < sheets.size
  require is_allowed(season, rival), is_trade(season, sheets, rival, at, given_up)

  spec missing = losses_of(season, sheets).missing
  spec is_lesser = season.prestige.worth(sheets[given_up].performance)
    < season.prestige.worth(sheets[at].performance)

  // No trade would make up an appearance without losing another.
  claim losses_of(season, rival).missing >= missing

  // If a pair could dance an uncast performance, by giving up nothing or one of less prestige, then
  // more promised appearances would be missing.
  claim if sheets[at].leads is none and (given_up == at or is_lesser) {
    losses_of(season, rival).missing > missing
  }

  between = sheets.with_item_at(given_up, rival[given_up])
  after = between.with_item_at(at, rival[at])
  prove after.map(sheet => sheet.leads) == rival.map(sheet => sheet.leads)
  prove after.map(sheet => prestige_lost(season, sheet))
    == rival.map(sheet => prestige_lost(season, sheet))
  prove after.count(sheet => sheet.leads is none) == rival.count(sheet => sheet.leads is none)
}

// My announced pair is only taken off if putting us back would break a rule, or do worse by the
// first three aims.
pub proof fn no_pair_is_needlessly_taken_off(season: Season, sheets: [CastSheet], at: Int) {
  require is_allowed(season, sheets), no_trade_is_better(season, sheets), 0 <= at < sheets.size

  spec announced = sheets[at].performance.announced
  spec restored = sheets.with_item_at(at, CastSheet { ..sheets[at], leads: announced })
  claim if announced is not none
      and sheets[at].leads != announced
      and is_allowed(season, restored) {
    losses_of(season, sheets).are_less_by_three_aims(losses_of(season, restored))
  }

  if announced is not none and sheets[at].leads != announced {
    prove is_trade(season, sheets, restored, at, at)
  }
}

pub spec fn is_as_announced(sheets: [CastSheet]) -> Bool {
  every sheet in sheets { sheet.leads == sheet.performance.announced }
}

// Whether a casting is at least as good as the announced one, if that keeps the rules.
pub spec fn is_no_worse_than_announced(season: Season, sheets: [CastSheet]) -> Bool {
  every rival: List<CastSheet> {
    not (is_allowed(season, rival) and is_as_announced(rival))
      or losses_of(season, sheets).are_no_worse_than(losses_of(season, rival))
  }
}

// If the announced casts keep the rules, then nobody is taken off or put on, except to do better by
// the first three aims.
pub proof fn announced_casts_stand(
  season: Season,
  sheets: [CastSheet],
  announced: List<CastSheet>,
) {
  require is_allowed(season, sheets), is_no_worse_than_announced(season, sheets)
  require is_allowed(season, announced), is_as_announced(announced)
  claim is_as_announced(sheets)
    or losses_of(season, sheets).are_less_by_three_aims(losses_of(season, announced))

  if not losses_of(season, sheets).are_less_by_three_aims(losses_of(season, announced)) {
    // No role is changed, and as many performances are uncast, so no other can have been cast.
    prove losses_of(season, sheets).changed <= 0
    prove losses_of(season, sheets).uncast == losses_of(season, announced).uncast
  }
}
