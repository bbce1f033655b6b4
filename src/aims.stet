// The three aims that come before fairness, stated on the season and its cast sheets. Only claims
// use this.
import ./promises { appearances_toward }
import ./season { Season }
import ./sheet { CastSheet }

// What a casting fails to give. Each field outweighs those after it.
pub spec data Losses { missing: Int, uncast: Int, uncast_prestige: Int }

pub spec fn losses_of(season: Season, sheets: [CastSheet]) -> Losses {
  Losses {
    missing: season.promises.sum(
      promise => max(promise.appearances - appearances_toward(promise, sheets), 0)
    ),
    uncast: sheets.count(sheet => sheet.leads is none),
    uncast_prestige: sheets.sum(sheet => if sheet.leads is none {
      season.prestige.worth(sheet.performance)
    } else {
      0
    }),
  }
}

pub spec fn Losses.are_no_worse_than(self, other: Losses) -> Bool {
  if @missing != other.missing { return @missing < other.missing }
  if @uncast != other.uncast { return @uncast < other.uncast }
  @uncast_prestige <= other.uncast_prestige
}
