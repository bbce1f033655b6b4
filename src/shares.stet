// What each dancer gets from a casting.
pub module

import json { Json }
import ./season { Name, Occasion, Season }
import ./sheet { CastSheet }
import ./standby { count_alike, standing_by, stands_by }

pub data Share {
  dancer: Name,
  appearances: Int,
  premieres: Int,
  broadcasts: Int,
  matinees: Int,
  prestige: Int,      // Both leads get all of a performance's prestige.
  understudies: Int,  // Performances for which the dancer is, or was, an understudy.
}

pub Share is Json

spec fn leads_in(sheet: CastSheet, name: Str) -> Bool {
  sheet.leads is some(leads) and any role in 0..2 { leads[role] == name }
}

spec fn stands_by_in(season: Season, sheet: CastSheet, name: Str) -> Bool {
  stands_by(season, sheet, 0, name) or stands_by(season, sheet, 1, name)
}

spec fn turns(sheets: [CastSheet], name: Str, occasion: Occasion) -> Int {
  sheets.count(sheet => leads_in(sheet, name) and sheet.performance.occasions.has(occasion))
}

// Whether each figure in a share is what the cast sheets give its dancer.
spec fn adds_up(season: Season, sheets: [CastSheet], share: Share) -> Bool {
  share.appearances == sheets.count(sheet => leads_in(sheet, share.dancer))
    and share.premieres == turns(sheets, share.dancer, :premiere)
    and share.broadcasts == turns(sheets, share.dancer, :broadcast)
    and share.matinees == turns(sheets, share.dancer, :matinee)
    and share.prestige == sheets.sum(sheet => {
      if leads_in(sheet, share.dancer) { season.prestige.worth(sheet.performance) } else { 0 }
    })
    and share.understudies == sheets.count(sheet => stands_by_in(season, sheet, share.dancer))
}

pub spec fn shows_each_share(season: Season, sheets: [CastSheet], shares: [Share]) -> Bool {
  shares.size == season.dancers.size and every at, share in shares {
    share.dancer == season.dancers[at].name and adds_up(season, sheets, share)
  }
}

// A share only depends on who leads, what each performance is worth, and whom it counts for.
pub proof fn same_share(
  season: Season,
  sheets: [CastSheet],
  share: Share,
  other: Season,
  others: [CastSheet],
  other_share: Share,
) {
  require adds_up(season, sheets, share), adds_up(other, others, other_share)
  require share.dancer == other_share.dancer, season.prestige == other.prestige
  require sheets.size == others.size
  require every at, sheet in sheets {
    others[at].leads == sheet.leads
      and others[at].performance.occasions == sheet.performance.occasions
      and others[at].performance.prestige == sheet.performance.prestige
      and count_alike(season, sheet, other, others[at])
  }

  claim share == other_share

  prove share.appearances == other_share.appearances
  prove share.premieres == other_share.premieres
  prove share.broadcasts == other_share.broadcasts
  prove share.matinees == other_share.matinees
}

pub fn shares_of(season: Season, sheets: [CastSheet]) -> List<Share> {
  claim shows_each_share(season, sheets, result)

  season.dancers.map(dancer => share_of(season, sheets, dancer.name))
}

fn share_of(season: Season, sheets: [CastSheet], dancer: Name) -> Share {
  claim result.dancer == dancer and adds_up(season, sheets, result)

  danced = sheets.filter(sheet => sheet.is_danced_by(dancer))
  Share {
    dancer,
    appearances: danced.size,
    premieres: danced.count(sheet => sheet.performance.occasions.has(:premiere)),
    broadcasts: danced.count(sheet => sheet.performance.occasions.has(:broadcast)),
    matinees: danced.count(sheet => sheet.performance.occasions.has(:matinee)),
    prestige: danced.sum(sheet => season.prestige.of_performance(sheet.performance)),
    understudies: sheets.count(sheet => {
      standing_by(season, sheet, 0) == some(dancer[..])
        or standing_by(season, sheet, 1) == some(dancer[..])
    }),
  }
}
