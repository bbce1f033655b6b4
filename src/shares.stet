// What each dancer gets from a casting.
pub module

import json { Json }
import ./season { Name, Occasion, Season }
import ./sheet { CastSheet }

pub data Share {
  dancer: Name,
  appearances: Int,
  premieres: Int,
  broadcasts: Int,
  matinees: Int,
  prestige: Int,      // Both leads get all of a performance's prestige.
  understudies: Int,  // Performances for which the dancer is an understudy.
}

pub Share is Json

spec fn leads_in(sheet: CastSheet, name: Str) -> Bool {
  sheet.leads is some(leads) and any role in 0..2 { leads[role] == name }
}

spec fn stands_by_in(sheet: CastSheet, name: Str) -> Bool {
  any role in 0..2 {
    sheet.understudies[role] is some(named) and named.dancer == name
  }
}

spec fn turns(sheets: [CastSheet], name: Str, occasion: Occasion) -> Int {
  sheets.count(sheet => leads_in(sheet, name) and sheet.performance.occasions.has(occasion))
}

// Whether each figure in a share is what the cast sheets give its dancer.
spec fn adds_up(season: Season, sheets: [CastSheet], share: Share) -> Bool {
  share.appearances == sheets.count(sheet => leads_in(sheet, share.dancer))
    and share.premieres == turns(sheets, share.dancer, :premiere)
    and share.broadcasts == turns(sheets, share.dancer, :broadcast)
    and share.matinees == turns(sheets, share.dancer, :matinee)
    and share.prestige == sheets.sum(sheet => {
      if leads_in(sheet, share.dancer) { season.prestige.worth(sheet.performance) } else { 0 }
    })
    and share.understudies == sheets.count(sheet => stands_by_in(sheet, share.dancer))
}

pub spec fn shows_each_share(season: Season, sheets: [CastSheet], shares: [Share]) -> Bool {
  shares.size == season.dancers.size and every at, share in shares {
    share.dancer == season.dancers[at].name and adds_up(season, sheets, share)
  }
}

pub fn shares_of(season: Season, sheets: [CastSheet]) -> List<Share> {
  claim shows_each_share(season, sheets, result)

  season.dancers.map(dancer => share_of(season, sheets, dancer.name))
}

fn share_of(season: Season, sheets: [CastSheet], dancer: Name) -> Share {
  claim result.dancer == dancer and adds_up(season, sheets, result)

  danced = sheets.filter(sheet => sheet.is_danced_by(dancer))
  Share {
    dancer,
    appearances: danced.size,
    premieres: danced.count(sheet => sheet.performance.occasions.has(:premiere)),
    broadcasts: danced.count(sheet => sheet.performance.occasions.has(:broadcast)),
    matinees: danced.count(sheet => sheet.performance.occasions.has(:matinee)),
    prestige: danced.sum(sheet => season.prestige.of_performance(sheet.performance)),
    understudies: sheets.count(sheet => sheet.is_understudied_by(dancer)),
  }
}
