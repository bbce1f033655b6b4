// What each dancer gets from a casting.
import json { Json }
import ./season { Name, Season }
import ./sheet { CastSheet }

pub data Share {
  dancer: Name,
  appearances: Int,
  premieres: Int,
  broadcasts: Int,
  matinees: Int,
  prestige: Int,      // Both leads get all of a performance's prestige.
  understudies: Int,  // Performances for which the dancer is an understudy.
}

pub Share is Json

pub fn shares_of(season: Season, sheets: [CastSheet]) -> List<Share> {
  season.dancers.map(dancer => {
    danced = sheets.filter(sheet => sheet.is_danced_by(dancer.name)).map(sheet => sheet.performance)
    Share {
      dancer: dancer.name,
      appearances: danced.size,
      premieres: danced.count(performance => performance.occasions.has(:premiere)),
      broadcasts: danced.count(performance => performance.occasions.has(:broadcast)),
      matinees: danced.count(performance => performance.occasions.has(:matinee)),
      prestige: danced.sum(performance => season.prestige.of_performance(performance)),
      understudies: sheets.count(sheet => sheet.is_understudied_by(dancer.name)),
    }
  })
}
