import ./casting { cast }
import ./draw
import ./model
import ./samples { danced_by, giselle, two_pairs }
import ./sheet { Understudy }

test "a share counts appearances, occasions, prestige and standing by" {
  cover = Understudy { dancer: "Cora", partner: "Ben" }
  sheets = [
    CastSheet {
      ..danced_by(giselle(1, [:premiere, :broadcast]), "Ana", "Ben"),
      understudies: [cover, none],
    },
    danced_by(giselle(2, [:matinee, :broadcast]), "Cora", "Ben"),
    danced_by(giselle(3), "Ana", "Ben"),
    CastSheet { performance: giselle(4, [:premiere]), leads: none },
  ]

  shares = shares_of(two_pairs([]), sheets)
  expect shares.map(share => share.dancer) == ["Ana", "Ben", "Cora", "Dev"]
  expect shares.map(share => share.appearances) == [2, 3, 1, 0]
  expect shares.map(share => share.premieres) == [1, 1, 0, 0]
  expect shares.map(share => share.broadcasts) == [1, 2, 1, 0]
  expect shares.map(share => share.matinees) == [0, 1, 1, 0]
  expect shares.map(share => share.prestige) == [18, 25, 7, 0]
  expect shares.map(share => share.understudies) == [0, 0, 1, 0]
}

test "the shares of a drawn season are what the model adds up" (seed: u64) {
  drawn = draw.small_season(seed)
  season = each(drawn, draw.mid_season_with_understudies(drawn, seed))
  casting = cast(season, effort: 1)
  leads = casting.sheets.map(sheet => sheet.leads)
  counted =
    casting.sheets.map(sheet => model.counted_for(season, sheet.performance, sheet.understudies))
  expected = season.dancers.map(dancer => {
    danced = model.performances_of(season, leads, dancer.name)
    occasions = danced.flat_map(performance => performance.occasions)
    Share {
      dancer: dancer.name,
      appearances: danced.size,
      premieres: occasions.count(occasion => occasion is :premiere),
      broadcasts: occasions.count(occasion => occasion is :broadcast),
      matinees: occasions.count(occasion => occasion is :matinee),
      prestige: danced.sum(performance => model.prestige_of(season, performance)),
      understudies: counted.count(names => names.has(dancer.name)),
    }
  })

  expect casting.shares == expected
}
