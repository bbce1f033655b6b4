import ./samples { danced_by, giselle, two_pairs }
import ./sheet { Understudy }

test "a share counts appearances, occasions, prestige and standing by" {
  cover = Understudy { dancer: "Cora", partner: "Ben" }
  sheets = [
    CastSheet {
      ..danced_by(giselle(1, [:premiere, :broadcast]), "Ana", "Ben"),
      understudies: [cover, none],
    },
    danced_by(giselle(2, [:matinee, :broadcast]), "Cora", "Ben"),
    danced_by(giselle(3), "Ana", "Ben"),
    CastSheet { performance: giselle(4, [:premiere]), leads: none },
  ]

  shares = shares_of(two_pairs([]), sheets)
  expect shares.map(share => share.dancer) == ["Ana", "Ben", "Cora", "Dev"]
  expect shares.map(share => share.appearances) == [2, 3, 1, 0]
  expect shares.map(share => share.premieres) == [1, 1, 0, 0]
  expect shares.map(share => share.broadcasts) == [1, 2, 1, 0]
  expect shares.map(share => share.matinees) == [0, 1, 1, 0]
  expect shares.map(share => share.prestige) == [18, 25, 7, 0]
  expect shares.map(share => share.understudies) == [0, 0, 1, 0]
}
