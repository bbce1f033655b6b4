import ./casting { cast }
import ./samples { covered, day, for_ana, three_pairs, two_pairs }
import ./summaries { cora_and_dev, covers_in, emi_and_finn, nights_as_understudy }

// Cora and Dev were announced to cover the two nights that are over.
fn two_nights_over() -> Season {
  nights = [
    covered(for_ana(1), ["Cora", "Dev"]),
    covered(for_ana(3), ["Cora", "Dev"]),
    for_ana(5),
    for_ana(7),
  ]
  Season { ..three_pairs(nights), today: day(4) }
}

test "nights that are over count for their understudies" {
  casting = cast(two_nights_over())
  expect covers_in(casting) == ["-, -", "-, -", emi_and_finn, emi_and_finn]
  expect nights_as_understudy(casting) == [0, 0, 2, 2, 2, 2, 0]
}

test "a night that's over doesn't count for understudies who led it, or if it was uncast" {
  var season = two_nights_over()
  season.performances[0].announced = each(["Cora", "Dev"], ["Dev", "Cora"], none)
  casting = cast(season)
  expect covers_in(casting) == ["-, -", "-, -", emi_and_finn, cora_and_dev]
  expect nights_as_understudy(casting) == [0, 0, 2, 2, 1, 1, 0]
}

test "covering both roles is standing by twice, but is one night in a share" {
  nights = [covered(for_ana(1), ["Cora", "Cora"]), covered(for_ana(3), ["Emi", none]), for_ana(5)]
  casting = cast(Season { ..three_pairs(nights), today: day(4) })
  expect covers_in(casting) == ["-, -", "-, -", emi_and_finn]
  expect nights_as_understudy(casting) == [0, 0, 1, 0, 2, 1, 0]
}

test "a sheet that's over is understudied by nobody, though it still counts in the shares" {
  nights = [covered(for_ana(1), ["Cora", "Dev"]), covered(for_ana(3), ["Cora", "Dev"])]
  casting = cast(Season { ..two_pairs(nights), today: day(2) })
  expect casting.sheets.map(sheet => sheet.is_understudied_by("Cora")) == [false, true]
  expect casting.sheets.map(sheet => sheet.is_understudied_by("Ana")) == [false, false]
  expect nights_as_understudy(casting) == [0, 0, 2, 2]
}
