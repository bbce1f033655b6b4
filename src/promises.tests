import ./samples { danced_by, giselle, manon }

// Returns how many appearances were awarded, and how many are missing.
fn outcome_of(promise: Promise) -> (Int, Int) {
  sheets = [
    danced_by(giselle(1, [:premiere, :broadcast]), "Ana", "Ben"),
    danced_by(giselle(2), "Cora", "Ben"),
    danced_by(manon(3), "Ana", "Dev"),
    CastSheet { performance: giselle(4), leads: none },
  ]

  outcome = settle([promise], sheets)[0]
  (outcome.awarded, outcome.missing)
}

test "a promise is met, or is short by an exact number" {
  expect outcome_of(Promise { dancer: "Ben", appearances: 1 }) == (2, 0)
  expect outcome_of(Promise { dancer: "Ben", appearances: 2 }) == (2, 0)
  expect outcome_of(Promise { dancer: "Ben", appearances: 5 }) == (2, 3)
  expect outcome_of(Promise { dancer: "Zed", appearances: Int.max_value() }) == (0, Int.max_value())
}

test "only the promised ballet and occasion count" {
  two = Promise { dancer: "Ana", appearances: 2 }
  expect outcome_of(Promise { ..two, ballet: "Manon" }) == (1, 1)
  expect outcome_of(Promise { ..two, occasion: :broadcast }) == (1, 1)
  expect outcome_of(Promise { ..two, occasion: :matinee }) == (0, 2)
  expect outcome_of(Promise { ..two, ballet: "Manon", occasion: :premiere }) == (0, 2)
}
