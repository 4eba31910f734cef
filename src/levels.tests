// It's flat from 1,000 to 2,000 m³.
const ledge: LevelTable = [
  LevelPoint { volume: 0, level: 100 },
  LevelPoint { volume: 1000, level: 110 },
  LevelPoint { volume: 2000, level: 110 },
  LevelPoint { volume: 5000, level: 120 },
]

fn exactly(level: Metres) -> LevelLimit { LevelLimit { numerator: level.units, denominator: 1 } }

fn volumes(limit: LevelLimit, points: LevelTable = ledge) -> (Volume, Volume) {
  (limit.last_volume(:lower, points), limit.last_volume(:upper, points))
}

test "a level that's equal to a limit keeps it, all along a flat stretch" {
  expect volumes(exactly(100)) == (0, 0)
  expect volumes(exactly(105)) == (500, 500)
  expect volumes(exactly(110)) == (1000, 2000)
  expect volumes(exactly(120)) == (5000, 5000)
}

test "a limit isn't rounded, and the least miss is a millimetre" {
  third = LevelLimit { numerator: 310_000, denominator: 3 }
  expect volumes(third) == (333.334, 333.333)
  expect third.miss(:upper, 333.334, ledge) == 0.001
  expect third.miss(:lower, 333.333, ledge) == 0.001
  expect third.miss(:lower, 0, ledge) == 3.334
  expect exactly(105).miss(:upper, 1500, ledge) == 5
}

test "a limit is shown to the nearest millimetre, with a half rounded up" {
  expect [5, 6, 7, -5, -6, -7].map(
    numerator => LevelLimit { numerator, denominator: 4 }.rounded().units
  ) == [1, 2, 2, -1, -1, -2]
}

test "the largest table and the longest line stay in range" {
  vast: LevelTable = [
    LevelPoint { volume: 0, level: -100_000 },
    LevelPoint { volume: 1_000_000_000_000_000, level: 100_000 },
  ]
  near_top = LevelLimit { numerator: 999_999_999_999_999, denominator: 10_000_000 }
  expect volumes(near_top, vast) == (999_999_999_999_999.5, 999_999_999_999_999.5)
  expect near_top.miss(:lower, 0, vast) == 200_000
}
