const valley: LevelTable = [
  LevelPoint { volume: 0, level: 100 },
  LevelPoint { volume: 1000, level: 110 },
  LevelPoint { volume: 4000, level: 120 },
]

test "a level is exact at the table's points, and on a straight line between them" {
  expect level_at(valley, 0) == 100
  expect level_at(valley, 250) == 102.5
  expect level_at(valley, 1000) == 110
  expect level_at(valley, 3000) == 116.667
  expect level_at(valley, 4000) == 120
}

type Stored = Volume where 0 <= it <= 4000

test "more water never has a lower level" (a: Stored, b: Stored) {
  expect 100 <= level_at(valley, min(a, b)) <= level_at(valley, max(a, b)) <= 120
}

const francis = PowerTable {
  flows: [10, 20, 60],
  heads: [50, 100],
  megawatts: [[4, 8, 20], [8, 18, 50]],
}

test "power is exact at the table's points, and blended between them" {
  expect francis.power_at(10, 50) == 4
  expect francis.power_at(60, 100) == 50
  expect francis.power_at(30, 50) == 11
  expect francis.power_at(20, 62.5) == 10.5
  expect francis.power_at(40, 75) == 24
}

test "a turbine that's off gives no power" { expect francis.power_at(0, 75) == 0 }

test "a table may have a single flow and a single head" {
  expect PowerTable { flows: [10], heads: [50], megawatts: [[4]] }.power_at(10, 50) == 4
}
