fn band(low: Flow, high: Flow) -> Band { Band { low, high } }

test "removing a range keeps its two ends" {
  expect without([band(0, 100)], 40, 60) == [band(0, 40), band(60, 100)]
  expect without([band(0, 100)], 0, 100) == [band(0, 0), band(100, 100)]
  expect without([band(0, 10), band(45, 50)], 40, 60) == [band(0, 10)]
}

test "sums are joined where they overlap, and keep the gaps that are left" {
  turbine = [band(0, 0), band(60, 100)]
  pair = sums(turbine, turbine)
  expect pair == [band(0, 0), band(60, 100), band(120, 200)]
  expect sums(turbine, pair) == [band(0, 0), band(60, 100), band(120, 300)]
}

test "sums with no flow between them are joined, which keeps many fixed flows quick" {
  expect sums(
    [band(0, 0), band(0.001, 0.001)],
    [band(0, 0), band(0.002, 0.002), band(0.005, 0.005)],
  ) == [band(0, 0.003), band(0.005, 0.006)]
}

test "a search finds the nearest flow on each side" {
  flows = [band(0, 0), band(15, 30), band(70, 100)]
  limits: List<Flow> = [0, 14.999, 15, 20, 30, 30.001, 100, 100.001]
  expect limits.map(limit => highest_up_to(flows, limit)) == [0, 0, 15, 20, 30, 30, 100, 100]
  expect limits.map(limit => lowest_from(flows, limit)) == [0, 15, 15, 20, 30, 70, 100, none]
}
