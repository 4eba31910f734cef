import ./samples { loose, one_turbine }

fn chosen(turbine: Flow, spill: Flow, limits: Limits) -> (Flow, Flow) {
  release = choose(Release { turbine, spill }, one_turbine, limits)
  (release.turbine, release.spill)
}

test "a request that obeys the rules is followed" { expect chosen(70, 5, loose) == (70, 5) }

test "a forbidden flow moves to the nearer edge, and a tie keeps water" {
  expect chosen(45, 0, loose) == (40, 0)
  expect chosen(50, 0, loose) == (40, 0)
  expect chosen(50.001, 0, loose) == (60, 0)
}

test "the farther edge is chosen when another rule blocks the nearer" {
  expect chosen(58, 0, Limits { ..loose, ramp_ceiling: 59 }) == (40, 0)
  expect chosen(48, 0, Limits { ..loose, min_flow: 45, max_spill: 0 }) == (60, 0)
}

test "extra water goes through the turbines first, and a cut comes out of the spill first" {
  expect chosen(10, 0, Limits { ..loose, min_flow: 30 }) == (30, 0)
  expect chosen(10, 0, Limits { ..loose, min_flow: 45 }) == (40, 5)
  expect chosen(90, 50, Limits { ..loose, ramp_ceiling: 120 }) == (90, 30)
}

test "the minimum flow gives way to an empty reservoir" {
  expect chosen(70, 0, Limits { ..loose, available: 12, min_flow: 30 }) == (12, 0)
}

test "the ramp gives way to the minimum flow and to a flood, by as little as it can" {
  expect chosen(90, 0, Limits { ..loose, min_flow: 30, ramp_ceiling: 10 }) == (30, 0)
  expect chosen(10, 0, Limits { ..loose, surplus: 250, ramp_ceiling: 20 }) == (100, 150)
}

test "a flood opens everything, but no more than the dam has" {
  expect chosen(10, 0, Limits { ..loose, surplus: 500, max_spill: 200 }) == (100, 200)
}

test "a turbine stays out of its forbidden range even if the river goes short" {
  expect chosen(50, 0, Limits { ..loose, available: 55, min_flow: 50, max_spill: 0 }) == (40, 0)
}
