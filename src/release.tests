import ./samples { loose, one_turbine }

fn chosen(turbine: Flow, spill: Flow, bounds: Bounds) -> (Flow, Flow) {
  release = choose(Release { turbine, spill }, one_turbine, bounds)
  (release.turbine, release.spill)
}

test "a request that obeys the rules is followed" { expect chosen(70, 5, loose) == (70, 5) }

test "a forbidden flow moves to the nearer edge, and a tie keeps water" {
  expect chosen(45, 0, loose) == (40, 0)
  expect chosen(50, 0, loose) == (40, 0)
  expect chosen(50.001, 0, loose) == (60, 0)
}

test "the farther edge is chosen when another rule blocks the nearer" {
  expect chosen(58, 0, Bounds { ..loose, ramp_ceiling: 59 }) == (40, 0)
  expect chosen(48, 0, Bounds { ..loose, min_flow: 45, max_spill: 0 }) == (60, 0)
}

test "extra water goes through the turbines first, and a cut comes out of the spill first" {
  expect chosen(10, 0, Bounds { ..loose, min_flow: 30 }) == (30, 0)
  expect chosen(10, 0, Bounds { ..loose, min_flow: 45 }) == (40, 5)
  expect chosen(90, 50, Bounds { ..loose, ramp_ceiling: 120 }) == (90, 30)
}

test "the minimum flow gives way to an empty reservoir" {
  expect chosen(70, 0, Bounds { ..loose, available: 12, min_flow: 30 }) == (12, 0)
}

test "the ramp gives way to the minimum flow and to a flood, by as little as it can" {
  expect chosen(90, 0, Bounds { ..loose, min_flow: 30, ramp_ceiling: 10 }) == (30, 0)
  expect chosen(10, 0, Bounds { ..loose, surplus: 250, ramp_ceiling: 20 }) == (100, 150)
}

test "a flood opens everything, but no more than the dam has" {
  expect chosen(10, 0, Bounds { ..loose, surplus: 500, max_spill: 200 }) == (100, 200)
}

test "a turbine stays out of its forbidden range even if the river goes short" {
  expect chosen(50, 0, Bounds { ..loose, available: 55, min_flow: 50, max_spill: 0 }) == (40, 0)
}

fn with_levels(floor: Flow, ceiling: Flow) -> Bounds {
  Bounds { ..loose, levels: LevelBounds { empty: 1000, floor, ceiling } }
}

test "a level changes a request, and gives way to the ramp up and the minimum flow" {
  expect chosen(10, 0, with_levels(130, 1000)) == (100, 30)
  expect chosen(90, 0, with_levels(0, 50)) == (40, 0)
  expect chosen(10, 0, Bounds { ..with_levels(130, 1000), ramp_ceiling: 45 }) == (40, 5)
  expect chosen(90, 0, Bounds { ..with_levels(0, -5), min_flow: 20 }) == (20, 0)
}

test "the minimum level gives way to the maximum" {
  expect chosen(90, 0, with_levels(70, 20)) == (70, 0)
}

type Litres = Int where 0 <= it <= 12

test "levels are kept as well as by trying every release, even when they're out of reach" (
  numbers: [Litres; 7],
  optional: [Litres?; 2],
) {
  [turbine, spill, min_flow, a, b, floor, ceiling] =
    numbers.map(n => Flow.units(n)) else panic("there are seven")
  asked = Release { turbine, spill }
  bounds = Bounds {
    ..loose,
    available: 0.012,
    min_flow,
    max_spill: optional[0].map(n => Flow.units(n)),
    ramp_ceiling: optional[1].map(n => Flow.units(n)),
    levels: LevelBounds { full: min(a, b), empty: max(a, b), floor, ceiling },
  }

  var possible = List<Release>()
  for safe in [0, 1, 2, 7, 8] {
    for spilled in 0..=min(12 - safe, optional[0] else 12) {
      possible.push(Release { turbine: Flow.units(safe), spill: Flow.units(spilled) })
    }
  }

  turbine_flows = [Band { low: 0, high: 0.002 }, Band { low: 0.007, high: 0.008 }]
  expect choose(asked, turbine_flows, bounds)
    == possible.min_by(other => rank(other, asked, bounds))
}
