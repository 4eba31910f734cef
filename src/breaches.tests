import ./release { Bounds }
import ./samples { loose, without_levels }

fn found(turbine: Flow, spill: Flow, bounds: Bounds) -> List<(Rule, Amount, Amount)> {
  find(Release { turbine, spill }, without_levels(bounds)).map(b => (b.rule, b.bound, b.by))
}

test "a release that's exactly at every limit breaks none" {
  tight = Bounds {
    available: 45,
    surplus: 45,
    turbine_capacity: 100,
    max_spill: 5,
    min_flow: 45,
    ramp_floor: 45,
    ramp_ceiling: 45,
  }

  expect found(40, 5, tight) == []
}

test "each rule says its bound, and how far the release is from it" {
  expect found(70, 5, Bounds { ..loose, available: 72 }) == [(:water, 72, 3)]
  expect found(130, 0, loose) == [(:turbine_capacity, 100, 30)]
  expect found(43, 0, loose) == [(:forbidden_range, 40, 3)]
  expect found(58, 0, loose) == [(:forbidden_range, 60, 2)]
  expect found(0, 9, Bounds { ..loose, max_spill: 5 }) == [(:spillway, 5, 4)]
  expect found(10, 5, Bounds { ..loose, surplus: 20 }) == [(:overflow, 20, 5)]
  expect found(10, 5, Bounds { ..loose, min_flow: 21 }) == [(:min_flow, 21, 6)]
  expect found(10, 5, Bounds { ..loose, ramp_floor: 22 }) == [(:ramp_down, 22, 7)]
  expect found(10, 5, Bounds { ..loose, ramp_ceiling: 7 }) == [(:ramp_up, 7, 8)]
}

test "overflow counts as flow in the river" {
  flood = Bounds { ..loose, surplus: 50, min_flow: 30, ramp_ceiling: 45 }
  expect found(10, 0, flood) == [(:overflow, 50, 40), (:ramp_up, 45, 5)]
}
