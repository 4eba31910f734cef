// Chooses one dam's release for one step.
import ./bands { Band, are_rising, covers }
import ./units { Flow }

pub data Release { turbine: Flow, spill: Flow } where turbine >= 0, spill >= 0

pub fn Release.total(self) -> Flow { @turbine + @spill }

// The limits on a reservoir's level, as totals to release. The defaults rule nothing out.
pub data LevelBounds {
  full: Flow = 0,     // releasing less leaves it no higher, since the rest overflows
  empty: Flow = 0,    // releasing more leaves it no lower
  floor: Flow = 0,    // releasing less leaves it above its maximum level
  ceiling: Flow = 0,  // releasing more leaves it below its minimum level
} where 0 <= full <= empty

// How far a total is from keeping each level. One that's out of reach is missed by every total.
pub fn LevelBounds.too_little(self, total: Flow) -> Flow {
  max(@floor - total.clamp(@full, @empty), 0)
}

pub fn LevelBounds.too_much(self, total: Flow) -> Flow {
  max(total.clamp(@full, @empty) - @ceiling, 0)
}

// The litres a second by which a total draws the reservoir down.
pub spec fn LevelBounds.drawn(self, total: Int) -> Int {
  min(max(total, @full.units), @empty.units)
}

// What bounds a release in one step. They're worked out from the dam, its limits and its water.
pub data Bounds {
  available: Flow,  // releasing more would take water that isn't there
  surplus: Flow,    // releasing less would overflow the reservoir
  turbine_capacity: Flow,
  max_spill: Flow?,
  min_flow: Flow,
  ramp_floor: Flow,
  ramp_ceiling: Flow?,
  levels: LevelBounds = LevelBounds {},
}
  where 0 <= surplus <= available,
    (max_spill else 0) >= 0,
    min_flow >= 0,
    (ramp_ceiling else 0) >= 0

// The flow in the river below, which includes any overflow.
pub fn Bounds.outflow(self, release: Release) -> Flow { max(release.total(), @surplus) }

// The rules that never give way.
pub spec fn is_possible(release: Release, turbine_flows: [Band], bounds: Bounds) -> Bool {
  release.turbine + release.spill <= bounds.available
    and covers(turbine_flows, release.turbine)
    and if bounds.max_spill is some(most) { release.spill <= most }
}

pub spec fn obeys_all(release: Release, turbine_flows: [Band], bounds: Bounds) -> Bool {
  total = release.turbine + release.spill
  is_possible(release, turbine_flows, bounds)
    and total >= bounds.surplus
    and total >= bounds.min_flow
    and total >= bounds.ramp_floor
    and bounds.levels.floor.units <= bounds.levels.drawn(total.units) <= bounds.levels.ceiling.units
    and if bounds.ramp_ceiling is some(ceiling) { total <= ceiling }
}

pub spec fn distance(a: Release, b: Release) -> Int {
  (a.turbine.units - b.turbine.units).abs() + (a.spill.units - b.spill.units).abs()
}

// What's wrong with a release, most important first. This sets the priority among the rules that
// can give way. The last two places settle a tie, so no two releases have the same faults.
pub spec fn faults(
  release: Release,
  asked: Release,
  bounds: Bounds,
) -> (Int, Int, Int, Int, Int, Int, Int, Int, Int) {
  total = release.turbine.units + release.spill.units
  overflow = max(bounds.surplus.units - total, 0)
  river = total + overflow
  (
    overflow,
    max(bounds.min_flow.units - river, 0),
    max(bounds.ramp_floor.units - river, 0),
    if bounds.ramp_ceiling is some(ceiling) { max(river - ceiling.units, 0) } else { 0 },
    max(bounds.levels.floor.units - bounds.levels.drawn(total), 0),
    max(bounds.levels.drawn(total) - bounds.levels.ceiling.units, 0),
    distance(release, asked),
    release.spill.units,
    total,
  )
}

pub spec fn is_best(
  release: Release,
  asked: Release,
  turbine_flows: [Band],
  bounds: Bounds,
) -> Bool {
  is_possible(release, turbine_flows, bounds) and every other: Release {
    if is_possible(other, turbine_flows, bounds) {
      faults(release, asked, bounds) <= faults(other, asked, bounds)
    }
  }
}

// Of two releases, the one with the lower rank is better. The last two places settle a tie.
fn rank(release: Release, asked: Release, bounds: Bounds) -> [Flow; 9] {
  outflow = bounds.outflow(release)
  [
    outflow - release.total(),
    max(bounds.min_flow - outflow, 0),
    max(bounds.ramp_floor - outflow, 0),
    max(outflow - (bounds.ramp_ceiling else outflow), 0),
    bounds.levels.too_little(release.total()),
    bounds.levels.too_much(release.total()),
    (release.turbine - asked.turbine).abs() + (release.spill - asked.spill).abs(),
    release.spill,
    release.turbine,
  ]
}

// Each total that there's water for leaves a different level.
spec fn is_sloping(bounds: Bounds) -> Bool {
  bounds.levels.full == 0 and bounds.levels.empty == bounds.available
}

// Returns the best release whose turbine flow is in `band`.
fn best_in_band(band: Band, asked: Release, bounds: Bounds) -> Release {
  proved require band.low <= bounds.available, is_sloping(bounds)
  claim is_best(result, asked, [band], bounds)

  max_spill = bounds.max_spill else bounds.available
  most_possible = min(band.high + max_spill, bounds.available)

  // The range of totals that come closest to obeying the rules. Each floor outranks the ceiling.
  floor = max(bounds.surplus, max(bounds.min_flow, bounds.ramp_floor))
  least = floor.clamp(band.low, most_possible)
  most = (bounds.ramp_ceiling else most_possible).clamp(least, most_possible)

  // The levels narrow that range, as far as it lets them.
  lowest = bounds.levels.floor.clamp(least, most)
  highest = bounds.levels.ceiling.clamp(lowest, most)

  turbine = asked.turbine.clamp(band.low, band.high)
  spill = min(asked.spill, max_spill)
  total = (turbine + spill).clamp(lowest, highest)

  // Extra water goes through the turbines first, and a cut comes out of the spill first.
  final_turbine = if total > turbine + spill {
    min(total - spill, band.high)
  } else {
    min(turbine, total)
  }

  Release { turbine: final_turbine, spill: total - final_turbine }
}

pub fn choose(asked: Release, turbine_flows: [Band], bounds: Bounds) -> Release {
  proved require are_rising(turbine_flows), covers(turbine_flows, 0)
  claim is_best(result, asked, turbine_flows, bounds)

  // These say what a planner relies on, without trusting `faults`.
  claim if obeys_all(asked, turbine_flows, bounds) { result == asked }
  claim every other: Release {
    if obeys_all(other, turbine_flows, bounds) {
      obeys_all(result, turbine_flows, bounds) and distance(result, asked) <= distance(other, asked)
    }
  }

  // Aim only for what the reservoir can reach. A floor of 0 rules nothing out, so it can stand for
  // "no floor". But a ceiling of 0 says to release nothing, so "no ceiling" has to be `none`.
  LevelBounds { full, empty, .. } = bounds.levels
  floor = if min(bounds.levels.floor, empty) > full { min(bounds.levels.floor, empty) } else { 0 }
  ceiling: Flow? = if max(bounds.levels.ceiling, full) < empty {
    max(bounds.levels.ceiling, full)
  } else {
    none
  }

  aimed = best_on_slope(asked, turbine_flows, bounds.aiming(floor, ceiling))

  // If it stays full or empty all the same, that level is no reason to leave the request.
  if floor > 0 and aimed.total() <= full {
    best_on_slope(asked, turbine_flows, bounds.aiming(0, ceiling))
  } else if ceiling is not none and aimed.total() >= empty {
    best_on_slope(asked, turbine_flows, bounds.aiming(floor, none))
  } else {
    aimed
  }
}

fn Bounds.aiming(self, floor: Flow, ceiling: Flow?) -> Bounds {
  Bounds {
    ..self,
    levels: LevelBounds { empty: @available, floor, ceiling: ceiling else @available },
  }
}

fn best_on_slope(asked: Release, turbine_flows: [Band], bounds: Bounds) -> Release {
  proved require are_rising(turbine_flows), covers(turbine_flows, 0), is_sloping(bounds)
  claim is_best(result, asked, turbine_flows, bounds)

  // A release only gets worse as its turbine flow moves away from the ideal, so the best is at the
  // nearest safe flow on one side or the other.
  ideal = best_in_band(Band { low: 0, high: bounds.available }, asked, bounds).turbine
  below = bands.highest_up_to(turbine_flows, ideal)
  lower = best_in_band(Band { low: below, high: below }, asked, bounds)
  above = bands.lowest_from(turbine_flows, ideal) else return lower
  if above > bounds.available { return lower }
  higher = best_in_band(Band { low: above, high: above }, asked, bounds)
  if rank(higher, asked, bounds) < rank(lower, asked, bounds) { higher } else { lower }
}
