// Chooses one dam's release for one step.
import ./bands { Band, are_rising, covers }
import ./units { Flow }

pub data Release { turbine: Flow, spill: Flow } where turbine >= 0, spill >= 0

pub fn Release.total(self) -> Flow { @turbine + @spill }

// What bounds a release in one step.
pub data Limits {
  available: Flow,  // releasing more would take water that isn't there
  surplus: Flow,    // releasing less would overflow the reservoir
  turbine_capacity: Flow,
  max_spill: Flow?,
  min_flow: Flow,
  ramp_floor: Flow,
  ramp_ceiling: Flow?,
}
  where 0 <= surplus <= available,
    (max_spill else 0) >= 0,
    min_flow >= 0,
    (ramp_ceiling else 0) >= 0

// The flow in the river below, which includes any overflow.
pub fn Limits.outflow(self, release: Release) -> Flow { max(release.total(), @surplus) }

// The rules that never give way.
pub spec fn is_possible(release: Release, turbine_flows: [Band], limits: Limits) -> Bool {
  release.turbine + release.spill <= limits.available
    and covers(turbine_flows, release.turbine)
    and if limits.max_spill is some(most) { release.spill <= most }
}

pub spec fn obeys_all(release: Release, turbine_flows: [Band], limits: Limits) -> Bool {
  total = release.turbine + release.spill
  is_possible(release, turbine_flows, limits)
    and total >= limits.surplus
    and total >= limits.min_flow
    and total >= limits.ramp_floor
    and if limits.ramp_ceiling is some(ceiling) { total <= ceiling }
}

pub spec fn distance(a: Release, b: Release) -> Int {
  (a.turbine.units - b.turbine.units).abs() + (a.spill.units - b.spill.units).abs()
}

// What's wrong with a release, most important first. This sets the priority among the rules that
// can give way. The last two places settle a tie, so no two releases have the same faults.
pub spec fn faults(
  release: Release,
  asked: Release,
  limits: Limits,
) -> (Int, Int, Int, Int, Int, Int, Int) {
  total = release.turbine.units + release.spill.units
  overflow = max(limits.surplus.units - total, 0)
  river = total + overflow
  (
    overflow,
    max(limits.min_flow.units - river, 0),
    max(limits.ramp_floor.units - river, 0),
    if limits.ramp_ceiling is some(ceiling) { max(river - ceiling.units, 0) } else { 0 },
    distance(release, asked),
    release.spill.units,
    total,
  )
}

pub spec fn is_best(
  release: Release,
  asked: Release,
  turbine_flows: [Band],
  limits: Limits,
) -> Bool {
  is_possible(release, turbine_flows, limits) and every other: Release {
    if is_possible(other, turbine_flows, limits) {
      faults(release, asked, limits) <= faults(other, asked, limits)
    }
  }
}

// Of two releases, the one with the lower rank is better. The last two places settle a tie.
fn rank(release: Release, asked: Release, limits: Limits) -> [Flow; 7] {
  outflow = limits.outflow(release)
  [
    outflow - release.total(),
    max(limits.min_flow - outflow, 0),
    max(limits.ramp_floor - outflow, 0),
    max(outflow - (limits.ramp_ceiling else outflow), 0),
    (release.turbine - asked.turbine).abs() + (release.spill - asked.spill).abs(),
    release.spill,
    release.turbine,
  ]
}

// Returns the best release whose turbine flow is in `band`.
fn best_in_band(band: Band, asked: Release, limits: Limits) -> Release {
  proved require band.low <= limits.available
  claim is_best(result, asked, [band], limits)

  max_spill = limits.max_spill else limits.available
  most_possible = min(band.high + max_spill, limits.available)

  // The range of totals that come closest to obeying the rules. Each floor outranks the ceiling.
  floor = max(limits.surplus, max(limits.min_flow, limits.ramp_floor))
  least = floor.clamp(band.low, most_possible)
  most = (limits.ramp_ceiling else most_possible).clamp(least, most_possible)

  turbine = asked.turbine.clamp(band.low, band.high)
  spill = min(asked.spill, max_spill)
  total = (turbine + spill).clamp(least, most)

  // Extra water goes through the turbines first, and a cut comes out of the spill first.
  final_turbine = if total > turbine + spill {
    min(total - spill, band.high)
  } else {
    min(turbine, total)
  }

  Release { turbine: final_turbine, spill: total - final_turbine }
}

pub fn choose(asked: Release, turbine_flows: [Band], limits: Limits) -> Release {
  proved require are_rising(turbine_flows), covers(turbine_flows, 0)
  claim is_best(result, asked, turbine_flows, limits)

  // These say what a planner relies on, without trusting `faults`.
  claim if obeys_all(asked, turbine_flows, limits) { result == asked }
  claim every other: Release {
    if obeys_all(other, turbine_flows, limits) {
      obeys_all(result, turbine_flows, limits) and distance(result, asked) <= distance(other, asked)
    }
  }

  // A release only gets worse as its turbine flow moves away from the ideal, so the best is at the
  // nearest safe flow on one side or the other.
  ideal = best_in_band(Band { low: 0, high: limits.available }, asked, limits).turbine
  below = bands.highest_up_to(turbine_flows, ideal)
  lower = best_in_band(Band { low: below, high: below }, asked, limits)
  above = bands.lowest_from(turbine_flows, ideal) else return lower
  if above > limits.available { return lower }
  higher = best_in_band(Band { low: above, high: above }, asked, limits)
  if rank(higher, asked, limits) < rank(lower, asked, limits) { higher } else { lower }
}
