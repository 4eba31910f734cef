// Which rules a release breaks, and by how much.
import ./bands { Band, covers }
import ./release { Limits, Release, is_possible, obeys_all }
import ./units { Flow }

// In order of priority. The first four never give way.
pub table Rule     | title: Str {
  water            | "available water"
  turbine_capacity | "turbine capacity"
  forbidden_range  | "forbidden range"
  spillway         | "spillway capacity"
  overflow         | "overflow"
  min_flow         | "minimum flow"
  ramp_down        | "ramp down"
  ramp_up          | "ramp up"
}

// `bound` is the nearest flow that the rule allows, and `by` is how far the release is from it.
pub data Breach { rule: Rule, bound: Flow, by: Flow }

pub fn capacity(turbine_flows: [Band]) -> Flow {
  proved require covers(turbine_flows, 0)
  claim covers(turbine_flows, result) and every band in turbine_flows { band.high <= result }

  (turbine_flows.max_by(band => band.high) else panic("turbines can always be off")).high
}

fn nearest_safe_flow(turbine_flows: [Band], flow: Flow) -> Flow {
  proved require covers(turbine_flows, 0), flow >= 0
  claim covers(turbine_flows, result)
  claim every other: Flow {
    if covers(turbine_flows, other) {
      (result.units - flow.units).abs() <= (other.units - flow.units).abs()
    }
  }

  var nearest: Flow = 0
  for band in turbine_flows {
    candidate = flow.clamp(band.low, band.high)
    if (candidate - flow).abs() < (nearest - flow).abs() { nearest = candidate }
  }

  nearest
}

fn at_least(rule: Rule, flow: Flow, bound: Flow) -> Breach? {
  if flow < bound { Breach { rule, bound, by: bound - flow } } else { none }
}

fn at_most(rule: Rule, flow: Flow, bound: Flow) -> Breach? {
  if flow > bound { Breach { rule, bound, by: flow - bound } } else { none }
}

fn Rule.check(self, release: Release, turbine_flows: [Band], limits: Limits) -> Breach? {
  proved require covers(turbine_flows, 0)
  claim (result is not none) == breaks(self, release, turbine_flows, limits)
  claim if result is some(breach) { breach.rule == self }
  claim if result is some(breach) and is_possible(release, turbine_flows, limits) {
    breach.by.units == miss(self, release, limits)
  }

  match self {
    :water => at_most(self, release.total(), limits.available)
    :turbine_capacity => at_most(self, release.turbine, capacity(turbine_flows))
    :forbidden_range => {
      if release.turbine > capacity(turbine_flows) { return none }
      safe = nearest_safe_flow(turbine_flows, release.turbine)
      at_least(self, release.turbine, safe) else at_most(self, release.turbine, safe)
    }
    :spillway => at_most(self, release.spill, try limits.max_spill)
    :overflow => at_least(self, release.total(), limits.surplus)
    :min_flow => at_least(self, limits.outflow(release), limits.min_flow)
    :ramp_down => at_least(self, limits.outflow(release), limits.ramp_floor)
    :ramp_up => at_most(self, limits.outflow(release), try limits.ramp_ceiling)
  }
}

// How far a possible release misses a rule, in litres a second. It's 0 or less if it doesn't.
pub spec fn miss(rule: Rule, release: Release, limits: Limits) -> Int {
  total = release.turbine.units + release.spill.units
  river = max(total, limits.surplus.units)
  match rule {
    :water | :turbine_capacity | :forbidden_range | :spillway => 0
    :overflow => river - total
    :min_flow => limits.min_flow.units - river
    :ramp_down => limits.ramp_floor.units - river
    :ramp_up => if limits.ramp_ceiling is some(ceiling) { river - ceiling.units } else { 0 }
  }
}

spec fn breaks(rule: Rule, release: Release, turbine_flows: [Band], limits: Limits) -> Bool {
  is_too_large = every band in turbine_flows { release.turbine > band.high }
  match rule {
    :water => release.turbine + release.spill > limits.available
    :turbine_capacity => is_too_large
    :forbidden_range => not is_too_large and not covers(turbine_flows, release.turbine)
    :spillway => limits.max_spill is some(most) and release.spill > most
    :overflow | :min_flow | :ramp_down | :ramp_up => miss(rule, release, limits) > 0
  }
}

// Lists the rules that a release breaks, most important first.
pub fn find(release: Release, turbine_flows: [Band], limits: Limits) -> List<Breach> {
  proved require covers(turbine_flows, 0)
  claim result.is_empty() == obeys_all(release, turbine_flows, limits)
  claim if is_possible(release, turbine_flows, limits) {
    (every breach in result { 0 < breach.by.units == miss(breach.rule, release, limits) })
      and every rule: Rule {
        if miss(rule, release, limits) > 0 {
          any breach in result { breach.rule == rule }
        }
      }
  }

  var found = List<Breach>()
  for rule in Rule.all {
    if rule.check(release, turbine_flows, limits) is some(breach) { found.push(breach) }
  }

  found
}
