// Which rules a release breaks, and by how much.
import ./bands { Band, are_rising, covers }
import ./gauge { Gauge }
import ./lines { Side }
import ./release { Limits, Release, obeys_all }
import ./turbines { are_turbine_flows }
import ./units { Amount, Flow, Metres }

// In order of priority. The first four never give way.
pub table Rule     | title: Str          | level: Side? {
  water            | "available water"   | none
  turbine_capacity | "turbine capacity"  | none
  forbidden_range  | "forbidden range"   | none
  spillway         | "spillway capacity" | none
  overflow         | "overflow"          | none
  min_flow         | "minimum flow"      | none
  ramp_down        | "ramp down"         | none
  ramp_up          | "ramp up"           | none
  max_level        | "maximum level"     | :upper
  min_level        | "minimum level"     | :lower
}

// `bound` is the nearest flow that the rule allows, and `by` is how far the release is from it.
// For a level, they're the limit and how far past it the release leaves the reservoir.
pub data Breach { rule: Rule, bound: Amount, by: Amount }

fn flow_breach(rule: Rule, bound: Flow, by: Flow) -> Breach {
  Breach { rule, bound: Amount.units(bound.units), by: Amount.units(by.units) }
}

fn level_breach(rule: Rule, side: Side, river: Flow, gauge: Gauge) -> Breach {
  (limit, by) = gauge.measure(side, river)
  Breach { rule, bound: Amount.units(limit.units), by: Amount.units(by.units) }
}

fn nearest_safe_flow(turbine_flows: [Band], flow: Flow) -> Flow {
  proved require are_rising(turbine_flows), covers(turbine_flows, 0), flow >= 0
  claim covers(turbine_flows, result)
  claim every other: Flow {
    if covers(turbine_flows, other) {
      (result.units - flow.units).abs() <= (other.units - flow.units).abs()
    }
  }

  below = bands.highest_up_to(turbine_flows, flow)
  above = bands.lowest_from(turbine_flows, flow) else return below
  if above - flow < flow - below { above } else { below }
}

fn at_least(rule: Rule, flow: Flow, bound: Flow) -> Breach? {
  if flow < bound { flow_breach(rule, bound, bound - flow) } else { none }
}

fn at_most(rule: Rule, flow: Flow, bound: Flow) -> Breach? {
  if flow > bound { flow_breach(rule, bound, flow - bound) } else { none }
}

fn Rule.check(
  self,
  release: Release,
  turbine_flows: [Band],
  limits: Limits,
  gauge: Gauge,
) -> Breach? {
  proved require are_turbine_flows(turbine_flows, limits.turbine_capacity)
  claim (result is not none) == breaks(self, release, turbine_flows, limits)
  claim if result is some(breach) {
    breach.rule == self and is_right(breach, release, turbine_flows, limits, gauge)
  }

  match self {
    :water => at_most(self, release.total(), limits.available)
    :turbine_capacity => at_most(self, release.turbine, limits.turbine_capacity)
    :forbidden_range => {
      if release.turbine > limits.turbine_capacity { return none }
      safe = nearest_safe_flow(turbine_flows, release.turbine)
      at_least(self, release.turbine, safe) else at_most(self, release.turbine, safe)
    }
    :spillway => at_most(self, release.spill, try limits.max_spill)
    :overflow => at_least(self, release.total(), limits.surplus)
    :min_flow => at_least(self, limits.outflow(release), limits.min_flow)
    :ramp_down => at_least(self, limits.outflow(release), limits.ramp_floor)
    :ramp_up => at_most(self, limits.outflow(release), try limits.ramp_ceiling)
    :max_level => {
      if limits.levels.too_little(release.total()) == 0 { return none }
      level_breach(self, :upper, limits.outflow(release), gauge)
    }
    :min_level => {
      if limits.levels.too_much(release.total()) == 0 { return none }
      level_breach(self, :lower, limits.outflow(release), gauge)
    }
  }
}

// The flow that a rule looks at. `river` is the release and any overflow.
pub spec fn judged_flow(rule: Rule, release: Release, river: Flow) -> Flow {
  match rule {
    :water | :overflow | :max_level | :min_level => release.turbine + release.spill
    :turbine_capacity | :forbidden_range => release.turbine
    :spillway => release.spill
    :min_flow | :ramp_down | :ramp_up => river
  }
}

// Whether a rule would be kept, if the flow that it looks at were `flow`.
pub spec fn permits(rule: Rule, flow: Flow, turbine_flows: [Band], limits: Limits) -> Bool {
  flow >= 0 and match rule {
    :water => flow <= limits.available
    :turbine_capacity => flow <= limits.turbine_capacity
    :forbidden_range => covers(turbine_flows, flow)
    :spillway => if limits.max_spill is some(most) { flow <= most }
    :overflow => flow >= limits.surplus
    :min_flow => flow >= limits.min_flow
    :ramp_down => flow >= limits.ramp_floor
    :ramp_up => if limits.ramp_ceiling is some(ceiling) { flow <= ceiling }
    :max_level => limits.levels.drawn(flow.units) >= limits.levels.floor.units
    :min_level => limits.levels.drawn(flow.units) <= limits.levels.ceiling.units
  }
}

// A flow that's more than the turbines can take isn't also in a forbidden range.
pub spec fn breaks(rule: Rule, release: Release, turbine_flows: [Band], limits: Limits) -> Bool {
  if rule is :forbidden_range and release.turbine > limits.turbine_capacity { return false }
  river = max(release.turbine + release.spill, limits.surplus)
  not permits(rule, judged_flow(rule, release, river), turbine_flows, limits)
}

// The rule is broken, `bound` is the nearest flow that would keep it, and `by` is the difference.
// For a level, they're what the gauge reads.
pub spec fn is_right(
  breach: Breach,
  release: Release,
  turbine_flows: [Band],
  limits: Limits,
  gauge: Gauge,
) -> Bool {
  river = max(release.turbine + release.spill, limits.surplus)
  judged = judged_flow(breach.rule, release, river)
  if breach.rule.level is some(side) {
    return not permits(breach.rule, judged, turbine_flows, limits)
      and gauge.reads(Metres.units(breach.bound.units), Metres.units(breach.by.units), side, river)
  }

  0 < breach.by.units == (judged.units - breach.bound.units).abs()
    and permits(breach.rule, Flow.units(breach.bound.units), turbine_flows, limits)
    and every flow: Flow {
      if permits(breach.rule, flow, turbine_flows, limits) {
        (judged.units - flow.units).abs() >= breach.by.units
      }
    }
}

pub spec fn names(found: [Breach], rule: Rule) -> Bool {
  any breach in found { breach.rule == rule }
}

pub spec fn is_in_order(found: [Breach]) -> Bool {
  every at in 1..found.size { Int(found[at - 1].rule) < Int(found[at].rule) }
}

// `found` has each rule that the release breaks, once and in order of priority, and no other.
pub spec fn lists_breaches(
  found: [Breach],
  release: Release,
  turbine_flows: [Band],
  limits: Limits,
  gauge: Gauge,
) -> Bool {
  (every rule: Rule {
    names(found, rule) == breaks(rule, release, turbine_flows, limits)
  })
    and (every breach in found { is_right(breach, release, turbine_flows, limits, gauge) })
    and is_in_order(found)
}

// Lists the rules that a release breaks, most important first.
pub fn find(release: Release, turbine_flows: [Band], limits: Limits, gauge: Gauge) -> List<Breach> {
  proved require are_turbine_flows(turbine_flows, limits.turbine_capacity)
  claim result.is_empty() == obeys_all(release, turbine_flows, limits)
  claim lists_breaches(result, release, turbine_flows, limits, gauge)

  var found = List<Breach>()
  for rule in Rule.all {
    if rule.check(release, turbine_flows, limits, gauge) is some(breach) { found.push(breach) }
  }

  found
}
