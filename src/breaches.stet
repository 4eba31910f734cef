// Which rules a release breaks, and by how much.
import ./bands { Band, are_rising, covers }
import ./constraints { Constraints }
import ./gauge { Gauge }
import ./lines { Side }
import ./release { Release, obeys_all }
import ./rules { Rule }
import ./units { Amount, Flow, Metres }

// `bound` is the nearest flow that the rule allows, and `by` is how far the release is from it.
// For a level, they're the limit and how far past it the release leaves the reservoir.
pub data Breach { rule: Rule, bound: Amount, by: Amount }

fn flow_breach(rule: Rule, bound: Flow, by: Flow) -> Breach {
  Breach { rule, bound: Amount.units(bound.units), by: Amount.units(by.units) }
}

fn level_breach(rule: Rule, side: Side, river: Flow, gauge: Gauge) -> Breach {
  (limit, by) = gauge.measure(side, river)
  Breach { rule, bound: Amount.units(limit.units), by: Amount.units(by.units) }
}

fn nearest_safe_flow(turbine_flows: [Band], flow: Flow) -> Flow {
  proved require are_rising(turbine_flows), covers(turbine_flows, 0), flow >= 0
  claim covers(turbine_flows, result)
  claim every other: Flow {
    if covers(turbine_flows, other) {
      (result.units - flow.units).abs() <= (other.units - flow.units).abs()
    }
  }

  below = bands.highest_up_to(turbine_flows, flow)
  above = bands.lowest_from(turbine_flows, flow) else return below
  if above - flow < flow - below { above } else { below }
}

fn at_least(rule: Rule, flow: Flow, bound: Flow) -> Breach? {
  if flow < bound { flow_breach(rule, bound, bound - flow) } else { none }
}

fn at_most(rule: Rule, flow: Flow, bound: Flow) -> Breach? {
  if flow > bound { flow_breach(rule, bound, flow - bound) } else { none }
}

fn breach_of(rule: Rule, release: Release, constraints: Constraints) -> Breach? {
  claim (result is not none) == breaks(rule, release, constraints)
  claim if result is some(breach) {
    breach.rule == rule and is_right(breach, release, constraints)
  }

  bounds = constraints.bounds
  match rule {
    :water => at_most(rule, release.total(), bounds.available)
    :turbine_capacity => at_most(rule, release.turbine, bounds.turbine_capacity)
    :forbidden_range => {
      if release.turbine > bounds.turbine_capacity { return none }
      safe = nearest_safe_flow(constraints.turbine_flows, release.turbine)
      at_least(rule, release.turbine, safe) else at_most(rule, release.turbine, safe)
    }
    :spillway => at_most(rule, release.spill, try bounds.max_spill)
    :overflow => at_least(rule, release.total(), bounds.surplus)
    :min_flow => at_least(rule, bounds.outflow(release), bounds.min_flow)
    :ramp_down => at_least(rule, bounds.outflow(release), bounds.ramp_floor)
    :ramp_up => at_most(rule, bounds.outflow(release), try bounds.ramp_ceiling)
    :max_level => {
      if bounds.levels.too_little(release.total()) == 0 { return none }
      level_breach(rule, :upper, bounds.outflow(release), constraints.gauge)
    }
    :min_level => {
      if bounds.levels.too_much(release.total()) == 0 { return none }
      level_breach(rule, :lower, bounds.outflow(release), constraints.gauge)
    }
  }
}

// The flow that a rule looks at. `river` is the release and any overflow.
pub spec fn judged_flow(rule: Rule, release: Release, river: Flow) -> Flow {
  match rule {
    :water | :overflow | :max_level | :min_level => release.turbine + release.spill
    :turbine_capacity | :forbidden_range => release.turbine
    :spillway => release.spill
    :min_flow | :ramp_down | :ramp_up => river
  }
}

// Whether a rule would be kept, if the flow that it looks at were `flow`.
pub spec fn permits(rule: Rule, flow: Flow, constraints: Constraints) -> Bool {
  bounds = constraints.bounds
  flow >= 0 and match rule {
    :water => flow <= bounds.available
    :turbine_capacity => flow <= bounds.turbine_capacity
    :forbidden_range => covers(constraints.turbine_flows, flow)
    :spillway => if bounds.max_spill is some(most) { flow <= most }
    :overflow => flow >= bounds.surplus
    :min_flow => flow >= bounds.min_flow
    :ramp_down => flow >= bounds.ramp_floor
    :ramp_up => if bounds.ramp_ceiling is some(ceiling) { flow <= ceiling }
    :max_level => bounds.levels.drawn(flow.units) >= bounds.levels.floor.units
    :min_level => bounds.levels.drawn(flow.units) <= bounds.levels.ceiling.units
  }
}

// A flow that's more than the turbines can take isn't also in a forbidden range.
pub spec fn breaks(rule: Rule, release: Release, constraints: Constraints) -> Bool {
  bounds = constraints.bounds
  if rule is :forbidden_range and release.turbine > bounds.turbine_capacity { return false }
  river = max(release.turbine + release.spill, bounds.surplus)
  not permits(rule, judged_flow(rule, release, river), constraints)
}

// The rule is broken, `bound` is the nearest flow that would keep it, and `by` is the difference.
// For a level, they're what the gauge reads.
pub spec fn is_right(breach: Breach, release: Release, constraints: Constraints) -> Bool {
  river = max(release.turbine + release.spill, constraints.bounds.surplus)
  judged = judged_flow(breach.rule, release, river)
  if breach.rule.level is some(side) {
    (limit, by) = (Metres.units(breach.bound.units), Metres.units(breach.by.units))
    return not permits(breach.rule, judged, constraints)
      and constraints.gauge.reads(limit, by, side, river)
  }

  0 < breach.by.units == (judged.units - breach.bound.units).abs()
    and permits(breach.rule, Flow.units(breach.bound.units), constraints)
    and every flow: Flow {
      if permits(breach.rule, flow, constraints) {
        (judged.units - flow.units).abs() >= breach.by.units
      }
    }
}

pub spec fn names(found: [Breach], rule: Rule) -> Bool {
  any breach in found { breach.rule == rule }
}

pub spec fn is_in_order(found: [Breach]) -> Bool {
  every at in 1..found.size { Int(found[at - 1].rule) < Int(found[at].rule) }
}

// `found` has each rule that the release breaks, once and in order of priority, and no other.
pub spec fn lists_breaches(found: [Breach], release: Release, constraints: Constraints) -> Bool {
  (every rule: Rule { names(found, rule) == breaks(rule, release, constraints) })
    and (every breach in found { is_right(breach, release, constraints) })
    and is_in_order(found)
}

// Lists the rules that a release breaks, most important first.
pub fn find(release: Release, constraints: Constraints) -> List<Breach> {
  claim result.is_empty() == obeys_all(release, constraints.turbine_flows, constraints.bounds)
  claim lists_breaches(result, release, constraints)

  var found = List<Breach>()
  for rule in Rule.all {
    if breach_of(rule, release, constraints) is some(breach) { found.push(breach) }
  }

  found
}
