// Explains why a dam released what it did.
//
// The rules that a request breaks aren't the whole reason. A request of 70 under a ramp limit of 50
// becomes 40 if 50 is a forbidden flow. So we retrace the choice as a person would: mend what the
// request breaks, see what that breaks in turn, and go on until nothing new is broken.
import ./bands { Band, covers }
import ./breaches { Breach, Rule, breaks, is_right, names }
import ./release { Limits, Release, obeys_all }

// A release that was passed over, and the rules that stood in its way.
pub data Reason { release: Release, breaches: List<Breach> }

// Returns the release that would be chosen if only `rules` and the turbines' capacity applied.
fn choose_under(rules: [Rule], asked: Release, turbine_flows: [Band], limits: Limits) -> Release {
  proved require covers(turbine_flows, 0)

  capacity = breaches.capacity(turbine_flows)
  plenty = limits.available + capacity + asked.spill + max(limits.min_flow, limits.ramp_floor)
  relaxed = Limits {
    available: if rules.has(:water) { limits.available } else { plenty },
    surplus: if rules.has(:overflow) { limits.surplus } else { 0 },
    max_spill: if rules.has(:spillway) { limits.max_spill } else { none },
    min_flow: if rules.has(:min_flow) { limits.min_flow } else { 0 },
    ramp_floor: if rules.has(:ramp_down) { limits.ramp_floor } else { 0 },
    ramp_ceiling: if rules.has(:ramp_up) { limits.ramp_ceiling } else { none },
  }

  if rules.has(:forbidden_range) { return release.choose(asked, turbine_flows, relaxed) }
  release.choose(asked, [Band { low: 0, high: capacity }], relaxed)
}

// The first reason is about the request. Each later one is about the nearest release that mends
// what came before, and names only the rules that are new.
pub fn explain(asked: Release, turbine_flows: [Band], limits: Limits) -> List<Reason> {
  proved require covers(turbine_flows, 0)
  claim result.is_empty() == obeys_all(asked, turbine_flows, limits)
  claim if result.first() is some(first) { first.release == asked and first.breaches.size > 0 }

  // All that's said is true, and all that the request breaks is said.
  claim every reason in result {
    every breach in reason.breaches { is_right(breach, reason.release, turbine_flows, limits) }
  }

  claim if result.first() is some(first) {
    every rule: Rule {
      names(first.breaches, rule) == breaks(rule, asked, turbine_flows, limits)
    }
  }

  var broken = breaches.find(asked, turbine_flows, limits)
  if broken.is_empty() { return [] }

  var reasons: List<Reason> = [Reason { release: asked, breaches: broken }], known = List<Rule>()
  loop {
    known.append(broken.map(breach => breach.rule))
    mended = choose_under(known, asked, turbine_flows, limits)
    broken =
      breaches.find(mended, turbine_flows, limits).filter(breach => not known.has(breach.rule))
    if broken.is_empty() { return reasons }
    reasons.push(Reason { release: mended, breaches: broken })
  }
}
