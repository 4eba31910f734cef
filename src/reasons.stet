// Explains why a dam released what it did.
//
// The rules that a request breaks aren't the whole reason. A request of 70 under a ramp limit of 50
// becomes 40 if 50 is a forbidden flow. So we retrace the choice as a person would: mend what the
// request breaks, see what that breaks in turn, and go on until nothing new is broken.
import ./bands { Band, covers }
import ./breaches { Breach, breaks, is_right, lists_breaches }
import ./constraints { Constraints }
import ./release { LevelBounds, Bounds, Release, faults, is_possible, obeys_all }
import ./rules { Rule }

part proofs/reasons

// A release that was passed over, and the rules that stood in its way.
pub data Reason { release: Release, breaches: List<Breach> }

pub spec fn rules_named(reasons: [Reason]) -> [Rule] {
  reasons.flat_map(reason => reason.breaches.map(breach => breach.rule))
}

// Whether a release would be possible if only `rules` and the turbines' capacity applied.
pub spec fn is_possible_under(rules: [Rule], release: Release, constraints: Constraints) -> Bool {
  not breaks(:turbine_capacity, release, constraints)
    and not (rules.has(:water) and breaks(:water, release, constraints))
    and not (rules.has(:forbidden_range) and breaks(:forbidden_range, release, constraints))
    and not (rules.has(:spillway) and breaks(:spillway, release, constraints))
}

pub spec fn faults_under(
  rules: [Rule],
  release: Release,
  asked: Release,
  bounds: Bounds,
) -> (Int, Int, Int, Int, Int, Int, Int, Int, Int) {
  faults(release, asked, Bounds {
    ..bounds,
    surplus: if rules.has(:overflow) { bounds.surplus } else { 0 },
    min_flow: if rules.has(:min_flow) { bounds.min_flow } else { 0 },
    ramp_floor: if rules.has(:ramp_down) { bounds.ramp_floor } else { 0 },
    ramp_ceiling: if rules.has(:ramp_up) { bounds.ramp_ceiling } else { none },
    levels: LevelBounds {
      ..bounds.levels,
      floor: if rules.has(:max_level) { bounds.levels.floor } else { 0 },
      ceiling: if rules.has(:min_level) { bounds.levels.ceiling } else { bounds.levels.empty },
    },
  })
}

pub spec fn is_best_under(
  rules: [Rule],
  release: Release,
  asked: Release,
  constraints: Constraints,
) -> Bool {
  bounds = constraints.bounds
  is_possible_under(rules, release, constraints) and every other: Release {
    if is_possible_under(rules, other, constraints) {
      faults_under(rules, release, asked, bounds) <= faults_under(rules, other, asked, bounds)
    }
  }
}

// Returns the release that would be chosen if only `rules` and the turbines' capacity applied.
fn choose_under(rules: [Rule], asked: Release, constraints: Constraints) -> Release {
  claim is_best_under(rules, result, asked, constraints)

  bounds = constraints.bounds
  capacity = bounds.turbine_capacity

  // `available` can't be none, so `plenty` stands in for unlimited water. It's enough for full
  // turbines and the spill that was asked for, and for any floor: the surplus is within
  // `available`, and a level never calls for more than `empty`.
  plenty = max(bounds.available, bounds.levels.empty)
    + capacity
    + asked.spill
    + max(bounds.min_flow, bounds.ramp_floor)
  relaxed = Bounds {
    available: if rules.has(:water) { bounds.available } else { plenty },
    surplus: if rules.has(:overflow) { bounds.surplus } else { 0 },
    turbine_capacity: capacity,
    max_spill: if rules.has(:spillway) { bounds.max_spill } else { none },
    min_flow: if rules.has(:min_flow) { bounds.min_flow } else { 0 },
    ramp_floor: if rules.has(:ramp_down) { bounds.ramp_floor } else { 0 },
    ramp_ceiling: if rules.has(:ramp_up) { bounds.ramp_ceiling } else { none },
    levels: LevelBounds {
      ..bounds.levels,
      floor: if rules.has(:max_level) { bounds.levels.floor } else { 0 },
      ceiling: if rules.has(:min_level) { bounds.levels.ceiling } else { bounds.levels.empty },
    },
  }

  best = if rules.has(:forbidden_range) {
    release.choose(asked, constraints.turbine_flows, relaxed)
  } else {
    release.choose(asked, [Band { low: 0, high: capacity }], relaxed)
  }

  // A release of more than `plenty` would be better with less spill.
  prove every other: Release {
    if is_possible_under(rules, other, constraints) {
      faults_under(rules, best, asked, bounds) <= faults_under(rules, other, asked, bounds)
    }
  } by {
    spec trimmed = Release { ..other, spill: min(other.spill, relaxed.available - other.turbine) }

    // The prover can do without these two, but they're the argument. `trimmed` is within `plenty`,
    // so it was among the releases that `best` was chosen from.
    prove faults(best, asked, relaxed) <= faults(trimmed, asked, relaxed)

    // And the spill that was trimmed was of no use.
    prove faults(trimmed, asked, relaxed) <= faults(other, asked, relaxed)
  }

  best
}

// The first reason is about the request. Each later one is about the nearest release that mends
// what came before, and names only the rules that are new.
pub fn explain(asked: Release, constraints: Constraints) -> List<Reason> {
  claim result.is_empty() == obeys_all(asked, constraints.turbine_flows, constraints.bounds)
  claim if result.first() is some(first) { first.release == asked and first.breaches.size > 0 }

  // All that's said is true, and all that the request breaks is said.
  claim every reason in result {
    every breach in reason.breaches { is_right(breach, reason.release, constraints) }
  }

  claim if result.first() is some(first) { lists_breaches(first.breaches, asked, constraints) }

  // The rules that are named are enough: with no others, the same release would be the best.
  claim every chosen: Release {
    if release.is_best(chosen, asked, constraints.turbine_flows, constraints.bounds) {
      is_best_under(rules_named(result), chosen, asked, constraints)
    }
  }

  claim terminates

  var broken = breaches.find(asked, constraints)
  if broken.is_empty() { return [] }

  var reasons: List<Reason> = [Reason { release: asked, breaches: broken }], known = List<Rule>()
  loop {
    invariant rules_named(reasons) == known + broken.map(breach => breach.rule)
    invariant broken.size > 0 and every breach in broken { not known.has(breach.rule) }
    decreases rules_left(known)

    spec before = known
    known.append(broken.map(breach => breach.rule))
    proof fewer_rules_are_left(before, known, broken[0].rule)

    mended = choose_under(known, asked, constraints)
    broken = breaches.find(mended, constraints).filter(breach => not known.has(breach.rule))
    if broken.is_empty() {
      proof nothing_else_matters(known, mended, asked, constraints)
      return reasons
    }

    reasons.push(Reason { release: mended, breaches: broken })
  }
}
