// Why what's proved of a step's bounds is also true of the planner's rules.
part of rules

// Each bound is the last flow that its rule permits, and the rest is this dam's.
pub spec fn Situation.is_bounded_by(self, constraints: Constraints) -> Bool {
  bounds = constraints.bounds
  gauge = constraints.gauge
  @litres_left(bounds.available) >= @dam.min_volume.units > @litres_left(bounds.available + 0.001)
    and @litres_left(bounds.surplus) <= @dam.max_volume.units
    and (bounds.surplus == 0 or @litres_left(bounds.surplus - 0.001) > @dam.max_volume.units)
    and constraints.turbine_flows == @powerhouse.flows
    and bounds.turbine_capacity == @powerhouse.capacity
    and bounds.max_spill == @in_force.max_spill
    and bounds.min_flow == @in_force.min_flow
    and bounds.levels.full == bounds.surplus
    and gauge.points == @dam.levels
    and gauge.step_seconds == @dam.step_seconds
    and gauge.min_volume == @dam.min_volume
    and gauge.water == @water
    and gauge.max_level == @in_force.max_level
    and gauge.min_level == @in_force.min_level
    and gauge.is_bounded_by(bounds.levels)
    and (if @dam.ramp_down_per_hour is none {
      bounds.ramp_floor == 0
    } else {
      @excess_fall(bounds.ramp_floor) == 0 and @excess_fall(bounds.ramp_floor - 0.001) > 0
    })
    and if bounds.ramp_ceiling is some(ceiling) {
      @excess_rise(ceiling) == 0 and @excess_rise(ceiling + 0.001) > 0
    } else {
      @dam.ramp_up_per_hour is none
    }
}

pub proof fn same_river(situation: Situation, constraints: Constraints, release: Release) {
  require situation.is_bounded_by(constraints)
  claim max(release.turbine + release.spill, constraints.bounds.surplus) == situation.river(release)
}

proof fn same_levels(situation: Situation, constraints: Constraints, total: Flow) {
  require situation.is_bounded_by(constraints), total >= 0

  spec drawn = constraints.bounds.levels.drawn(total.units)
  claim situation.litres_after(total) == constraints.gauge.litres_after(Flow.units(drawn))
  claim situation.passes_level(:upper, total) == (drawn < constraints.bounds.levels.floor.units)
  claim situation.passes_level(:lower, total) == (drawn > constraints.bounds.levels.ceiling.units)
}

// Coming closer to a level by flow is coming closer by volume.
proof fn same_order(situation: Situation, constraints: Constraints, a: Flow, b: Flow) {
  require situation.is_bounded_by(constraints), a >= 0, b >= 0
  claim (constraints.bounds.levels.drawn(a.units) < constraints.bounds.levels.drawn(b.units))
    == (situation.litres_after(a) > situation.litres_after(b))
  claim 0 <= situation.litres_after(a) <= situation.dam.max_volume.units

  // The first total leaves what the gauge reads for the flow that it draws.
  same_levels(situation, constraints, a)

  // So does the second. The prover can do without this, but a reader needs both.
  same_levels(situation, constraints, b)
}

pub proof fn same_rules(situation: Situation, constraints: Constraints) {
  require situation.is_bounded_by(constraints)
  claim every release: Release {
    obeys_all(release, constraints.turbine_flows, constraints.bounds) == situation.allows(release)
  } by {
    same_levels(situation, constraints, release.turbine + release.spill)
  }
}

pub proof fn same_breaches(situation: Situation, constraints: Constraints, release: Release) {
  require situation.is_bounded_by(constraints)

  claim every rule: Rule {
    breaches.breaks(rule, release, constraints) == situation.is_broken(rule, release)
  }

  claim every breach: Breach {
    if breaches.is_right(breach, release, constraints) { situation.is_true_of(breach, release) }
  }

  same_river(situation, constraints, release)
  same_levels(situation, constraints, release.turbine + release.spill)
  prove every rule: Rule {
    every flow: Flow {
      if rule.level is none {
        breaches.permits(rule, flow, constraints) == situation.permits(rule, flow)
      }
    }
  }
}

pub proof fn same_best(
  situation: Situation,
  constraints: Constraints,
  release: Release,
  asked: Release,
  applied: [Rule],
) {
  require situation.is_bounded_by(constraints)
  require is_best_under(applied, release, asked, constraints)
  claim situation.is_best(release, asked, applied)

  prove every other: Release {
    if situation.is_possible(other, applied) {
      situation.rank(release, asked, applied) <= situation.rank(other, asked, applied)
    }
  } by {
    same_breaches(situation, constraints, other)
    same_rank(situation, constraints, release, other, asked, applied)
  }
}

proof fn same_rank(
  situation: Situation,
  constraints: Constraints,
  better: Release,
  worse: Release,
  asked: Release,
  applied: [Rule],
) {
  require situation.is_bounded_by(constraints)
  require reasons.faults_under(applied, better, asked, constraints.bounds)
    <= reasons.faults_under(applied, worse, asked, constraints.bounds)
  claim situation.rank(better, asked, applied) <= situation.rank(worse, asked, applied)

  a = better.turbine + better.spill
  b = worse.turbine + worse.spill
  same_river(situation, constraints, better)
  same_levels(situation, constraints, a)
  same_levels(situation, constraints, b)
  same_order(situation, constraints, a, b)
  same_order(situation, constraints, b, a)
}

pub proof fn same_list(
  situation: Situation,
  constraints: Constraints,
  found: [Breach],
  release: Release,
) {
  require situation.is_bounded_by(constraints)
  require breaches.lists_breaches(found, release, constraints)
  claim situation.lists_breaches(found, release)

  same_breaches(situation, constraints, release)
}

proof fn allowances_add_up(per_hour: Flow, step_seconds: Int, first: Int, end: Int) {
  require first <= end
  claim range_list(first, end).sum(number => allowance(per_hour, step_seconds, number))
    == allowed_so_far(per_hour, step_seconds, end - 1)
      - allowed_so_far(per_hour, step_seconds, first - 1)
  decreases end - first

  if first < end { allowances_add_up(per_hour, step_seconds, first, end - 1) }
}
