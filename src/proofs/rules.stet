// Why what's proved of a step's bounds is also true of the planner's rules.
part of rules

// Each bound is the last flow that its rule permits.
pub spec fn Situation.is_bounded_by(self, limits: Limits) -> Bool {
  @litres_left(limits.available) >= @dam.min_volume.units > @litres_left(limits.available + 0.001)
    and @litres_left(limits.surplus) <= @dam.max_volume.units
    and (limits.surplus == 0 or @litres_left(limits.surplus - 0.001) > @dam.max_volume.units)
    and limits.max_spill == @dam.max_spill
    and limits.min_flow == @dam.min_flow
    and (if @dam.ramp_down_per_hour is none {
      limits.ramp_floor == 0
    } else {
      @excess_fall(limits.ramp_floor) == 0 and @excess_fall(limits.ramp_floor - 0.001) > 0
    })
    and if limits.ramp_ceiling is some(ceiling) {
      @excess_rise(ceiling) == 0 and @excess_rise(ceiling + 0.001) > 0
    } else {
      @dam.ramp_up_per_hour is none
    }
}

proof fn same_water(situation: Situation, limits: Limits, flow: Flow) {
  require situation.is_bounded_by(limits), flow >= 0
  claim (flow <= limits.available)
    == (situation.litres_left(flow) >= situation.dam.min_volume.units)
  claim (flow >= limits.surplus) == (situation.litres_left(flow) <= situation.dam.max_volume.units)
}

pub proof fn same_river(situation: Situation, limits: Limits, release: Release) {
  require situation.is_bounded_by(limits)
  claim max(release.turbine + release.spill, limits.surplus) == situation.river(release)

  same_water(situation, limits, release.turbine + release.spill)
  same_water(situation, limits, situation.river(release))
  if situation.river(release) > release.turbine + release.spill {
    same_water(situation, limits, situation.river(release) - 0.001)
  }
}

proof fn same_permits(situation: Situation, limits: Limits, rule: Rule, flow: Flow) {
  require situation.is_bounded_by(limits)
  claim breaches.permits(rule, flow, situation.dam.powerhouse.flows, limits)
    == situation.permits(rule, flow)

  if flow >= 0 { same_water(situation, limits, flow) }
}

pub proof fn same_rules(situation: Situation, limits: Limits) {
  require situation.is_bounded_by(limits)
  claim every release: Release {
    obeys_all(release, situation.dam.powerhouse.flows, limits) == situation.allows(release)
  } by {
    same_water(situation, limits, release.turbine + release.spill)
  }
}

pub proof fn same_breaches(situation: Situation, limits: Limits, release: Release) {
  require situation.is_bounded_by(limits)

  spec turbine_flows = situation.dam.powerhouse.flows
  claim every rule: Rule {
    breaches.breaks(rule, release, turbine_flows, limits) == situation.is_broken(rule, release)
  }

  claim every breach: Breach {
    if breaches.is_right(breach, release, turbine_flows, limits) {
      situation.is_true_of(breach, release)
    }
  }

  same_river(situation, limits, release)
  prove every rule: Rule {
    every flow: Flow {
      breaches.permits(rule, flow, turbine_flows, limits) == situation.permits(rule, flow)
    }
  } by {
    same_permits(situation, limits, rule, flow)
  }

  prove every rule: Rule {
    breaches.breaks(rule, release, turbine_flows, limits) == situation.is_broken(rule, release)
  } by {
    same_permits(situation, limits, rule, judged_flow(rule, release, situation.river(release)))
  }
}

proof fn same_ramps(situation: Situation, limits: Limits, a: Flow, b: Flow) {
  require situation.is_bounded_by(limits), a >= 0, b >= 0
  claim (situation.excess_fall(a) <= situation.excess_fall(b)) == (a >= b or a >= limits.ramp_floor)
  claim (situation.excess_rise(a) <= situation.excess_rise(b))
    == (a <= b or a <= (limits.ramp_ceiling else a))
}

proof fn same_order(
  situation: Situation,
  limits: Limits,
  a: Release,
  b: Release,
  asked: Release,
  applied: [Rule],
) {
  require situation.is_bounded_by(limits)
  require faults_under(applied, a, asked, limits) <= faults_under(applied, b, asked, limits)
  claim situation.rank(a, asked, applied) <= situation.rank(b, asked, applied)

  same_river(situation, limits, a)
  same_river(situation, limits, b)
  river_a = if applied.has(:overflow) { situation.river(a) } else { a.turbine + a.spill }
  river_b = if applied.has(:overflow) { situation.river(b) } else { b.turbine + b.spill }
  same_ramps(situation, limits, river_a, river_b)
  same_ramps(situation, limits, river_b, river_a)
}

pub proof fn same_best(
  situation: Situation,
  limits: Limits,
  release: Release,
  asked: Release,
  applied: [Rule],
) {
  require situation.is_bounded_by(limits)
  require is_best_under(applied, release, asked, situation.dam.powerhouse.flows, limits)
  claim situation.is_best(release, asked, applied)

  same_breaches(situation, limits, release)
  prove every other: Release {
    if situation.is_possible(other, applied) {
      situation.rank(release, asked, applied) <= situation.rank(other, asked, applied)
    }
  } by {
    same_breaches(situation, limits, other)
    same_order(situation, limits, release, other, asked, applied)
  }
}

pub proof fn same_list(situation: Situation, limits: Limits, found: [Breach], release: Release) {
  require situation.is_bounded_by(limits)
  require breaches.lists_breaches(found, release, situation.dam.powerhouse.flows, limits)
  claim situation.lists_breaches(found, release)

  same_breaches(situation, limits, release)
}
