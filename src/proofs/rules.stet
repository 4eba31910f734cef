// Why what's proved of a step's bounds is also true of the planner's rules.
part of rules

// Each bound is the last flow that its rule permits.
pub spec fn Situation.is_bounded_by(self, limits: Limits) -> Bool {
  @litres_left(limits.available) >= @dam.min_volume.units > @litres_left(limits.available + 0.001)
    and @litres_left(limits.surplus) <= @dam.max_volume.units
    and (limits.surplus == 0 or @litres_left(limits.surplus - 0.001) > @dam.max_volume.units)
    and limits.turbine_capacity == @powerhouse.capacity
    and limits.max_spill == @in_force.max_spill
    and limits.min_flow == @in_force.min_flow
    and (if @dam.ramp_down_per_hour is none {
      limits.ramp_floor == 0
    } else {
      @excess_fall(limits.ramp_floor) == 0 and @excess_fall(limits.ramp_floor - 0.001) > 0
    })
    and if limits.ramp_ceiling is some(ceiling) {
      @excess_rise(ceiling) == 0 and @excess_rise(ceiling + 0.001) > 0
    } else {
      @dam.ramp_up_per_hour is none
    }
}

spec fn Situation.gauge(self) -> Gauge { @dam.gauge(@in_force, @water) }

pub proof fn same_river(situation: Situation, limits: Limits, release: Release) {
  require situation.is_bounded_by(limits)
  claim max(release.turbine + release.spill, limits.surplus) == situation.river(release)
}

pub proof fn same_rules(situation: Situation, limits: Limits) {
  require situation.is_bounded_by(limits)
  claim every release: Release {
    obeys_all(release, situation.powerhouse.flows, limits) == situation.allows(release)
  }
}

pub proof fn same_breaches(situation: Situation, limits: Limits, release: Release) {
  require situation.is_bounded_by(limits)

  spec turbine_flows = situation.powerhouse.flows
  claim every rule: Rule {
    breaches.breaks(rule, release, turbine_flows, limits) == situation.is_broken(rule, release)
  }

  claim every breach: Breach {
    if breaches.is_right(breach, release, turbine_flows, limits, situation.gauge()) {
      situation.is_true_of(breach, release)
    }
  }

  same_river(situation, limits, release)
  prove every rule: Rule {
    every flow: Flow {
      breaches.permits(rule, flow, turbine_flows, limits) == situation.permits(rule, flow)
    }
  }
}

pub proof fn same_best(
  situation: Situation,
  limits: Limits,
  release: Release,
  asked: Release,
  applied: [Rule],
) {
  require situation.is_bounded_by(limits)
  require is_best_under(applied, release, asked, situation.powerhouse.flows, limits)
  claim situation.is_best(release, asked, applied)

  same_breaches(situation, limits, release)
  prove every other: Release {
    if situation.is_possible(other, applied) {
      situation.rank(release, asked, applied) <= situation.rank(other, asked, applied)
    }
  }
}

pub proof fn same_list(situation: Situation, limits: Limits, found: [Breach], release: Release) {
  require situation.is_bounded_by(limits)
  require breaches.lists_breaches(
    found,
    release,
    situation.powerhouse.flows,
    limits,
    situation.gauge(),
  )
  claim situation.lists_breaches(found, release)

  same_breaches(situation, limits, release)
}

proof fn allowances_add_up(per_hour: Flow, step_seconds: Int, first: Int, end: Int) {
  require first <= end
  claim range_list(first, end).sum(number => allowance(per_hour, step_seconds, number))
    == allowed_so_far(per_hour, step_seconds, end - 1)
      - allowed_so_far(per_hour, step_seconds, first - 1)
  decreases end - first

  if first < end { allowances_add_up(per_hour, step_seconds, first, end - 1) }
}
