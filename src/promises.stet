// What's promised of each step in a run. `chain.run_all` is proved to keep all of it.
import ./breaches { names }
import ./calendar { InForce, is_level_passed }
import ./dam { Dam, Step }
import ./outages { is_without }
import ./reasons { rules_named }
import ./release { Release, distance }
import ./rules { Rule, Situation }
import ./tables { is_level_of, is_power_of }
import ./turbines { Powerhouse }
import ./units { Flow, Metres, Volume }

// Each step starts with the water that the one before it left, and from what really flowed then.
pub spec fn are_right_steps(dam: Dam, steps: [Step]) -> Bool {
  every at, step in steps {
    if at == 0 {
      is_right_step(dam, step, 1, dam.initial_volume, dam.river.earlier_flow)
    } else {
      is_right_step(dam, step, at + 1, steps[at - 1].volume, steps[at - 1].outflow)
    }
  }
}

pub spec fn is_right_step(
  dam: Dam,
  step: Step,
  step_number: Int,
  stored: Volume,
  previous_outflow: Flow,
) -> Bool {
  opaque

  gathered = stored + step.arrival + Volume.units(step.planned.inflow.units * dam.step_seconds)
  water = gathered - Volume.units(step.withdrawn.units * dam.step_seconds)
  any in_force: InForce {
    any powerhouse: Powerhouse {
      keeps_promises(
        step,
        Situation { dam, step_number, in_force, powerhouse, water, previous_outflow },
        stored,
      )
    }
  }
}

// The situation has the limits that the dam's rows give for this step, and the step is judged by
// them.
pub spec fn keeps_promises(step: Step, situation: Situation, stored: Volume) -> Bool {
  opaque

  dam = situation.dam
  situation.in_force.is_right_for(dam, situation.step_number)
    and is_without(situation.powerhouse, dam.powerhouse.turbines, situation.in_force.turbines_out)
    and keeps_water(step, situation)
    and withdraws_first(step, dam)
    and runs_turbines_safely(step, dam)
    and keeps_outages(step, dam, situation.step_number)
    and is_well_chosen(step, situation)
    and reports_failures(step, situation)
    and reports_levels(step, dam, situation.step_number)
    and is_explained(step, situation)
    and has_right_levels(step, dam, stored)
    and has_right_power(step, dam)
}

// No water is lost or invented, and none overflows that the reservoir could hold.
pub spec fn keeps_water(step: Step, situation: Situation) -> Bool {
  step.outflow == step.released.turbine + step.released.spill + step.overflow
    and step.outflow == situation.river(step.released)
    and step.overflow >= 0
    and step.volume.units == situation.litres_left(step.outflow)
    and situation.dam.min_volume <= step.volume <= situation.dam.max_volume
}

// A canal never gets more than it asked for. It gets less only if nothing went down the river, and
// the reservoir hasn't another litre a second to give.
pub spec fn withdraws_first(step: Step, dam: Dam) -> Bool {
  0 <= step.withdrawn <= step.planned.withdrawal
    and if step.withdrawn < step.planned.withdrawal {
      step.outflow == 0 and step.volume.units - dam.step_seconds < dam.min_volume.units
    }
}

pub spec fn runs_turbines_safely(step: Step, dam: Dam) -> Bool {
  dam.powerhouse.is_safe_sharing(step.shares) and step.shares.sum() == step.released.turbine
}

// A turbine that's out takes no water, whatever else holds. A share of 0 gives no power.
pub spec fn keeps_outages(step: Step, dam: Dam, step_number: Int) -> Bool {
  every place, share in step.shares {
    every outage in dam.limits.outages {
      if outage.place == place and outage.from <= step_number <= outage.to { share == 0 }
    }
  }
}

// The release is the best by priority. The second half doesn't depend on that order: if any release
// obeys every rule then this one does, and none that does is nearer to the request.
pub spec fn is_well_chosen(step: Step, situation: Situation) -> Bool {
  asked = step.planned.asked
  situation.is_best(step.released, asked, Rule.all) and every other: Release {
    if situation.allows(other) {
      situation.allows(step.released) and distance(step.released, asked) <= distance(other, asked)
    }
  }
}

pub spec fn reports_failures(step: Step, situation: Situation) -> Bool {
  step.failures.is_empty() == situation.allows(step.released)
    and situation.lists_breaches(step.failures, step.released)
}

// A level fails just when the step ends beyond a row that's in force, whichever row holds.
pub spec fn reports_levels(step: Step, dam: Dam, step_number: Int) -> Bool {
  names(step.failures, :max_level) == is_level_passed(dam, :upper, step_number, step.volume)
    and names(step.failures, :min_level) == is_level_passed(dam, :lower, step_number, step.volume)
}

// The first reason has all that the request breaks, every reason is true, and the release would be
// the same if the rules that they don't name were dropped.
pub spec fn is_explained(step: Step, situation: Situation) -> Bool {
  asked = step.planned.asked
  (if step.reasons.first() is some(first) {
    first.release == asked
      and first.breaches.size > 0
      and situation.lists_breaches(first.breaches, asked)
  } else {
    step.released == asked and situation.allows(asked)
  })
    and (every reason in step.reasons {
      every breach in reason.breaches { situation.is_true_of(breach, reason.release) }
    })
    and situation.is_best(step.released, asked, rules_named(step.reasons))
}

// The level is that at the end of the step. The head is that of the mean volume, in whole litres.
pub spec fn has_right_levels(step: Step, dam: Dam, stored: Volume) -> Bool {
  mean = Volume.units((stored.units + step.volume.units).floor_div(2))
  is_level_of(step.level, step.volume, dam.levels)
    and is_level_of(dam.tailwater_level + step.head, mean, dam.levels)
}

// Turbines that take no water give no energy, and energy is power times the hours in the step.
pub spec fn has_right_power(step: Step, dam: Dam) -> Bool {
  is_total_power(step.megawatts, step.shares, step.head, dam)
    and identical(step.megawatt_hours, step.megawatts * F64(dam.step_seconds) / 3600.0)
    and step.megawatts >= 0
    and if step.released.turbine == 0 { step.megawatts == 0 }
}

// `megawatts` is the sum of what each turbine's own table gives for its own share.
pub spec fn is_total_power(megawatts: F64, shares: [Flow], head: Metres, dam: Dam) -> Bool {
  if shares.is_empty() { return megawatts == 0 }
  last = shares.size - 1
  last < dam.power_tables.size and any earlier: F64 {
    any own: F64 {
      is_total_power(earlier, shares[..last], head, dam)
        and is_power_of(own, shares[last], head, dam.power_tables[last])
        and identical(megawatts, earlier + own)
    }
  }
}
