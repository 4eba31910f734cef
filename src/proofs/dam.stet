// Why a step that was judged by its constraints keeps each promise, in the planner's terms.
part of dam

// What the searches for a release, its failures and its reasons each claim of their answer.
spec fn Step.is_judged_by(self, constraints: Constraints) -> Bool {
  asked = @planned.asked
  turbine_flows = constraints.turbine_flows
  bounds = constraints.bounds
  release.is_best(@released, asked, turbine_flows, bounds)
    and @failures.is_empty() == release.obeys_all(@released, turbine_flows, bounds)
    and breaches.lists_breaches(@failures, @released, constraints)
    and @reasons.is_empty() == release.obeys_all(asked, turbine_flows, bounds)
    and (if @reasons.first() is some(first) {
      first.release == asked
        and first.breaches.size > 0
        and breaches.lists_breaches(first.breaches, asked, constraints)
    })
    and (every reason in @reasons {
      every breach in reason.breaches { breaches.is_right(breach, reason.release, constraints) }
    })
    and reasons.is_best_under(rules_named(@reasons), @released, asked, constraints)
}

proof fn step_keeps_promises(
  dam: Dam,
  start: Start,
  water: Volume,
  constraints: Constraints,
  step: Step,
) {
  spec situation = start.situation(dam, water)

  require start.is_right_for(dam),
    situation.is_bounded_by(constraints),
    step.is_judged_by(constraints)
  require promises.keeps_water(step, situation), promises.withdraws_first(step, dam)
  require start.powerhouse.is_safe_sharing(step.shares), step.shares.sum() == step.released.turbine
  require promises.has_right_levels(step, dam, start.stored), promises.has_right_power(step, dam)

  claim promises.keeps_promises(step, situation, start.stored)

  asked = step.planned.asked
  rules.same_rules(situation, constraints)
  prove promises.is_well_chosen(step, situation) by {
    rules.same_best(situation, constraints, step.released, asked, Rule.all)
  }

  prove promises.reports_failures(step, situation) by {
    rules.same_list(situation, constraints, step.failures, step.released)
  }

  prove promises.is_explained(step, situation) by {
    prove every reason in step.reasons {
      every breach in reason.breaches { situation.is_true_of(breach, reason.release) }
    } by {
      rules.same_breaches(situation, constraints, reason.release)
    }
  }

  prove promises.keeps_outages(step, dam, start.step_number) by {
    // The prover can do without this, but it's what links the rows to the turbines that are out.
    calendar.every_outage_counts(start.in_force, dam, start.step_number)
  }

  prove promises.reports_levels(step, dam, start.step_number) by {
    calendar.every_level_counts(start.in_force, dam, :upper, start.step_number, step.volume)

    // The prover can do without this, but the promise is about both sides.
    calendar.every_level_counts(start.in_force, dam, :lower, start.step_number, step.volume)
  }
}
