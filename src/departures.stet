// Says in words why a release departed from the schedule, which rules failed, and which
// withdrawals fell short.
import ./breaches { Breach }
import ./chain { Run }
import ./dam { Step }
import ./release { Release }
import ./units { plain }

// Lists the departures and failures of all the dams in order of time, or returns none if there are
// none.
pub fn text(run: Run) -> Text? {
  var entries = ""
  for at in 0..run.step_count {
    for dam_run in run.dams {
      step = dam_run.steps[at]
      if not step.is_changed() and not step.has_failure() and step.withdrawal_shortfall() == 0 {
        continue
      }

      entries.add("Step {at + 1}, {dam_run.dam.name}: {outcome(step)}\n")
      for note in notes(step) { entries.add("  {note}\n") }
    }
  }

  if entries.is_empty() { return none }
  "Departures and failures (a release is turbine flow + spill, in m³/s)\n{entries}"
}

fn outcome(step: Step) -> Text {
  overflow = if step.overflow > 0 { ", and {plain(step.overflow)} overflowed" } else { "" }
  if not step.is_changed() {
    return "released {written(step.released)} as asked{overflow}"
  }

  "asked for {written(step.planned.asked)}, released {written(step.released)}{overflow}"
}

// Returns a sentence for a withdrawal that fell short, for each reason that a release was passed
// over, and then for each failure.
pub fn notes(step: Step) -> List<Text> {
  var sentences = List<Text>()
  if step.withdrawal_shortfall() > 0 {
    wanted = "the withdrawal of {plain(step.planned.withdrawal)}"
    by = plain(step.withdrawal_shortfall())
    sentences.push("{wanted} is {by} more than the {plain(step.withdrawn)} that there's water for")
  }

  for reason in step.reasons {
    // What's wrong with the release that was made is among the failures.
    if reason.release == step.released { continue }
    release = written(reason.release)
    for breach in reason.breaches { sentences.push(described(release, breach)) }
  }

  for failure in step.failures {
    sentences.push("FAILED {failure.rule.title}: {described(written(step.released), failure)}")
  }

  sentences
}

fn written(release: Release) -> Text { "{plain(release.turbine)} + {plain(release.spill)}" }

fn described(release: Str, breach: Breach) -> Text {
  by = plain(breach.by)
  bound = plain(breach.bound)
  match breach.rule {
    :water => "{release} is {by} more than the {bound} that there's water for"
    :turbine_capacity => "{release} is {by} over the turbines' capacity of {bound}"
    :forbidden_range =>
      "{release} is {by} inside a forbidden range of the turbines, whose nearest edge is {bound}"
    :spillway => "{release} is {by} over the spillway's capacity of {bound}"
    :overflow => "{release} is {by} short of the {bound} that would stop the reservoir overflowing"
    :min_flow => "{release} leaves the river {by} short of its minimum flow of {bound}"
    :ramp_down => "{release} leaves the river {by} below the {bound} that the ramp down allows"
    :ramp_up => "{release} leaves the river {by} above the {bound} that the ramp up allows"
    :max_level => "{release} leaves the reservoir {by} m above its maximum level of {bound}"
    :min_level => "{release} leaves the reservoir {by} m below its minimum level of {bound}"
  }
}
