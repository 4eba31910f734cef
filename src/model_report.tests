// What the command should print for a run of the model.
import ./model { Miss, ModelRun, ModelStep, Release, Rule }
import ./small_chains { SmallChain, dam_names, step_count, thousandths }

// Power and energy are floats, which can round either way. So they're expected as "~" and the exact
// number, and anything printed that's a fair rounding of it will do.
fn about(number: F64) -> Text { "~{number.to_fixed(9)}" }

fn is_rounding(printed: Str, expected: Str) -> Bool {
  some(exact) = expected.strip_prefix("~")?.to_float() else return false
  number = printed.to_float() else return false
  number.to_fixed(3) == printed and (number - exact).abs() <= 0.000_500_01
}

// Returns the cells with each fair rounding put back as it's expected, so that `==` compares them.
pub fn unrounded(printed: [Text], expected: [Text]) -> List<Text> {
  List.filled_by(printed.size, at => {
    if expected.get(at) is some(cell) and is_rounding(printed[at], cell) {
      cell
    } else {
      printed[at]
    }
  })
}

fn plain(number: Int) -> Text { thousandths(number).without_trailing_zeros() }
fn written(release: Release) -> Text { "{plain(release.turbine)} + {plain(release.spill)}" }

table title(rule: Rule) -> Str {
  :overflow  => "overflow"
  :min_flow  => "minimum flow"
  :ramp_down => "ramp down"
  :ramp_up   => "ramp up"
  else       => "a rule that can never fail"
}

fn sentence(miss: Miss) -> Text {
  (release, by, bound) = (written(miss.release), plain(miss.by), plain(miss.bound))
  match miss.rule {
    :water => "{release} is {by} more than the {bound} that there's water for"
    :turbine_capacity => "{release} is {by} over the turbines' capacity of {bound}"
    :forbidden_range =>
      "{release} is {by} inside a forbidden range of the turbines, whose nearest edge is {bound}"
    :spillway => "{release} is {by} over the spillway's capacity of {bound}"
    :overflow => "{release} is {by} short of the {bound} that would stop the reservoir overflowing"
    :min_flow => "{release} leaves the river {by} short of its minimum flow of {bound}"
    :ramp_down => "{release} leaves the river {by} below the {bound} that the ramp down allows"
    :ramp_up => "{release} leaves the river {by} above the {bound} that the ramp up allows"
  }
}

fn notes(step: ModelStep) -> List<Text> {
  step.reasons.filter(miss => not step.failures.has(miss)).map(sentence)
    + step.failures.map(miss => "FAILED {title(miss.rule)}: {sentence(miss)}")
}

fn cells(step: ModelStep, minutes: Int) -> List<Text> {
  numbers = [
    step.given.inflow,
    (step.arrival + minutes * 30) / (minutes * 60),
    step.given.turbine,
    step.released.turbine,
    step.given.spill,
    step.released.spill,
    step.overflow,
    step.volume,
    step.level,
    step.head,
  ]
  numbers.map(thousandths) + [
    about(step.megawatts),
    about(step.megawatts * F64(minutes) / 60),
    step.shares.map(plain).join(" | "),
    if step.failures.size > 0 { "FAILED" } else if step.is_changed() { "changed" } else { "" },
  ]
}

pub fn exit_code(run: ModelRun) -> Int {
  if run.dams.all(dam => dam.steps.all(step => step.failures.is_empty())) { 0 } else { 1 }
}

// The rows below the headings.
pub fn csv_rows(small: SmallChain, run: ModelRun) -> List<List<Text>> {
  var rows = List<List<Text>>()
  for time in 0..step_count {
    for at, dam in run.dams {
      step = dam.steps[time]
      rows.push(
        ["{time + 1}", dam_names[at]] + cells(step, small.step_minutes) + [notes(step).join(". ")]
      )
    }
  }

  rows
}
