// What the command should print for a run of the model.
import ./model { Miss, ModelDam, ModelRun, ModelStep, Release, Rule, level_of }
import ./small_chains { SmallChain, SmallDam, dam_names, step_count, thousandths }

// Power and energy are floats, which can round either way. So they're expected as "~" and the exact
// number, and anything printed that's a fair rounding of it will do.
fn about(number: F64) -> Text { "~{number.to_fixed(9)}" }

fn is_rounding(printed: Str, expected: Str) -> Bool {
  some(exact) = expected.strip_prefix("~")?.to_float() else return false
  number = printed.to_float() else return false
  number.to_fixed(3) == printed and (number - exact).abs() <= 0.000_500_01
}

// Returns the cells with each fair rounding put back as it's expected, so that `==` compares them.
pub fn unrounded(printed: [Text], expected: [Text]) -> List<Text> {
  List.filled_by(printed.size, at => {
    if expected.get(at) is some(cell) and is_rounding(printed[at], cell) {
      cell
    } else {
      printed[at]
    }
  })
}

fn plain(number: Int) -> Text { thousandths(number).without_trailing_zeros() }
fn written(release: Release) -> Text { "{plain(release.turbine)} + {plain(release.spill)}" }

table title(rule: Rule) -> Str {
  :overflow  => "overflow"
  :min_flow  => "minimum flow"
  :ramp_down => "ramp down"
  :ramp_up   => "ramp up"
  :max_level => "maximum level"
  :min_level => "minimum level"
  else       => "a rule that can never fail"
}

fn sentence(miss: Miss) -> Text {
  (release, by, bound) = (written(miss.release), plain(miss.by), plain(miss.bound))
  match miss.rule {
    :water => "{release} is {by} more than the {bound} that there's water for"
    :turbine_capacity => "{release} is {by} over the turbines' capacity of {bound}"
    :forbidden_range =>
      "{release} is {by} inside a forbidden range of the turbines, whose nearest edge is {bound}"
    :spillway => "{release} is {by} over the spillway's capacity of {bound}"
    :overflow => "{release} is {by} short of the {bound} that would stop the reservoir overflowing"
    :min_flow => "{release} leaves the river {by} short of its minimum flow of {bound}"
    :ramp_down => "{release} leaves the river {by} below the {bound} that the ramp down allows"
    :ramp_up => "{release} leaves the river {by} above the {bound} that the ramp up allows"
    :max_level => "{release} leaves the reservoir {by} m above its maximum level of {bound}"
    :min_level => "{release} leaves the reservoir {by} m below its minimum level of {bound}"
  }
}

fn only_if(is_shown: Bool, text: Text) -> List<Text> {
  if is_shown { [text] } else { [] }
}

// Words that a line has only if the inflows have a withdrawal.
fn canal_words(small: SmallChain, words: Str) -> Text {
  if small.has_withdrawals() { words } else { "" }
}

fn notes(step: ModelStep) -> List<Text> {
  (wanted, by, got) =
    (plain(step.wanted), plain(step.wanted - step.withdrawn), plain(step.withdrawn))
  short = "the withdrawal of {wanted} is {by} more than the {got} that there's water for"
  only_if(step.withdrawn != step.wanted, short)
    + step.reasons.filter(miss => not step.failures.has(miss)).map(sentence)
    + step.failures.map(miss => "FAILED {title(miss.rule)}: {sentence(miss)}")
}

fn cells(step: ModelStep, small: SmallChain) -> List<Text> {
  minutes = small.step_minutes
  incoming = [step.given.inflow, (step.arrival + minutes * 30) / (minutes * 60)]
  withdrawn = only_if(small.has_withdrawals(), thousandths(step.withdrawn))
  numbers = [
    step.given.turbine,
    step.released.turbine,
    step.given.spill,
    step.released.spill,
    step.overflow,
    step.volume,
    step.level,
    step.head,
  ]
  incoming.map(thousandths) + withdrawn + numbers.map(thousandths) + [
    about(step.megawatts),
    about(step.megawatts * F64(minutes) / 60),
    step.shares.map(plain).join(" | "),
    if step.failures.size > 0 { "FAILED" } else if step.is_changed() { "changed" } else { "" },
  ]
}

pub fn exit_code(run: ModelRun) -> Int {
  if run.dams.all(dam => dam.steps.all(step => step.failures.is_empty())) { 0 } else { 1 }
}

// The rows below the headings.
pub fn csv_rows(small: SmallChain, run: ModelRun) -> List<List<Text>> {
  var rows = List<List<Text>>()
  for time in 0..step_count {
    for at, dam in run.dams {
      step = dam.steps[time]
      rows.push(["{time + 1}", dam_names[at]] + cells(step, small) + [notes(step).join(". ")])
    }
  }

  rows
}

fn step_table(name: Str, dam: ModelDam, small: SmallChain) -> List<Text> {
  var lines: List<Text> = [
    name,
    "step inflow arriving {canal_words(small, "withdrawn")} asked turbine asked spill overflow volume level head power energy each turbine",
    "m³/s m³/s {canal_words(small, "m³/s")} m³/s m³/s m³/s m³/s m³/s m³ m m MW MWh m³/s",
  ]
  for time, step in dam.steps { lines.push("{time + 1} {cells(step, small).join(" ")}") }
  lines
}

fn departures(run: ModelRun) -> List<Text> {
  var lines = List<Text>()
  for time in 0..step_count {
    for at, dam in run.dams {
      step = dam.steps[time]
      start = "Step {time + 1}, {dam_names[at]}:"
      end = if step.overflow == 0 { "" } else { ", and {plain(step.overflow)} overflowed" }
      if step.is_changed() {
        asked = Release { turbine: step.given.turbine, spill: step.given.spill }
        lines.push("{start} asked for {written(asked)}, released {written(step.released)}{end}")
      } else if step.failures.size > 0 or step.withdrawn != step.wanted {
        lines.push("{start} released {written(step.released)} as asked{end}")
      }

      lines.append(notes(step))
    }
  }

  headed(["Departures and failures (a release is turbine flow + spill, in m³/s)"], lines)
}

// A section with nothing in it is left out.
fn headed(headings: [Text], lines: [Text]) -> List<Text> {
  if lines.is_empty() { [] } else { headings + lines }
}

fn energy(dam: ModelDam, minutes: Int) -> F64 {
  dam.steps.sum(step => step.megawatts) * F64(minutes) / 60
}

fn dam_totals(small: SmallDam, dam: ModelDam, minutes: Int, has_withdrawals: Bool) -> Text {
  volumes = [small.initial_volume()] + dam.steps.map(step => step.volume)
  rising = volumes.sorted()
  numbers = [
    level_of(small, rising[0]),
    level_of(small, rising[step_count]),
    level_of(small, volumes[step_count]),
    dam.steps.sum(step => step.released.turbine) * minutes * 60,
    dam.steps.sum(step => step.released.spill) * minutes * 60,
    dam.steps.sum(step => step.overflow) * minutes * 60,
  ]
  withdrawn = thousandths(dam.steps.sum(step => step.withdrawn) * minutes * 60)
  start = numbers.map(thousandths) + only_if(has_withdrawals, withdrawn)
  "{start.join(" ")} {thousandths(dam.river.sum())} {about(energy(dam, minutes))}"
}

fn totals(small: SmallChain, run: ModelRun) -> List<Text> {
  var lines: List<Text> = [
    "Totals",
    "dam lowest highest last turbines spilled overflowed {canal_words(small, "withdrawn")} traveling energy",
    "m m m m³ m³ m³ {canal_words(small, "m³")} m³ MWh",
  ]
  for at, dam in run.dams {
    numbers = dam_totals(small.dams[at], dam, small.step_minutes, small.has_withdrawals())
    lines.push("{dam_names[at]} {numbers}")
  }

  lines + ["all {about(run.dams.sum(dam => energy(dam, small.step_minutes)))}"]
}

fn balance(small: SmallChain, run: ModelRun) -> List<Text> {
  stored = small.dams.sum(dam => dam.initial_volume())
  traveling = small.dams.sum(dam => dam.earlier_flow * dam.delay_minutes * 60)
  inflow = small.dams.sum(dam => dam.steps.sum(step => Int(step.inflow))) * small.step_minutes * 60
  total = thousandths(stored + traveling + inflow)
  withdrawn = run.dams.sum(dam => dam.steps.sum(step => step.withdrawn)) * small.step_minutes * 60
  [
    "Water balance, in m³",
    "stored at the start {thousandths(stored)}",
    "traveling at the start {thousandths(traveling)}",
    "inflow {thousandths(inflow)}",
    "total in {total}",
    "stored at the end {thousandths(run.dams.sum(dam => dam.steps[step_count - 1].volume))}",
    "traveling at the end {thousandths(run.dams.sum(dam => dam.river.sum()))}",
    "left the chain {thousandths(run.left_chain)}",
    canal_words(small, "withdrawn {thousandths(withdrawn)}"),
    "total out {total}",
    "unaccounted for 0.000",
  ].filter(line => not line.is_empty())
}

// The worst step is the first of those that are as bad.
fn misses(amounts: [Int]) -> Text? {
  first = try amounts.find_where(by => by > 0)
  worst = amounts.max() else 0
  "{amounts.count(by => by > 0)} {first + 1} {(amounts.find(worst) else 0) + 1} {plain(worst)}"
}

fn failures(run: ModelRun, rules: [Rule]) -> List<Text> {
  var lines = List<Text>()
  for at, dam in run.dams {
    for rule in rules {
      amounts =
        dam.steps.map(step => step.failures.first_where(miss => miss.rule == rule)?.by else 0)
      if misses(amounts) is some(numbers) { lines.push("{dam_names[at]} {title(rule)} {numbers}") }
    }
  }

  lines
}

fn failed_rules(run: ModelRun) -> List<Text> {
  flows = failures(run, Rule.all.filter(rule => rule is not :max_level | :min_level))
  levels = failures(run, [:max_level, :min_level])
  headed(["Rules that failed", "dam rule steps first step worst step worst by, m³/s"], flows)
    + headed(["Levels that failed", "dam rule steps first step worst step worst by, m"], levels)
}

fn short_withdrawals(run: ModelRun) -> List<Text> {
  lines = [0, 1, 2].filter_map(at => {
    numbers = try misses(run.dams[at].steps.map(step => step.wanted - step.withdrawn))
    "{dam_names[at]} {numbers}"
  })

  headed(["Withdrawals that fell short", "dam steps first step worst step worst by, m³/s"], lines)
}

fn verdict(run: ModelRun) -> Text {
  steps = run.dams.flat_map(dam => dam.steps)
  failed = steps.count(step => step.failures.size > 0)
  end = if failed == 0 { "Every rule was kept." } else { "A rule FAILED for {failed} of 12." }
  "{steps.count(step => step.is_changed())} of 12 releases departed from the schedule. {end}"
}

// These two leave out blank lines, and the spaces that line up a table.
pub fn summary_lines(small: SmallChain, run: ModelRun) -> List<Text> {
  totals(small, run)
    + balance(small, run)
    + failed_rules(run)
    + short_withdrawals(run)
    + [verdict(run)]
}

pub fn full_lines(small: SmallChain, run: ModelRun) -> List<Text> {
  tables = [0, 1, 2].flat_map(at => step_table(dam_names[at], run.dams[at], small))
  tables + departures(run) + summary_lines(small, run)
}
