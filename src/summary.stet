// The end of a report: each dam's totals, the rules that failed and the water balance.
import unicode { Align }
import ./breaches { Rule }
import ./chain { Balance, DamRun, Run }
import ./dam { Step }
import ./tables
import ./units { Amount, Flow, plain, volume_of }

pub fn text(run: Run) -> Text {
  var sections: List<Text> = [totals(run), balance(run.balance, run.shows_withdrawn)]
  if run.has_failure() {
    flows = Rule.all.filter(rule => rule.level is none)
    levels = Rule.all.filter(rule => rule.level is not none)
    if failures(run, flows, "m³/s") is some(table) { sections.push("Rules that failed\n{table}") }
    if failures(run, levels, "m") is some(table) { sections.push("Levels that failed\n{table}") }
  }

  if run.shows_withdrawn and shortfalls(run) is some(table) {
    sections.push("Withdrawals that fell short\n{table}")
  }

  sections.push(verdict(run))
  sections.join("\n")
}

// Lines up rows whose first `label_count` cells are words, and whose others are numbers.
pub fn format_table(rows: [List<Text>], label_count: Int) -> Text {
  alignments =
    List.filled_by(rows[0].size, at => if at < label_count { Align.left } else { Align.right })
  unicode.format_table(rows, alignments)
}

fn totals(run: Run) -> Text {
  var rows: List<List<Text>> = [
    [
      "dam", "lowest", "highest", "last", "turbines", "spilled", "overflowed", "withdrawn",
      "traveling", "energy",
    ],
    ["", "m", "m", "m", "m³", "m³", "m³", "m³", "m³", "MWh"],
  ]
  for dam_run in run.dams { rows.push(dam_totals(dam_run)) }
  energy = run.dams.sum(dam_run => dam_run.megawatt_hours())
  rows.push(["all", "", "", "", "", "", "", "", "", energy.to_fixed(3)])
  if not run.shows_withdrawn {
    column = rows[0].find("withdrawn") else panic("it's among the headings")
    for edit row in rows { _ = row.remove(column) }
  }

  "Totals\n{format_table(rows, 1)}"
}

fn dam_totals(run: DamRun) -> List<Text> {
  initial_level = tables.level_at(run.dam.levels, run.dam.initial_volume)
  levels = [initial_level] + run.steps.map(step => step.level)
  [
    run.dam.name,
    "{levels.min() else initial_level}",
    "{levels.max() else initial_level}",
    "{levels[levels.size - 1]}",
    total_volume(run, step => step.released.turbine),
    total_volume(run, step => step.released.spill),
    total_volume(run, step => step.overflow),
    total_volume(run, step => step.withdrawn),
    run.passage.traveling_at_end.text().with_commas(),
    run.megawatt_hours().to_fixed(3),
  ]
}

fn total_volume(run: DamRun, flow: fn(Step) -> Flow) -> Text {
  volume_of(run.steps.sum(flow), run.dam.step_seconds).text().with_commas()
}

fn balance(water: Balance, shows_withdrawn: Bool) -> Text {
  lines = [
    ("stored at the start", water.stored_at_start),
    ("traveling at the start", water.traveling_at_start),
    ("inflow", water.inflow),
    ("total in", water.total_in()),
    ("stored at the end", water.stored_at_end),
    ("traveling at the end", water.traveling_at_end),
    ("left the chain", water.left_chain),
    ("withdrawn", water.withdrawn),
    ("total out", water.total_out()),
    ("unaccounted for", water.total_in() - water.total_out()),
  ]
  var rows = List<List<Text>>()
  for (label, volume) in lines { rows.push([label, volume.text().with_commas()]) }
  if not shows_withdrawn { rows.retain(row => row[0] != "withdrawn") }
  "Water balance, in m³\n{format_table(rows, 1)}"
}

// Returns a table of those of `rules` that failed, or none if none did.
fn failures(run: Run, rules: [Rule], unit: Str) -> Text? {
  var rows: List<List<Text>> = [
    ["dam", "rule", "steps", "first step", "worst step", "worst by, {unit}"],
  ]
  for dam_run in run.dams {
    by_rule = misses_by_rule(dam_run.steps)
    for rule in rules {
      cells = miss_cells(by_rule[Int(rule)]) else continue
      rows.push([dam_run.dam.name, "{rule.title}"] + cells)
    }
  }

  if rows.size == 1 { none } else { format_table(rows, 2) }
}

// Returns a table of the dams whose withdrawals fell short, or none if none did.
fn shortfalls(run: Run) -> Text? {
  var rows: List<List<Text>> = [["dam", "steps", "first step", "worst step", "worst by, m³/s"]]
  for dam_run in run.dams {
    var misses = List<(Int, Amount)>()
    for at, step in dam_run.steps {
      by = step.withdrawal_shortfall()
      if by > 0 { misses.push((at + 1, Amount.units(by.units))) }
    }

    if miss_cells(misses) is some(cells) { rows.push([dam_run.dam.name] + cells) }
  }

  if rows.size == 1 { none } else { format_table(rows, 1) }
}

// Returns how many steps missed, the first, the worst and its amount, or none if none did.
fn miss_cells(misses: [(Int, Amount)]) -> List<Text>? {
  (worst_step, worst) = try misses.max_by(((_, by)) => by)
  ["{misses.size}", "{misses[0].0}", "{worst_step}", plain(worst)]
}

// Returns, for each rule, the number of each step in which it failed, and by how much.
fn misses_by_rule(steps: [Step]) -> List<List<(Int, Amount)>> {
  var misses = Rule.all.map(_ => List<(Int, Amount)>())
  for at, step in steps {
    for failure in step.failures { misses[Int(failure.rule)].push((at + 1, failure.by)) }
  }

  misses
}

fn verdict(run: Run) -> Text {
  releases = run.dams.sum(dam_run => dam_run.steps.size)
  changed = run.dams.sum(dam_run => dam_run.steps.count(step => step.is_changed()))
  failed = run.dams.sum(dam_run => dam_run.steps.count(step => step.has_failure()))
  counts = "{changed.with_commas()} of {releases.with_noun("release", "releases")} departed from the schedule."
  if failed == 0 { return "{counts} Every rule was kept.\n" }
  "{counts} A rule FAILED for {failed.with_commas()} of {releases.with_commas()}.\n"
}
