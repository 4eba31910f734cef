// The end of a report: each dam's totals, the water balance, the rules that failed, the withdrawals
// that fell short, and the verdict.
import ./chain { Balance, DamRun, Run }
import ./dam { Step }
import ./layout { format_table }
import ./rules { Rule }
import ./tables
import ./units { Amount, Flow, Metres, Volume, plain, volume_of }

pub fn text(run: Run) -> Text {
  var sections: List<Text> = [totals(run), balance(run)]
  if run.has_failure() {
    flows = Rule.all.filter(rule => rule.level is none)
    levels = Rule.all.filter(rule => rule.level is not none)
    if failures(run, flows, "m³/s") is some(table) { sections.push("Rules that failed\n{table}") }
    if failures(run, levels, "m") is some(table) { sections.push("Levels that failed\n{table}") }
  }

  // The first test only saves looking through the steps of a run that has no withdrawals.
  if run.has_withdrawals and shortfalls(run) is some(table) {
    sections.push("Withdrawals that fell short\n{table}")
  }

  sections.push(verdict(run))
  sections.join("\n")
}

// The columns of the totals, after the dam's name. Each one's name is its heading.
table Total  | unit: Str {
  lowest     | "m"
  highest    | "m"
  last       | "m"
  turbines   | "m³"
  spilled    | "m³"
  overflowed | "m³"
  withdrawn  | "m³"
  traveling  | "m³"
  energy     | "MWh"
}

// `levels` has the dam's level at the start of the run, and at the end of each step.
fn Total.dam_cell(self, run: DamRun, levels: [Metres]) -> Text {
  match self {
    :lowest => "{levels.min() else panic("a run has a first level")}"
    :highest => "{levels.max() else panic("a run has a first level")}"
    :last => "{levels[levels.size - 1]}"
    :turbines => total_volume(run, step => step.released.turbine)
    :spilled => total_volume(run, step => step.released.spill)
    :overflowed => total_volume(run, step => step.overflow)
    :withdrawn => total_volume(run, step => step.withdrawn)
    :traveling => run.passage.traveling_at_end.text().with_commas()
    :energy => run.megawatt_hours().to_fixed(3)
  }
}

// Only the energy is added up for the whole chain.
fn Total.chain_cell(self, run: Run) -> Text {
  if self is :energy {
    run.dams.sum(dam_run => dam_run.megawatt_hours()).to_fixed(3)
  } else {
    ""
  }
}

fn total_volume(run: DamRun, flow: fn(Step) -> Flow) -> Text {
  volume_of(run.steps.sum(flow), run.dam.step_seconds).text().with_commas()
}

fn totals(run: Run) -> Text {
  columns = layout.shown(run, Total.all, withdrawn: Total.withdrawn)
  var rows: List<List<Text>> = [
    ["dam"] + columns.map(column => "{column.name}"),
    [""] + columns.map(column => "{column.unit}"),
  ]
  for dam_run in run.dams {
    initial_level = tables.level_at(dam_run.dam.levels, dam_run.dam.initial_volume)
    levels = [initial_level] + dam_run.steps.map(step => step.level)
    rows.push([dam_run.dam.name] + columns.map(column => column.dam_cell(dam_run, levels)))
  }

  rows.push(["all"] + columns.map(column => column.chain_cell(run)))
  "Totals\n{format_table(rows, 1)}"
}

table BalanceLine    | label: Str {
  stored_at_start    | "stored at the start"
  traveling_at_start | "traveling at the start"
  inflow             | "inflow"
  total_in           | "total in"
  stored_at_end      | "stored at the end"
  traveling_at_end   | "traveling at the end"
  left_chain         | "left the chain"
  withdrawn          | "withdrawn"
  total_out          | "total out"
  unaccounted        | "unaccounted for"
}

fn BalanceLine.volume(self, water: Balance) -> Volume {
  match self {
    :stored_at_start => water.stored_at_start
    :traveling_at_start => water.traveling_at_start
    :inflow => water.inflow
    :total_in => water.total_in()
    :stored_at_end => water.stored_at_end
    :traveling_at_end => water.traveling_at_end
    :left_chain => water.left_chain
    :withdrawn => water.withdrawn
    :total_out => water.total_out()
    :unaccounted => water.total_in() - water.total_out()
  }
}

fn balance(run: Run) -> Text {
  var rows = List<List<Text>>()
  for line in layout.shown(run, BalanceLine.all, withdrawn: BalanceLine.withdrawn) {
    rows.push([line.label, line.volume(run.balance).text().with_commas()])
  }

  "Water balance, in m³\n{format_table(rows, 1)}"
}

// Returns a table of those of `rules` that failed, or none if none did.
fn failures(run: Run, rules: [Rule], unit: Str) -> Text? {
  var rows: List<List<Text>> = [
    ["dam", "rule", "steps", "first step", "worst step", "worst by, {unit}"],
  ]
  for dam_run in run.dams {
    by_rule = misses_by_rule(dam_run.steps)
    for rule in rules {
      cells = miss_cells(by_rule[Int(rule)]) else continue
      rows.push([dam_run.dam.name, "{rule.title}"] + cells)
    }
  }

  if rows.size == 1 { none } else { format_table(rows, 2) }
}

// Returns a table of the dams whose withdrawals fell short, or none if none did.
fn shortfalls(run: Run) -> Text? {
  var rows: List<List<Text>> = [["dam", "steps", "first step", "worst step", "worst by, m³/s"]]
  for dam_run in run.dams {
    var misses = List<(Int, Amount)>()
    for at, step in dam_run.steps {
      by = step.withdrawal_shortfall()
      if by > 0 { misses.push((at + 1, Amount.units(by.units))) }
    }

    if miss_cells(misses) is some(cells) { rows.push([dam_run.dam.name] + cells) }
  }

  if rows.size == 1 { none } else { format_table(rows, 1) }
}

// Returns how many steps missed, the first, the worst and its amount, or none if none did.
fn miss_cells(misses: [(Int, Amount)]) -> List<Text>? {
  (worst_step, worst) = try misses.max_by(((_, by)) => by)
  ["{misses.size}", "{misses[0].0}", "{worst_step}", plain(worst)]
}

// Returns, for each rule, the number of each step in which it failed, and by how much.
fn misses_by_rule(steps: [Step]) -> List<List<(Int, Amount)>> {
  var misses = Rule.all.map(_ => List<(Int, Amount)>())
  for at, step in steps {
    for failure in step.failures { misses[Int(failure.rule)].push((at + 1, failure.by)) }
  }

  misses
}

fn verdict(run: Run) -> Text {
  releases = run.dams.sum(dam_run => dam_run.steps.size)
  changed = run.dams.sum(dam_run => dam_run.steps.count(step => step.is_changed()))
  failed = run.dams.sum(dam_run => dam_run.steps.count(step => step.has_failure()))
  counts = "{changed.with_commas()} of {releases.with_noun("release", "releases")} departed from the schedule."
  if failed == 0 { return "{counts} Every rule was kept.\n" }
  "{counts} A rule FAILED for {failed.with_commas()} of {releases.with_commas()}.\n"
}
