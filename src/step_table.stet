// Each step's levels, flows and energy, as a table to read or as CSV.
import csv
import ./chain { DamRun, Run }
import ./dam { Step }
import ./departures
import ./layout { format_table }
import ./units { plain }

table Column    | heading: Str   | unit: Str | csv_heading: Str {
  inflow        | "inflow"       | "m³/s"    | "inflow_m3s"
  arriving      | "arriving"     | "m³/s"    | "arriving_m3s"
  withdrawn     | "withdrawn"    | "m³/s"    | "withdrawn_m3s"
  asked_turbine | "asked"        | "m³/s"    | "asked_turbine_m3s"
  turbine       | "turbine"      | "m³/s"    | "turbine_m3s"
  asked_spill   | "asked"        | "m³/s"    | "asked_spill_m3s"
  spill         | "spill"        | "m³/s"    | "spill_m3s"
  overflow      | "overflow"     | "m³/s"    | "overflow_m3s"
  volume        | "volume"       | "m³"      | "volume_m3"
  level         | "level"        | "m"       | "level_m"
  head          | "head"         | "m"       | "head_m"
  power         | "power"        | "MW"      | "power_mw"
  energy        | "energy"       | "MWh"     | "energy_mwh"
  shares        | "each turbine" | "m³/s"    | "each_turbine_m3s"
}

fn Column.cell(self, step: Step, step_seconds: Int) -> Text {
  match self {
    :inflow => "{step.planned.inflow}"
    :arriving => "{step.arrival.div(step_seconds, :half_up)}"
    :withdrawn => "{step.withdrawn}"
    :asked_turbine => "{step.planned.asked.turbine}"
    :turbine => "{step.released.turbine}"
    :asked_spill => "{step.planned.asked.spill}"
    :spill => "{step.released.spill}"
    :overflow => "{step.overflow}"
    :volume => "{step.volume}"
    :level => "{step.level}"
    :head => "{step.head}"
    :power => step.megawatts.to_fixed(3)
    :energy => step.megawatt_hours.to_fixed(3)
    :shares => step.shares.map(share => plain(share)).join(" | ")
  }
}

fn shown_columns(run: Run) -> List<Column> {
  layout.shown(run, Column.all, withdrawn: Column.withdrawn)
}

fn cells(columns: [Column], step: Step, step_seconds: Int) -> List<Text> {
  columns.map(column => column.cell(step, step_seconds))
}

fn status(step: Step) -> Text {
  if step.has_failure() { "FAILED" } else if step.is_changed() { "changed" } else { "" }
}

// Returns a table for each dam.
pub fn dam_tables(run: Run) -> List<Text> {
  columns = shown_columns(run)
  run.dams.map(dam_run => dam_table(dam_run, columns))
}

fn dam_table(run: DamRun, columns: [Column]) -> Text {
  var headings: List<Text> = ["step"], unit_names: List<Text> = [""]
  for column in columns {
    headings.push(column.heading)
    unit_names.push(column.unit)
  }

  var rows: List<List<Text>> = [headings, unit_names]
  for at, step in run.steps {
    rows.push(["{at + 1}"] + cells(columns, step, run.dam.step_seconds) + [status(step)])
  }

  "{run.dam.name}\n{format_table(rows, 0)}"
}

// Has a row for each dam in each step.
pub fn csv_text(run: Run) -> Text {
  columns = shown_columns(run)
  var out = csv.Writer.for_people(',', line_ending: :lf)
  out.write_row(
    ["step", "dam"] + columns.map(column => "{column.csv_heading}") + ["status", "notes"]
  )
  for at in 0..run.step_count {
    for dam_run in run.dams {
      step = dam_run.steps[at]
      notes = departures.notes(step).join(". ")
      out.write_row(
        ["{at + 1}", dam_run.dam.name]
          + cells(columns, step, dam_run.dam.step_seconds)
          + [status(step), notes]
      )
    }
  }

  out.take_text()
}
