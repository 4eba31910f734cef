// Reads the two CSV files that have a row for each step: the inflows and the schedule.
import csv
import json
import ./chain { DamPlan }
import ./csv_file { parse_flow }
import ./dam { Dam, Planned }
import ./problem { Problem }
import ./release { Release }
import ./units { GivenFlow, max_volume }

// A file's flows, by the name of their column.
pub type Sheet { pub readonly step_count: Size, columns: Map<Text, List<GivenFlow>> }

fn inflow_column(dam: Dam) -> Text { "{dam.name} inflow" }
fn withdrawal_column(dam: Dam) -> Text { "{dam.name} withdrawal" }
fn turbine_column(dam: Dam) -> Text { "{dam.name} turbine" }
fn spill_column(dam: Dam) -> Text { "{dam.name} spill" }

pub fn parse_inflows(text: Str, dams: [Dam]) -> Sheet {
  parse(text, required: dams.map(inflow_column), optional: dams.map(withdrawal_column))
}

pub fn parse_schedule(text: Str, dams: [Dam]) -> Sheet {
  parse(text, required: dams.map(turbine_column), optional: dams.map(spill_column))
}

fn parse(text: Str, required: [Text], optional: [Text]) -> Sheet {
  csv_file.read(text, reader => read_sheet(edit reader, required, optional))
}

data Column { heading: Text, flows: List<GivenFlow> = [] }

fn read_sheet(edit reader: csv.Reader, required: [Text], optional: [Text]) -> Sheet {
  check_headings(reader.names, required, optional)

  var columns = reader.names[1..].map(heading => Column { heading }), step_count: Size = 0
  while reader.next() {
    step_count += 1
    if reader.row[0].trim().to_int() != step_count {
      fail Problem.on_line(reader.line, "expected step {step_count}")
    }

    for at, edit column in columns {
      column.flows.push(parse_flow(reader.row[at + 1], column.heading, reader.line))
    }
  }

  if step_count == 0 { fail Problem { message: "there are no steps" } }

  var sheet = Sheet { step_count, columns: Map() }
  for column in take columns { sheet.columns[column.heading] = column.flows }
  sheet
}

// An unknown column is refused, since a misspelled optional one would otherwise count as zeros.
fn check_headings(names: [Text], required: [Text], optional: [Text]) {
  if names.first() != "step" {
    fail Problem { message: `the first column has to be "step"` }
  }

  for name in required {
    if not names.has(name) {
      fail Problem { message: "there's no column {json.quote(name)}" }
    }
  }

  for name in names[1..] {
    if not required.has(name) and not optional.has(name) {
      fail Problem { message: "the column {json.quote(name)} isn't one that this file can have" }
    }
  }
}

fn Sheet.flows(self, column: Str) -> [GivenFlow] {
  @columns.get(column) else panic("the required columns were checked")
}

// Gives each dam its columns of the two files.
pub fn combine(dams: [Dam], inflows: Sheet, schedule: Sheet) -> List<DamPlan> {
  if inflows.step_count != schedule.step_count {
    counts =
      "{schedule.step_count.with_noun("step", "steps")}, but the inflows have {inflows.step_count}"
    fail Problem { message: "the schedule has {counts}" }
  }

  plans = dams.map(dam => {
    inflow = inflows.flows(inflow_column(dam))
    withdrawal = inflows.columns.get(withdrawal_column(dam))
    turbine = schedule.flows(turbine_column(dam))
    spill = schedule.columns.get(spill_column(dam))
    plan = List.filled_by(inflows.step_count, at => {
      asked = Release {
        turbine: turbine[at],
        spill: if spill is some(flows) { flows[at] } else { 0 },
      }

      Planned {
        inflow: inflow[at],
        withdrawal: if withdrawal is some(flows) { flows[at] } else { 0 },
        asked,
      }
    })

    DamPlan { dam, plan, has_withdrawal: withdrawal is not none }
  })

  if litres_in(plans) > i128(max_volume) * 1000 {
    fail Problem { message: "the run has more than {max_volume.with_commas()} m³ of water" }
  }

  plans
}

// No volume in a run can be more than this, so limiting it keeps them all in range.
fn litres_in(plans: [DamPlan]) -> i128 {
  var litres: i128 = 0
  for DamPlan { dam, plan, .. } in plans {
    litres += dam.initial_volume.units
      + i128(dam.river.earlier_flow.units) * dam.river.delay_seconds
    for planned in plan { litres += i128(planned.inflow.units) * dam.step_seconds }
  }

  litres
}
