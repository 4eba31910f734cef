// Writes the planner's files for a test.
import json { Json }
import ./units { Flow, Metres, Volume }

pub data Point { volume: Volume, level: Metres }

pub fn straight_table(top_volume: Volume, bottom: Metres = 100, top: Metres = 110) -> List<Point> {
  [Point { volume: 0, level: bottom }, Point { volume: top_volume, level: top }]
}

// A dam as it's written in the file. A test names only the fields that it changes. By default the
// dam is half full, and a flow of 100 m³/s for an hour moves its level by 1 m.
pub data TestDam {
  name: Text = "Weir",
  levels: List<Point> = straight_table(3_600_000),
  min_volume: Volume? = none,
  max_volume: Volume? = none,
  initial_volume: Volume = 1_800_000,
  initial_release: Flow = 20,
  tailwater_level: Metres = 55,
  turbines: List<Text> = ["francis", "francis"],
  min_flow: Flow = 0,
  ramp_up_per_hour: Flow? = none,
  ramp_down_per_hour: Flow? = none,
  max_spill: Flow? = none,
  delay_minutes: Int = 0,
}

pub data Power { flows: List<Flow>, heads: List<Metres>, megawatts: List<List<F64>> }
pub data Range { from: Flow, to: Flow }
pub data TestModel { power: Power, forbidden: List<Range>? = none }

// For heads from 40 to 60 m, its power in megawatts is the flow times the head, divided by 100.
pub fn turbine_model(least: Flow, most: Flow, forbidden: [(Flow, Flow)] = []) -> TestModel {
  flows: List<Flow> = [least, most]
  megawatts = [40, 60].map(head => flows.map(flow => F64(flow.units * head) / 100_000))
  ranges = forbidden.map(((from, to)) => Range { from, to })
  TestModel {
    power: Power { flows, heads: [40, 60], megawatts },
    forbidden: if ranges.is_empty() { none } else { ranges },
  }
}

const usual_models: List<(Text, TestModel)> = [
  ("francis", turbine_model(10, 100, [(30, 70)])),
  ("unit", turbine_model(10, 50, [(25, 35)])),
  ("small", turbine_model(5, 40)),
]

data TestChain is Json {
  step_minutes: Int,
  turbine_models: Map<Text, TestModel>?,
  dams: List<TestDam>,
}

// An optional field that a test doesn't give is left out of the file.
pub fn dams_file(
  dams: [TestDam],
  models: [(Text, TestModel)] = usual_models,
  step_minutes: Int = 60,
) -> Text {
  turbine_models: Map<Text, TestModel>? = if models.is_empty() {
    none
  } else {
    Map.of_pairs(models)
  }

  json.encode(TestChain { step_minutes, turbine_models, dams })
}

// The inflows or the schedule, from each column's heading and flows.
pub fn sheet(columns: [(Str, List<Flow>)]) -> Text {
  var text = "step,{columns.map(column => column.0).join(",")}\n"
  for at in 0..columns[0].1.size {
    text.add("{at + 1},{columns.map(column => "{column.1[at]}").join(",")}\n")
  }

  text
}

pub fn steady(flow: Flow, steps: Size) -> List<Flow> { List.filled(steps, flow) }

pub fn limits_csv(rows: [Text]) -> Text { "dam,limit,from,to,value\n{rows.join("\n")}\n" }

// All the files for one run.
pub data Files {
  dams: Text,                       // dams.json
  inflows: Text,                    // in.csv
  schedule: Text,                   // plan.csv
  limits: Text? = none,             // limits.csv
  others: List<(Text, Text)> = [],  // each one's name and text, for the test's own options to name
}

// For a file of dams whose only dam is called Weir.
pub fn weir_files(dams: Str, inflow: [Flow], turbine: [Flow], limits: [Text] = []) -> Files {
  Files {
    dams,
    inflows: sheet([("Weir inflow", inflow)]),
    schedule: sheet([("Weir turbine", turbine)]),
    limits: if limits.is_empty() { none } else { limits_csv(limits) },
  }
}
