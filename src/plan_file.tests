import ./samples { planned, sample_dam }

fn read(inflows: Str, schedule: Str, step_seconds: Int = 3600) -> List<List<Planned>> {
  dams = ["A", "B"].map(name => Dam { ..sample_dam(), name, step_seconds })
  combine(dams, parse_inflows(inflows, dams), parse_schedule(schedule, dams))
    .map(entry => entry.plan)
}

const one_step = "step,A turbine,B turbine\n1,0,0\n"

fn refusal(inflows: Str, schedule: Str = one_step) -> Text {
  _ = read(inflows, schedule) catch problem { return problem.message }
  "accepted"
}

test "columns are found by name, and a missing spill is 0" {
  inflows = "step,B inflow,A inflow\n1,2,1\n2,4,3.125\n"
  schedule = "step,B spill,A turbine,B turbine\n1,5,6,7\n2,8,9,10\n"
  expect read(inflows, schedule)
    == [[planned(1, 6), planned(3.125, 9)], [planned(2, 7, 5), planned(4, 10, 8)]]
}

test "a withdrawal may be anywhere after the step, and a missing one is 0" {
  expect read("step,B withdrawal,A inflow,B inflow\n1,12.5,1,2\n", one_step)
    == [[planned(1, 0)], [planned(2, 0, withdrawal: 12.5)]]
}

test "a spreadsheet's byte-order mark, line endings and spaces are allowed" {
  expect read("\u{feff}step, A inflow, B inflow\r\n1, 1.50000, 2\r\n\r\n", one_step)
    == [[planned(1.5, 0)], [planned(2, 0)]]
}

test "a cell that isn't a flow is refused" {
  cell = each("", "x", "-1", "0.0001", "10000000.001", "NaN", "99999999999999999999")
  expect refusal("step,A inflow,B inflow\n1,0,{cell}\n")
    == "line 2: B inflow: \"{cell}\" isn't a flow from 0 to 10000000 with at most 3 digits after the point"
  expect refusal("step,A inflow,B inflow,A withdrawal\n1,0,0,{cell}\n")
    == "line 2: A withdrawal: \"{cell}\" isn't a flow from 0 to 10000000 with at most 3 digits after the point"
}

test "wrong columns are refused" {
  expect refusal("") == `the first column has to be "step"`
  expect refusal("step,A inflow\n1,0\n") == `there's no column "B inflow"`
  expect refusal("step,A inflow,B inflow\n1,0,0\n", "step,A turbine,B turbine,B spil\n1,0,0,0\n")
    == `the column "B spil" isn't one that this file can have`
  expect refusal("step,A inflow,B inflow, A inflow\n1,0,0,0\n")
    == "two columns have the same name, on line 1"
  expect refusal("step,A inflow,B inflow\n1,0\n")
    == "a row has a different number of cells than the header, on line 2"
}

test "a withdrawal needs a known dam, one column, and an inflow beside it" {
  expect refusal("step,A inflow,B inflow,C withdrawal\n1,0,0,0\n")
    == `the column "C withdrawal" isn't one that this file can have`
  expect refusal("step,A inflow,B inflow,A withdrawal,A withdrawal\n1,0,0,0,0\n")
    == "two columns have the same name, on line 1"
  expect refusal("step,A inflow,B withdrawal\n1,0,0\n") == `there's no column "B inflow"`
}

test "missing steps are refused" {
  expect refusal("step,A inflow,B inflow\n") == "there are no steps"
  expect refusal("step,A inflow,B inflow\n1,0,0\n3,0,0\n") == "line 3: expected step 2"
  expect refusal("step,A inflow,B inflow\n1,0,0\n2,0,0\n")
    == "the schedule has 1 step, but the inflows have 2"
}

test "more water than can be counted is refused" {
  expect read("step,A inflow,B inflow\n1,10000000,10000000\n", one_step, 60_000_000) fails Problem {
    message: "the run has more than 1,000,000,000,000,000 m³ of water",
  }
}
