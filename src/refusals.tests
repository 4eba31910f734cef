// Input that the command refuses, and what it says. Each reader's own tests have more of the ways
// in which its file can be wrong.
import server/scenarios { CommandResult }
import ./main { run_tool }
import ./planner_files {
  Files, TestDam, dams_file, limits_csv, steady, straight_table, turbine_model, weir_files,
}
import ./units { Flow, plain }

// These are accepted, and each test replaces some of them.
const good = weir_files(dams_file([TestDam {}]), steady(50, 3), [20, 150, 20])

const a_flow = "a flow from 0 to 10000000 with at most 3 digits after the point"

fn refused(message: Str) -> CommandResult {
  CommandResult { exit_code: 2, stderr: "reservoir: {message}\n" }
}

test "a forbidden range that begins at or above the last flow is refused" with scenarios {
  from: Flow = each(100, 110)
  dams = dams_file([TestDam {}], [("francis", turbine_model(10, 100, [(30, 70), (from, 160)]))])
  expect run_tool(Files { ..good, dams }) == refused(
    "dams.json: the turbine model \"francis\" has a forbidden range that begins at {plain(from)}, but its last flow is 100. A range is for one turbine, not for a whole dam"
  )
}

test "a dam that's wholly above the one before it is refused" with scenarios {
  levels = straight_table(3_600_000, bottom: 110.001, top: 120)
  files = Files {
    dams: dams_file([
      TestDam { name: "Millrace" },
      TestDam { name: "Highgate", levels, tailwater_level: 65 },
    ]),
    inflows: "step,Millrace inflow,Highgate inflow\n1,20,5\n",
    schedule: "step,Millrace turbine,Highgate turbine\n1,20,25\n",
  }

  expect run_tool(files, "--format csv") == refused(
    "dams.json: Highgate comes after Millrace, but its lowest level, 110.001 m, is above Millrace's highest, 110 m. Dams go from upstream to downstream"
  )
}

test "a line with a comma isn't blank, and its number counts those that are" with scenarios {
  inflows = "step,Weir inflow\n  \n1,50\n\t\n , \n2,50\n3,50\n"
  expect run_tool(Files { ..good, inflows }) == refused("in.csv: line 5: expected step 2")
}

test "a negative withdrawal is refused with its line" with scenarios {
  inflows = "step,Weir inflow,Weir withdrawal\n1,20,1\n2,20,-1\n3,20,1\n"
  expect run_tool(Files { ..good, inflows })
    == refused("in.csv: line 3: Weir withdrawal: \"-1\" isn't {a_flow}")
}

test "the schedule can't have a withdrawal" with scenarios {
  schedule = "step,Weir turbine,Weir withdrawal\n1,20,1\n2,20,1\n3,20,1\n"
  expect run_tool(Files { ..good, schedule })
    == refused(`plan.csv: the column "Weir withdrawal" isn't one that this file can have`)
}

test "a schedule that's shorter than the inflows is refused" with scenarios {
  expect run_tool(weir_files(good.dams, [20, 20], [20]))
    == refused("the schedule has 1 step, but the inflows have 2")
}

test "a short row is refused with its line, which counts a blank one before the header"
    with scenarios {
  limits = " \n{limits_csv(["Weir,min_flow,1,2,5", "Weir,max_spill,1,2"])}"
  expect run_tool(Files { ..good, limits })
    == refused("limits.csv: a row has a different number of cells than the header, on line 4")
}

test "a bad row is refused with its file and line, even if it's never in force" with scenarios {
  limits = limits_csv(["Weir,min_flow,1,2,30", "Weir,turbine_out,5,6,3"])
  expect run_tool(Files { ..good, limits })
    == refused(`limits.csv: line 3: value: there's no turbine "3", since Weir has 2`)
}

test "a level that leaves the table is refused, even if that's after the run" with scenarios {
  limits = limits_csv(["Weir,max_level,1,9,105 to 110.001"])
  a_level = "a level from 100 to 110 with at most 3 digits after the point"
  expect run_tool(Files { ..good, limits })
    == refused("limits.csv: line 2: value: \"110.001\" isn't {a_level}")
}

test "a missing or bad file of limits is refused by name, before or after a good one"
    with scenarios {
  (name, message) = each(
    ("licence.csv", "line 2: value: \"lots\" isn't {a_flow}"),
    ("headless.csv", "line 1: the header has to be dam,limit,from,to,value"),
    ("missing.csv", "no such file or folder"),
  )
  options = each("--limits {name} --limits outages.csv", "--limits outages.csv --limits {name}")
  others: List<(Text, Text)> = [
    ("licence.csv", limits_csv(["Weir,min_flow,1,3,lots"])),
    ("headless.csv", "Weir,min_flow,1,3,25\n"),
    ("outages.csv", limits_csv(["Weir,turbine_out,2,3,2", "Weir,min_flow,1,1,22"])),
  ]
  expect run_tool(Files { ..good, others }, options) == refused("{name}: {message}")
}
