// Worked reports of how one dam feeds the next: their order, and the water's travel.
import server/scenarios { CommandResult }
import /src/main { run_tool }
import /src/planner_files { Files, TestDam, dams_file, sheet, steady, straight_table }
import /src/samples { csv_heading }

const meeting_tables_csv = """
  {csv_heading}
  1,Millrace,20.000,0.000,20.000,20.000,0.000,0.000,0.000,1800000.000,105.000,50.000,10.000,10.000,20 | 0,,
  1,Highgate,5.000,20.000,25.000,25.000,0.000,0.000,0.000,1800000.000,115.000,50.000,12.500,12.500,25 | 0,,

  """

test "tables of levels that just meet are accepted, whatever the tailwaters" with scenarios {
  levels = straight_table(3_600_000, bottom: 110, top: 120)
  files = Files {
    dams: dams_file([
      TestDam { name: "Millrace" },
      TestDam { name: "Highgate", levels, tailwater_level: 65 },
    ]),
    inflows: "step,Millrace inflow,Highgate inflow\n1,20,5\n",
    schedule: "step,Millrace turbine,Highgate turbine\n1,20,25\n",
  }

  expect run_tool(files, "--format csv")
    == CommandResult { exit_code: 0, stdout: meeting_tables_csv }
}

test "a daily step hides the 18 dry hours that steps which divide the delay show" with scenarios {
  (step_count, exit_code, verdict) = each(
    (1, 0, "Every rule was kept.\n"),
    (4, 1, "A rule FAILED for 3 of 8.\n"),
    (24, 1, "A rule FAILED for 18 of 48.\n"),
  )
  site = TestDam {
    levels: straight_table(20_000_000),
    initial_release: 0,
    tailwater_level: 50,
    turbines: [],
  }

  dams = [
    TestDam { ..site, name: "A", initial_volume: 10_000_000, delay_minutes: 18 * 60 },
    TestDam { ..site, name: "B", initial_volume: 0, min_flow: 25 },
  ]
  zeros = steady(0, step_count)
  result = run_tool(Files {
    dams: dams_file(dams, models: [], step_minutes: 24 * 60 / step_count),
    inflows: sheet([("A inflow", zeros), ("B inflow", zeros)]),
    schedule: sheet([
      ("A turbine", zeros),
      ("A spill", steady(100, step_count)),
      ("B turbine", zeros),
      ("B spill", steady(25, step_count)),
    ]),
  })

  expect result.exit_code == exit_code
  expect result.stdout.ends_with(verdict)
}
