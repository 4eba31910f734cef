// Worked reports of how one dam feeds the next: their order, and the water's travel.
import server/scenarios { CommandResult }
import /src/main { run_tool }
import /src/planner_files { Files, TestDam, dams_file, sheet, steady, straight_table }
import /src/samples { csv_heading, upper }

const meeting_tables_csv = """
  {csv_heading}
  1,Millrace,20.000,0.000,20.000,20.000,0.000,0.000,0.000,1800000.000,105.000,50.000,10.000,10.000,20 | 0,,
  1,Highgate,5.000,20.000,25.000,25.000,0.000,0.000,0.000,1800000.000,115.000,50.000,12.500,12.500,25 | 0,,

  """

test "tables of levels that just meet are accepted, whatever the tailwaters" with scenarios {
  levels = straight_table(3_600_000, bottom: 110, top: 120)
  files = Files {
    dams: dams_file([
      TestDam { name: "Millrace" },
      TestDam { name: "Highgate", levels, tailwater_level: 65 },
    ]),
    inflows: "step,Millrace inflow,Highgate inflow\n1,20,5\n",
    schedule: "step,Millrace turbine,Highgate turbine\n1,20,25\n",
  }

  expect run_tool(files, "--format csv")
    == CommandResult { exit_code: 0, stdout: meeting_tables_csv }
}

test "a daily step hides the 18 dry hours that steps which divide the delay show" with scenarios {
  (step_count, exit_code, verdict) = each(
    (1, 0, "Every rule was kept.\n"),
    (4, 1, "A rule FAILED for 3 of 8.\n"),
    (24, 1, "A rule FAILED for 18 of 48.\n"),
  )
  site = TestDam {
    levels: straight_table(20_000_000),
    initial_release: 0,
    tailwater_level: 50,
    turbines: [],
  }

  dams = [
    TestDam { ..site, name: "A", initial_volume: 10_000_000, delay_minutes: 18 * 60 },
    TestDam { ..site, name: "B", initial_volume: 0, min_flow: 25 },
  ]
  zeros = steady(0, step_count)
  result = run_tool(Files {
    dams: dams_file(dams, models: [], step_minutes: 24 * 60 / step_count),
    inflows: sheet([("A inflow", zeros), ("B inflow", zeros)]),
    schedule: sheet([
      ("A turbine", zeros),
      ("A spill", steady(100, step_count)),
      ("B turbine", zeros),
      ("B spill", steady(25, step_count)),
    ]),
  })

  expect result.exit_code == exit_code
  expect result.stdout.ends_with(verdict)
}

const below_sea_summary = """
  Totals
  dam       lowest  highest     last     turbines      spilled  overflowed    traveling  energy
                 m        m        m           m³           m³          m³           m³     MWh
  Upper    103.500  105.000  103.500  216,000.000        0.000       0.000  108,000.000  29.550
  Barrage   -2.500    1.000   -1.500        0.000  252,000.000       0.000  864,000.000   0.000
  Pit      -55.000  -53.800  -53.800   64,800.000        0.000       0.000   10,800.000   9.108
  all                                                                                    38.658

  Water balance, in m³
  stored at the start       540,000.000
  traveling at the start    783,000.000
  inflow                    162,000.000
  total in                1,485,000.000
  stored at the end         439,200.000
  traveling at the end      982,800.000
  left the chain             63,000.000
  total out               1,485,000.000
  unaccounted for                 0.000

  1 of 9 releases departed from the schedule. Every rule was kept.

  """

test "a chain may go below the sea, with a dam that has no turbines and a delay beyond the run"
    with scenarios {
  barrage = TestDam {
    ..upper,
    name: "Barrage",
    levels: straight_table(360_000, bottom: -4, top: 6),
    tailwater_level: -49,
    turbines: [],
    delay_minutes: 600,
  }

  pit = TestDam {
    ..upper,
    name: "Pit",
    levels: straight_table(360_000, bottom: -60, top: -50),
    initial_release: 10,
    tailwater_level: -105,
    delay_minutes: 15,
  }

  files = Files {
    dams: dams_file([TestDam { ..upper, delay_minutes: 45 }, barrage, pit], step_minutes: 30),
    inflows: "step,Upper inflow,Barrage inflow,Pit inflow\n1,30,0,0\n2,30,0,0\n3,30,0,0\n",
    schedule: "step,Upper turbine,Upper spill,Barrage turbine,Barrage spill,Pit turbine,Pit spill\n"
      + "1,40,0,0,60,12,0\n2,40,0,5,60,12,0\n3,40,0,0,20,12,0\n",
  }

  expect run_tool(files, "--format summary")
    == CommandResult { exit_code: 0, stdout: below_sea_summary }
}
