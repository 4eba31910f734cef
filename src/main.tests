// These tests run the real main on a simulated machine.
import server/scenarios { CommandResult, run_command, start_command, write_file }
import ./planner_files { Files }
import ./samples { francis_chain, francis_dam, two_dam_files }
import ./units { Flow, Metres, plain }

// Gives the scene a machine with these files on it, for a test that writes its own command line.
pub fn with_files(files: Files, scene: fn()) {
  var named: List<(Text, Text)> = [
    ("dams.json", files.dams),
    ("in.csv", files.inflows),
    ("plan.csv", files.schedule),
  ]
  if files.limits is some(text) { named.push(("limits.csv", text)) }
  named.extend(files.others)
  scenarios.run(
    main,
    autostart: false,
    files: named.map(((name, text)) => (name, text.bytes)),
    scene,
  )
}

// Runs the command once on these files, with `--limits limits.csv` if they have limits.
pub fn run_tool(files: Files, options: Str = "") -> CommandResult {
  limits = if files.limits is none { "" } else { "--limits limits.csv" }
  var result: CommandResult? = none
  with_files(files, () => {
    result = run_command("dams.json in.csv plan.csv {limits} {options}")
  })

  result else panic("the scene ran")
}

fn with_tool(scene: fn()) { with_files(two_dam_files, scene) }

// The numbers were checked by hand.
const expected_summary = """
  Totals
  dam     lowest  highest     last     turbines    spilled  overflowed    traveling  energy
               m        m        m           m³         m³          m³           m³     MWh
  Upper  106.000  110.000  106.000  360,000.000      0.000       0.000  216,000.000  58.400
  Lower   40.000   40.500   40.400  252,000.000  7,200.000       0.000        0.000  14.113
  all                                                                                72.512

  Water balance, in m³
  stored at the start     378,000.000
  traveling at the start  108,000.000
  inflow                  219,600.000
  total in                705,600.000
  stored at the end       230,400.000
  traveling at the end    216,000.000
  left the chain          259,200.000
  total out               705,600.000
  unaccounted for               0.000

  Rules that failed
  dam    rule          steps  first step  worst step  worst by, m³/s
  Lower  minimum flow      1           2           2               5

  2 of 6 releases departed from the schedule. A rule FAILED for 1 of 6.

  """

test "a run in which a rule fails prints its summary, and exits with 1" with scenarios {
  with_tool(() => {
    expect run_command("dams.json in.csv plan.csv --format summary")
      == CommandResult { exit_code: 1, stdout: expected_summary }
  })
}

const expected_steps = """
  Upper
  step  inflow  arriving   asked  turbine  asked  spill  overflow      volume    level    head   power  energy  each turbine
          m³/s      m³/s    m³/s     m³/s   m³/s   m³/s      m³/s          m³        m       m      MW     MWh          m³/s
     1  20.000     0.000  20.000   20.000  0.000  0.000     0.000  360000.000  110.000  60.000  12.000  12.000            20
     2  20.000     0.000  70.000   40.000  0.000  0.000     0.000  288000.000  108.000  59.000  23.600  23.600            40  changed
     3  20.000     0.000  40.000   40.000  0.000  0.000     0.000  216000.000  106.000  57.000  22.800  22.800            40

  Lower
  step  inflow  arriving   asked  turbine  asked  spill  overflow     volume   level    head  power  energy  each turbine
          m³/s      m³/s    m³/s     m³/s   m³/s   m³/s      m³/s         m³       m       m     MW     MWh          m³/s
     1   0.000    20.000  25.000   25.000  0.000  0.000     0.000      0.000  40.000  20.250  5.063   5.063        25 | 0
     2   0.000    20.000  25.000   20.000  0.000  0.000     0.000      0.000  40.000  20.000  4.000   4.000        20 | 0  FAILED
     3   1.000    30.000  25.000   25.000  2.000  2.000     0.000  14400.000  40.400  20.200  5.050   5.050        25 | 0

  """

const expected_departures = """
  Departures and failures (a release is turbine flow + spill, in m³/s)
  Step 2, Upper: asked for 70 + 0, released 40 + 0
    70 + 0 leaves the river 20 above the 50 that the ramp up allows
    50 + 0 is 10 inside a forbidden range of the turbines, whose nearest edge is 40
  Step 2, Lower: asked for 25 + 0, released 20 + 0
    25 + 0 is 5 more than the 20 that there's water for
    FAILED minimum flow: 20 + 0 leaves the river 5 short of its minimum flow of 25

  """

test "the full report has every section" with scenarios {
  with_tool(() => {
    expect run_command("dams.json in.csv plan.csv") == CommandResult {
      exit_code: 1,
      stdout: "{expected_steps}\n{expected_departures}\n{expected_summary}",
    }
  })
}

pub const csv_heading = "step,dam,inflow_m3s,arriving_m3s,asked_turbine_m3s,turbine_m3s,asked_spill_m3s,spill_m3s,overflow_m3s,volume_m3,level_m,head_m,power_mw,energy_mwh,each_turbine_m3s,status,notes"

const expected_csv = """
  {csv_heading}
  1,Upper,20.000,0.000,20.000,20.000,0.000,0.000,0.000,360000.000,110.000,60.000,12.000,12.000,20,,
  1,Lower,0.000,20.000,25.000,25.000,0.000,0.000,0.000,0.000,40.000,20.250,5.063,5.063,25 | 0,,
  "2","Upper","20.000","0.000","70.000","40.000","0.000","0.000","0.000","288000.000","108.000","59.000","23.600","23.600","40","changed","70 + 0 leaves the river 20 above the 50 that the ramp up allows. 50 + 0 is 10 inside a forbidden range of the turbines, whose nearest edge is 40"
  "2","Lower","0.000","20.000","25.000","20.000","0.000","0.000","0.000","0.000","40.000","20.000","4.000","4.000","20 | 0","FAILED","25 + 0 is 5 more than the 20 that there's water for. FAILED minimum flow: 20 + 0 leaves the river 5 short of its minimum flow of 25"
  3,Upper,20.000,0.000,40.000,40.000,0.000,0.000,0.000,216000.000,106.000,57.000,22.800,22.800,40,,
  3,Lower,1.000,30.000,25.000,25.000,2.000,2.000,0.000,14400.000,40.400,20.200,5.050,5.050,25 | 0,,

  """

test "the CSV has a row for each dam in each step" with scenarios {
  with_tool(() => {
    expect run_command("dams.json in.csv plan.csv --format csv")
      == CommandResult { exit_code: 1, stdout: expected_csv }
  })
}

test "a run that keeps every rule exits with 0, even if it departs from the schedule"
    with scenarios {
  with_tool(() => {
    write_file("in.csv", two_dam_files.inflows.replace(",0\n", ",9\n"))
    result = run_command("dams.json in.csv plan.csv")
    expect result.exit_code == 0
    expect result.stdout.ends_with(
      "1 of 6 releases departed from the schedule. Every rule was kept.\n"
    )
  })
}

test "bad input exits with 2, and names the file" with scenarios {
  with_tool(() => {
    expect run_command("x in.csv plan.csv")
      == CommandResult { exit_code: 2, stderr: "reservoir: x: no such file or folder\n" }
    expect run_command("dams.json plan.csv in.csv") == CommandResult {
      exit_code: 2,
      stderr: "reservoir: plan.csv: there's no column \"Upper inflow\"\n",
    }

    expect run_command("dams.json").exit_code == 2
  })
}

test "a report that can't be written exits with 3" with scenarios {
  with_tool(() => {
    process = start_command("dams.json in.csv plan.csv")
    process.close_output()
    expect process.wait_for_exit(1m) == 3
  })
}

fn one_column(heading: Str, flows: [Flow]) -> Text {
  var text = "step,{heading}\n"
  for at, flow in flows { text.add("{at + 1},{flow}\n") }
  text
}

fn steady(flow: Flow, steps: Size) -> List<Flow> { List.filled(steps, flow) }

fn limits_text(rows: [Text]) -> Text { "dam,limit,from,to,value\n{rows.join("\n")}\n" }

test "limits that are never in force change nothing" with scenarios {
  with_tool(() => {
    write_file("limits.csv", limits_text([each("", "Upper,min_flow,4,10000000,500")]))
    expect run_command("dams.json in.csv plan.csv --limits limits.csv")
      == run_command("dams.json in.csv plan.csv")
  })
}

fn with_francis_weir(scene: fn()) {
  with_tool(() => {
    write_file("dams.json", francis_chain([francis_dam()]))
    write_file("in.csv", one_column("Weir inflow", steady(50, 3)))
    write_file("plan.csv", one_column("Weir turbine", [20, 150, 20]))
    scene()
  })
}

// Runs Millrace, which is from 100 to 110 m, and then Highgate, which is from `bottom` to 120 m.
fn run_millrace_first(bottom: Metres) -> CommandResult {
  dams = [francis_dam("Millrace"), francis_dam("Highgate", bottom, 120)]
  write_file("dams.json", francis_chain(dams))
  write_file("in.csv", "step,Millrace inflow,Highgate inflow\n1,20,5\n")
  write_file("plan.csv", "step,Millrace turbine,Highgate turbine\n1,20,25\n")
  run_command("dams.json in.csv plan.csv --format csv")
}

const meeting_tables_csv = """
  {csv_heading}
  1,Millrace,20.000,0.000,20.000,20.000,0.000,0.000,0.000,1800000.000,105.000,50.000,10.000,10.000,20 | 0,,
  1,Highgate,5.000,20.000,25.000,25.000,0.000,0.000,0.000,1800000.000,115.000,50.000,12.500,12.500,25 | 0,,

  """

test "tables of levels that just meet are accepted, whatever the tailwaters" with scenarios {
  with_tool(() => {
    expect run_millrace_first(110) == CommandResult { exit_code: 0, stdout: meeting_tables_csv }
  })
}

test "a daily step hides the 18 dry hours that steps which divide the delay show" with scenarios {
  (step_count, exit_code, verdict) = each(
    (1, 0, "Every rule was kept.\n"),
    (4, 1, "A rule FAILED for 3 of 8.\n"),
    (24, 1, "A rule FAILED for 18 of 48.\n"),
  )
  site = `
    "levels": [{"volume": 0, "level": 100}, {"volume": 2e7, "level": 110}],
    "tailwater_level": 50, "turbines": [], "initial_release": 0
    `
  dams = """
    \{"step_minutes": {24 * 60 / step_count}, "dams": [
      \{"name": "A", {site}, "initial_volume": 1e7, "min_flow": 0, "delay_minutes": {18 * 60}},
      \{"name": "B", {site}, "initial_volume": 0, "min_flow": 25, "delay_minutes": 0}]}
    """
  var given = "step,A inflow,B inflow\n", plan = "step,A turbine,A spill,B turbine,B spill\n"
  for step in 1..=step_count {
    given.add("{step},0,0\n")
    plan.add("{step},0,100,0,25\n")
  }

  with_tool(() => {
    write_file("dams.json", dams)
    write_file("in.csv", given)
    write_file("plan.csv", plan)
    result = run_command("dams.json in.csv plan.csv")
    expect result.exit_code == exit_code
    expect result.stdout.ends_with(verdict)
  })
}

const blank_lines_csv = """
  {csv_heading}
  1,Weir,50.000,0.000,20.000,20.000,0.000,0.000,0.000,1908000.000,105.300,50.150,10.030,10.030,20 | 0,,
  "2","Weir","50.000","0.000","150.000","100.000","0.000","0.000","0.000","1728000.000","104.800","50.050","50.050","50.050","100 | 0","changed","150 + 0 is 50 over the turbines' capacity of 100"
  3,Weir,50.000,0.000,20.000,20.000,0.000,0.000,0.000,1836000.000,105.100,49.950,9.990,9.990,20 | 0,,

  """

test "lines of spaces and tabs are skipped in every CSV file" with scenarios {
  with_francis_weir(() => {
    write_file("in.csv", " \nstep,Weir inflow\n1,50\n\t\n2,50\n3,50\n  ")
    write_file("plan.csv", "step,Weir turbine\r\n1,20\r\n \t \r\n2,150\r\n3,20\r\n  \r\n")
    write_file("limits.csv", "\t\ndam,limit,from,to,value\n  \nWeir,turbine_out,2,3,2\n \n")
    expect run_command("dams.json in.csv plan.csv --limits limits.csv --format csv")
      == CommandResult { exit_code: 0, stdout: blank_lines_csv }
  })
}
