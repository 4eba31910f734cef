// These tests run the real main on a simulated machine.
import csv
import random
import server/scenarios { CommandResult, run_command, start_command, write_file }
import ./model
import ./model_report { unrounded }
import ./planner_files { Files }
import ./samples { francis_chain, francis_dam, two_dams }
import ./small_chains { SmallChain, Width }
import ./units { Flow, Metres, plain }

const inflows = "step,Upper inflow,Lower inflow\n1,20,0\n2,20,0\n3,20,1\n"

// Upper is asked to rise too fast, into its forbidden range. Lower runs dry in step 2.
const schedule = "step,Upper turbine,Lower turbine,Lower spill\n1,20,25,0\n2,70,25,0\n3,40,25,2\n"

// Gives the scene a machine with these files on it, for a test that writes its own command line.
pub fn with_files(files: Files, scene: fn()) {
  var named: List<(Text, Text)> = [
    ("dams.json", files.dams),
    ("in.csv", files.inflows),
    ("plan.csv", files.schedule),
  ]
  if files.limits is some(text) { named.push(("limits.csv", text)) }
  named.extend(files.others)
  scenarios.run(
    main,
    autostart: false,
    files: named.map(((name, text)) => (name, text.bytes)),
    scene,
  )
}

// Runs the command once on these files, with `--limits limits.csv` if they have limits.
pub fn run_tool(files: Files, options: Str = "") -> CommandResult {
  limits = if files.limits is none { "" } else { "--limits limits.csv" }
  var result: CommandResult? = none
  with_files(files, () => {
    result = run_command("dams.json in.csv plan.csv {limits} {options}")
  })

  result else panic("the scene ran")
}

fn with_tool(scene: fn()) {
  files = [("dams.json", two_dams), ("in.csv", inflows), ("plan.csv", schedule)]
  scenarios.run(
    main,
    autostart: false,
    files: files.map(((name, text)) => (name, text.bytes)),
    scene,
  )
}

// The numbers were checked by hand.
const expected_summary = """
  Totals
  dam     lowest  highest     last     turbines    spilled  overflowed    traveling  energy
               m        m        m           m³         m³          m³           m³     MWh
  Upper  106.000  110.000  106.000  360,000.000      0.000       0.000  216,000.000  58.400
  Lower   40.000   40.500   40.400  252,000.000  7,200.000       0.000        0.000  14.113
  all                                                                                72.512

  Water balance, in m³
  stored at the start     378,000.000
  traveling at the start  108,000.000
  inflow                  219,600.000
  total in                705,600.000
  stored at the end       230,400.000
  traveling at the end    216,000.000
  left the chain          259,200.000
  total out               705,600.000
  unaccounted for               0.000

  Rules that failed
  dam    rule          steps  first step  worst step  worst by, m³/s
  Lower  minimum flow      1           2           2               5

  2 of 6 releases departed from the schedule. A rule FAILED for 1 of 6.

  """

test "a run in which a rule fails prints its summary, and exits with 1" with scenarios {
  with_tool(() => {
    expect run_command("dams.json in.csv plan.csv --format summary")
      == CommandResult { exit_code: 1, stdout: expected_summary }
  })
}

const expected_steps = """
  Upper
  step  inflow  arriving   asked  turbine  asked  spill  overflow      volume    level    head   power  energy  each turbine
          m³/s      m³/s    m³/s     m³/s   m³/s   m³/s      m³/s          m³        m       m      MW     MWh          m³/s
     1  20.000     0.000  20.000   20.000  0.000  0.000     0.000  360000.000  110.000  60.000  12.000  12.000            20
     2  20.000     0.000  70.000   40.000  0.000  0.000     0.000  288000.000  108.000  59.000  23.600  23.600            40  changed
     3  20.000     0.000  40.000   40.000  0.000  0.000     0.000  216000.000  106.000  57.000  22.800  22.800            40

  Lower
  step  inflow  arriving   asked  turbine  asked  spill  overflow     volume   level    head  power  energy  each turbine
          m³/s      m³/s    m³/s     m³/s   m³/s   m³/s      m³/s         m³       m       m     MW     MWh          m³/s
     1   0.000    20.000  25.000   25.000  0.000  0.000     0.000      0.000  40.000  20.250  5.063   5.063        25 | 0
     2   0.000    20.000  25.000   20.000  0.000  0.000     0.000      0.000  40.000  20.000  4.000   4.000        20 | 0  FAILED
     3   1.000    30.000  25.000   25.000  2.000  2.000     0.000  14400.000  40.400  20.200  5.050   5.050        25 | 0

  """

const expected_departures = """
  Departures and failures (a release is turbine flow + spill, in m³/s)
  Step 2, Upper: asked for 70 + 0, released 40 + 0
    70 + 0 leaves the river 20 above the 50 that the ramp up allows
    50 + 0 is 10 inside a forbidden range of the turbines, whose nearest edge is 40
  Step 2, Lower: asked for 25 + 0, released 20 + 0
    25 + 0 is 5 more than the 20 that there's water for
    FAILED minimum flow: 20 + 0 leaves the river 5 short of its minimum flow of 25

  """

test "the full report has every section" with scenarios {
  with_tool(() => {
    expect run_command("dams.json in.csv plan.csv") == CommandResult {
      exit_code: 1,
      stdout: "{expected_steps}\n{expected_departures}\n{expected_summary}",
    }
  })
}

pub const csv_heading = "step,dam,inflow_m3s,arriving_m3s,asked_turbine_m3s,turbine_m3s,asked_spill_m3s,spill_m3s,overflow_m3s,volume_m3,level_m,head_m,power_mw,energy_mwh,each_turbine_m3s,status,notes"

const expected_csv = """
  {csv_heading}
  1,Upper,20.000,0.000,20.000,20.000,0.000,0.000,0.000,360000.000,110.000,60.000,12.000,12.000,20,,
  1,Lower,0.000,20.000,25.000,25.000,0.000,0.000,0.000,0.000,40.000,20.250,5.063,5.063,25 | 0,,
  "2","Upper","20.000","0.000","70.000","40.000","0.000","0.000","0.000","288000.000","108.000","59.000","23.600","23.600","40","changed","70 + 0 leaves the river 20 above the 50 that the ramp up allows. 50 + 0 is 10 inside a forbidden range of the turbines, whose nearest edge is 40"
  "2","Lower","0.000","20.000","25.000","20.000","0.000","0.000","0.000","0.000","40.000","20.000","4.000","4.000","20 | 0","FAILED","25 + 0 is 5 more than the 20 that there's water for. FAILED minimum flow: 20 + 0 leaves the river 5 short of its minimum flow of 25"
  3,Upper,20.000,0.000,40.000,40.000,0.000,0.000,0.000,216000.000,106.000,57.000,22.800,22.800,40,,
  3,Lower,1.000,30.000,25.000,25.000,2.000,2.000,0.000,14400.000,40.400,20.200,5.050,5.050,25 | 0,,

  """

test "the CSV has a row for each dam in each step" with scenarios {
  with_tool(() => {
    expect run_command("dams.json in.csv plan.csv --format csv")
      == CommandResult { exit_code: 1, stdout: expected_csv }
  })
}

test "a run that keeps every rule exits with 0, even if it departs from the schedule"
    with scenarios {
  with_tool(() => {
    write_file("in.csv", inflows.replace(",0\n", ",9\n"))
    result = run_command("dams.json in.csv plan.csv")
    expect result.exit_code == 0
    expect result.stdout.ends_with(
      "1 of 6 releases departed from the schedule. Every rule was kept.\n"
    )
  })
}

test "bad input exits with 2, and names the file" with scenarios {
  with_tool(() => {
    expect run_command("x in.csv plan.csv")
      == CommandResult { exit_code: 2, stderr: "reservoir: x: no such file or folder\n" }
    expect run_command("dams.json plan.csv in.csv") == CommandResult {
      exit_code: 2,
      stderr: "reservoir: plan.csv: there's no column \"Upper inflow\"\n",
    }

    expect run_command("dams.json").exit_code == 2
  })
}

test "a report that can't be written exits with 3" with scenarios {
  with_tool(() => {
    process = start_command("dams.json in.csv plan.csv")
    process.close_output()
    expect process.wait_for_exit(1m) == 3
  })
}

fn one_column(heading: Str, flows: [Flow]) -> Text {
  var text = "step,{heading}\n"
  for at, flow in flows { text.add("{at + 1},{flow}\n") }
  text
}

fn steady(flow: Flow, steps: Size) -> List<Flow> { List.filled(steps, flow) }

fn limits_text(rows: [Text]) -> Text { "dam,limit,from,to,value\n{rows.join("\n")}\n" }

test "limits that are never in force change nothing" with scenarios {
  with_tool(() => {
    write_file("limits.csv", limits_text([each("", "Upper,min_flow,4,10000000,500")]))
    expect run_command("dams.json in.csv plan.csv --limits limits.csv")
      == run_command("dams.json in.csv plan.csv")
  })
}

fn with_francis_weir(scene: fn()) {
  with_tool(() => {
    write_file("dams.json", francis_chain([francis_dam()]))
    write_file("in.csv", one_column("Weir inflow", steady(50, 3)))
    write_file("plan.csv", one_column("Weir turbine", [20, 150, 20]))
    scene()
  })
}

// Runs Millrace, which is from 100 to 110 m, and then Highgate, which is from `bottom` to 120 m.
fn run_millrace_first(bottom: Metres) -> CommandResult {
  dams = [francis_dam("Millrace"), francis_dam("Highgate", bottom, 120)]
  write_file("dams.json", francis_chain(dams))
  write_file("in.csv", "step,Millrace inflow,Highgate inflow\n1,20,5\n")
  write_file("plan.csv", "step,Millrace turbine,Highgate turbine\n1,20,25\n")
  run_command("dams.json in.csv plan.csv --format csv")
}

const meeting_tables_csv = """
  {csv_heading}
  1,Millrace,20.000,0.000,20.000,20.000,0.000,0.000,0.000,1800000.000,105.000,50.000,10.000,10.000,20 | 0,,
  1,Highgate,5.000,20.000,25.000,25.000,0.000,0.000,0.000,1800000.000,115.000,50.000,12.500,12.500,25 | 0,,

  """

test "tables of levels that just meet are accepted, whatever the tailwaters" with scenarios {
  with_tool(() => {
    expect run_millrace_first(110) == CommandResult { exit_code: 0, stdout: meeting_tables_csv }
  })
}

test "a daily step hides the 18 dry hours that steps which divide the delay show" with scenarios {
  (step_count, exit_code, verdict) = each(
    (1, 0, "Every rule was kept.\n"),
    (4, 1, "A rule FAILED for 3 of 8.\n"),
    (24, 1, "A rule FAILED for 18 of 48.\n"),
  )
  site = `
    "levels": [{"volume": 0, "level": 100}, {"volume": 2e7, "level": 110}],
    "tailwater_level": 50, "turbines": [], "initial_release": 0
    `
  dams = """
    \{"step_minutes": {24 * 60 / step_count}, "dams": [
      \{"name": "A", {site}, "initial_volume": 1e7, "min_flow": 0, "delay_minutes": {18 * 60}},
      \{"name": "B", {site}, "initial_volume": 0, "min_flow": 25, "delay_minutes": 0}]}
    """
  var given = "step,A inflow,B inflow\n", plan = "step,A turbine,A spill,B turbine,B spill\n"
  for step in 1..=step_count {
    given.add("{step},0,0\n")
    plan.add("{step},0,100,0,25\n")
  }

  with_tool(() => {
    write_file("dams.json", dams)
    write_file("in.csv", given)
    write_file("plan.csv", plan)
    result = run_command("dams.json in.csv plan.csv")
    expect result.exit_code == exit_code
    expect result.stdout.ends_with(verdict)
  })
}

const blank_lines_csv = """
  {csv_heading}
  1,Weir,50.000,0.000,20.000,20.000,0.000,0.000,0.000,1908000.000,105.300,50.150,10.030,10.030,20 | 0,,
  "2","Weir","50.000","0.000","150.000","100.000","0.000","0.000","0.000","1728000.000","104.800","50.050","50.050","50.050","100 | 0","changed","150 + 0 is 50 over the turbines' capacity of 100"
  3,Weir,50.000,0.000,20.000,20.000,0.000,0.000,0.000,1836000.000,105.100,49.950,9.990,9.990,20 | 0,,

  """

test "lines of spaces and tabs are skipped in every CSV file" with scenarios {
  with_francis_weir(() => {
    write_file("in.csv", " \nstep,Weir inflow\n1,50\n\t\n2,50\n3,50\n  ")
    write_file("plan.csv", "step,Weir turbine\r\n1,20\r\n \t \r\n2,150\r\n3,20\r\n  \r\n")
    write_file("limits.csv", "\t\ndam,limit,from,to,value\n  \nWeir,turbine_out,2,3,2\n \n")
    expect run_command("dams.json in.csv plan.csv --limits limits.csv --format csv")
      == CommandResult { exit_code: 0, stdout: blank_lines_csv }
  })
}

data BlankLine { place: u8, are_tabs: List<Bool> }
data Layout { blanks: List<BlankLine>, has_mark: Bool, has_cr: Bool, has_last_ending: Bool }

// Puts the blank lines into a file. They're empty unless `is_padded`.
fn Layout.apply(self, text: Str, is_padded: Bool) -> Text {
  var lines = text.lines().map(line => "{line}")
  for blank in @blanks {
    padding = blank.are_tabs.map(is_tab => if is_tab { "\t" } else { " " }).join("")
    lines.insert(Int(blank.place) % (lines.size + 1), if is_padded { padding } else { "" })
  }

  mark = if @has_mark { "\u{feff}" } else { "" }
  ending = if @has_cr { "\r\n" } else { "\n" }
  "{mark}{lines.join(ending)}{if @has_last_ending { ending } else { "" }}"
}

test "spaces and tabs on an empty line change no answer, and no line's number" (
  layout: Layout,
  has_bad_row: Bool,
) with scenarios {
  limits = limits_text([`"Lower",turbine_out,1,2,2`, "Upper,min_flow,2,3,45"])
  (name, good) = each(("in.csv", inflows), ("plan.csv", schedule), ("limits.csv", limits))
  text = if has_bad_row { "{good} , \n" } else { "{good}" }
  command = "dams.json in.csv plan.csv --limits limits.csv"
  with_tool(() => {
    write_file("limits.csv", limits)
    write_file(name, layout.apply(text, is_padded: false))
    expected = run_command(command)
    expect expected.exit_code == if has_bad_row { 2 } else { 1 }

    write_file(name, layout.apply(text, is_padded: true))
    expect run_command(command) == expected
  })
}

// Mostly digits and punctuation, so that a damaged file often still parses.
const damage = `0123456789-.,e"[]{} x`

test "a damaged file is refused or run, and never crashes" (file: u8, position: u16, byte: u8?) {
  var texts: List<Text> = [two_dams, inflows, schedule]
  var bytes = copy texts[file % 3].bytes
  at = Int(position) % bytes.size
  if byte is some(choice) {
    bytes[at] = damage[Int(choice) % damage.size]
  } else {
    _ = bytes.remove(at)
  }

  texts[file % 3] = bytes.utf8_lossy()

  {
    dams = chain_file.parse(texts[0])
    given = plan_file.parse_inflows(texts[1], dams)
    plans = plan_file.combine(dams, given, plan_file.parse_schedule(texts[2], dams))
    balance = chain.run_all(plans, given.step_count).balance
    expect balance.total_in() == balance.total_out()
  } catch problem {
    expect not problem.message.is_empty()
  }
}

test "damaged limits are refused with a line or run, and never crash" (position: u16, byte: u8?)
    with scenarios {
  rows: List<Text> = [
    "Lower,turbine_out,1,2,2",
    "Upper,min_flow,2,30,15.5",
    "Upper,max_spill,1,1,0",
    "Upper,max_level,1,3,112 to 104.25",
    "Lower,min_level,2,9999999,41",
  ]
  var bytes = limits_text(rows).into_bytes()
  at = Int(position) % bytes.size
  if byte is some(choice) {
    bytes[at] = damage[Int(choice) % damage.size]
  } else {
    _ = bytes.remove(at)
  }

  with_tool(() => {
    write_file("limits.csv", bytes)
    result = run_command("dams.json in.csv plan.csv --limits limits.csv")
    if result.exit_code == 2 {
      expect result.stderr.starts_with("reservoir: limits.csv: ")
        and result.stderr.contains("line ")
    } else {
      expect result.exit_code == if result.stdout.contains("FAILED") { 1 } else { 0 }
    }
  })
}

fn with_small_files(small: SmallChain, scene: fn()) {
  with_tool(() => {
    write_file("dams.json", small.dams_file())
    write_file("in.csv", small.inflows_file())
    write_file("plan.csv", small.schedule_file())
    write_file("limits.csv", limits_text(small.limit_lines()))
    scene()
  })
}

fn run_small(small: SmallChain, format: Str = "full") -> CommandResult {
  limits = if small.limits is none { "" } else { " --limits limits.csv" }
  run_command("dams.json in.csv plan.csv --format {format}{limits}")
}

test "a generated chain's files are accepted, and its water is accounted for" (small: SmallChain)
    with scenarios {
  with_small_files(small, () => {
    result = run_small(small, "summary")
    expect result.stderr == ""
    expect result.stdout.lines().any(line => line.words().list() == ["unaccounted", "for", "0.000"])
  })
}

test "the CSV agrees with a model that tries every release" (small: SmallChain) with scenarios {
  run = model.run(small)
  with_small_files(small, () => {
    result = run_small(small, "csv")
    expect (result.exit_code, result.stderr) == (model_report.exit_code(run), "")

    var reader = csv.named_reader(result.stdout, ',')
    for expected in model_report.csv_rows(small, run) {
      expect reader.next()
      expect unrounded(reader.row, expected) == expected
    }

    expect not reader.next()
  })
}

test "splitting forbidden ranges changes no answer" (small: SmallChain, cut: Width) with scenarios {
  with_small_files(small, () => {
    whole = run_small(small)
    write_file("dams.json", small.dams_file(cut))
    expect whole.stderr == ""
    expect run_small(small) == whole
  })
}

test "reordering or repeating rows changes no answer" (small: SmallChain, seed: u32)
    with scenarios {
  var rng = random.new(seed), rows = small.limit_lines()
  for row in small.limit_lines() { rows.grow_by(rng.below(3), row) }
  rng.shuffle(edit rows)
  with_small_files(small, () => {
    first = run_small(small)
    write_file("limits.csv", limits_text(rows))
    expect first.stderr == ""
    expect run_small(small) == first
  })
}

type FileCount = Int where 1 <= it <= 5

test "dividing the rows among files, in any order, changes no answer" (
  small: SmallChain,
  file_count: FileCount,
  seed: u32,
) with scenarios {
  var rng = random.new(seed), rows = small.limit_lines()
  var files = List.filled(file_count, List<Text>())
  rng.shuffle(edit rows)
  for row in rows { files[rng.below(file_count)].push(row) }
  with_small_files(small, () => {
    var command: Text = "dams.json in.csv plan.csv"
    for at, part in files {
      write_file("part{at}.csv", limits_text(part))
      command.add(" --limits part{at}.csv")
    }

    whole = run_small(small)
    expect whole.stderr == ""
    expect run_command(command) == whole
  })
}

fn words(line: Str) -> List<Text> { line.words().map(word => "{word}") }

test "the report and the summary agree with the model" (small: SmallChain, is_full: Bool)
    with scenarios {
  run = model.run(small)
  format = if is_full { "full" } else { "summary" }
  expected = if is_full {
    model_report.full_lines(small, run)
  } else {
    model_report.summary_lines(small, run)
  }

  with_small_files(small, () => {
    result = run_small(small, format)
    expect (result.exit_code, result.stderr) == (model_report.exit_code(run), "")

    printed = result.stdout.lines().filter(line => not line.is_empty())
    expect printed.size == expected.size
    for at, line in expected {
      expect unrounded(words(printed[at]), words(line)) == words(line)
    }
  })
}

// The ends of what a number may be, which is where arithmetic could leave its range.
table Extreme | flow: Str  | volume: Str | minutes: Str | level: Str {
  least       | "0"        | "0"         | "0"          | "0"
  small       | "0.001"    | "0.001"     | "1"          | "0.001"
  large       | "9999999"  | "3e14"      | "499999"     | "29999.999"
  most        | "10000000" | "1e15"      | "1000000"    | "100000"
}

data ExtremeDam { stored: Extreme, delay: Extreme, flows: [Extreme; 8] }

fn ExtremeDam.entry(self, name: Str) -> Text {
  """
    \{"name": "{name}", "initial_volume": {@stored.volume}, "delay_minutes": {@delay.minutes},
    "levels": [\{"volume": 0, "level": 0}, \{"volume": 1e15, "level": 1e5}],
    "max_volume": {if @stored is :most { "1e15" } else { "3e14" }},
    "tailwater_level": 0, "turbines": ["t", "t"], "initial_release": {@flows[0].flow},
    "min_flow": {@flows[1].flow}, "max_spill": {@flows[2].flow},
    "ramp_up_per_hour": {@flows[3].flow}, "ramp_down_per_hour": {@flows[4].flow}}
    """
}

test "extreme numbers are run, unless they add up to too much water" (
  a: ExtremeDam,
  b: ExtremeDam,
  step: Extreme,
  limits: [Extreme; 6],
  withdrawals: [Extreme; 2],
) with scenarios {
  power = `{"flows": [0.001, 1e7], "heads": [0, 1e5], "megawatts": [[0, 1e6], [1e6, 1e6]]}`
  dams = """
    \{"step_minutes": {if step is :least { "60" } else { step.minutes }},
    "turbine_models": \{"t": \{"power": {power}}}, "dams": [{a.entry("A")}, {b.entry("B")}]}
    """
  given = "{a.flows[5].flow},{b.flows[5].flow}"
  taken = "{withdrawals[0].flow},{withdrawals[1].flow}"
  asked = [a, b].map(dam => "{dam.flows[6].flow},{dam.flows[7].flow}").join(",")
  with_tool(() => {
    write_file("dams.json", dams)
    write_file("in.csv", "step,A inflow,B inflow\n1,{given}\n2,0,0\n")
    write_file(
      "canals.csv",
      "step,A inflow,B inflow,A withdrawal,B withdrawal\n1,{given},{taken}\n2,0,0,{taken}\n",
    )
    write_file("plan.csv", "step,A turbine,A spill,B turbine,B spill\n1,{asked}\n2,{asked}\n")
    write_file("limits.csv", limits_text([
      "A,turbine_out,2,10000000,1",
      "A,min_flow,2,10000000,{limits[0].flow}",
      "B,max_spill,1,10000000,{limits[1].flow}",
      "A,max_level,1,10000000,{limits[2].level} to {limits[3].level}",
      "A,min_level,1,2,{limits[3].level} to {limits[4].level}",
      "B,min_level,1,10000000,{limits[4].level} to {limits[5].level}",
      "B,max_level,2,2,{limits[5].level}",
    ]))
    for files in [
      "in.csv plan.csv",
      "in.csv plan.csv --limits limits.csv",
      "canals.csv plan.csv",
      "canals.csv plan.csv --limits limits.csv",
    ] {
      result = run_command("dams.json {files}")
      if result.exit_code == 2 {
        expect result.stderr
          == "reservoir: the run has more than 1,000,000,000,000,000 m³ of water\n"
      } else {
        expect result.exit_code == if result.stdout.contains("FAILED") { 1 } else { 0 }
        expect result.stdout.lines().any(line => words(line) == ["unaccounted", "for", "0.000"])
      }
    }
  })
}
