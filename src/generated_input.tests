// Generated files that are oddly laid out, damaged or extreme. None may crash the command.
import server/scenarios
import ./chain
import ./chain_file
import ./main { run_tool }
import ./plan_file
import ./planner_files {
  Files, Power, TestDam, TestModel, dams_file, limits_csv, sheet, straight_table,
}
import ./samples { two_dam_files }
import ./units { Flow, Metres, Volume }

data BlankLine { place: u8, are_tabs: List<Bool> }
data Layout { blanks: List<BlankLine>, has_mark: Bool, has_cr: Bool, has_last_ending: Bool }

// Puts the blank lines into a file. They're empty unless `is_padded`.
fn Layout.apply(self, text: Str, is_padded: Bool) -> Text {
  var lines = text.lines().map(line => "{line}")
  for blank in @blanks {
    padding = blank.are_tabs.map(is_tab => if is_tab { "\t" } else { " " }).join("")
    lines.insert(Int(blank.place) % (lines.size + 1), if is_padded { padding } else { "" })
  }

  mark = if @has_mark { "\u{feff}" } else { "" }
  ending = if @has_cr { "\r\n" } else { "\n" }
  "{mark}{lines.join(ending)}{if @has_last_ending { ending } else { "" }}"
}

type CsvFile = inflows | schedule | limits

fn edited(take files: Files, which: CsvFile, change: fn(Str) -> Text) -> Files {
  match which {
    :inflows => files.inflows = change(files.inflows)
    :schedule => files.schedule = change(files.schedule)
    :limits => files.limits = files.limits.map(text => change(text))
  }

  files
}

test "spaces and tabs on an empty line change no answer, and no line's number" (
  layout: Layout,
  has_bad_row: Bool,
) with scenarios {
  limits = limits_csv([`"Lower",turbine_out,1,2,2`, "Upper,min_flow,2,3,45"])
  files = Files { ..two_dam_files, limits }
  which = each(CsvFile.all)
  bad_row = if has_bad_row { " , \n" } else { "" }

  empty = edited(files, which, text => layout.apply("{text}{bad_row}", is_padded: false))
  expected = run_tool(empty)
  expect expected.exit_code == if has_bad_row { 2 } else { 1 }

  padded = edited(files, which, text => layout.apply("{text}{bad_row}", is_padded: true))
  expect run_tool(padded) == expected
}

// Mostly digits and punctuation, so that a damaged file often still parses.
const damage = `0123456789-.,e"[]{} x`

// Replaces one byte, or removes it if `byte` is none.
fn damaged(text: Str, position: u16, byte: u8?) -> Text {
  var bytes = copy text.bytes
  at = Int(position) % bytes.size
  if byte is some(choice) {
    bytes[at] = damage[Int(choice) % damage.size]
  } else {
    _ = bytes.remove(at)
  }

  bytes.utf8_lossy()
}

test "a damaged file is refused or run, and never crashes" (file: u8, position: u16, byte: u8?) {
  var texts: List<Text> = [two_dam_files.dams, two_dam_files.inflows, two_dam_files.schedule]
  texts[file % 3] = damaged(texts[file % 3], position, byte)

  {
    dams = chain_file.parse(texts[0])
    given = plan_file.parse_inflows(texts[1], dams)
    plans = plan_file.combine(dams, given, plan_file.parse_schedule(texts[2], dams))
    balance = chain.run_all(plans, given.step_count).balance
    expect balance.total_in() == balance.total_out()
  } catch problem {
    expect not problem.message.is_empty()
  }
}

test "damaged limits are refused with a line or run, and never crash" (position: u16, byte: u8?)
    with scenarios {
  limits = limits_csv([
    "Lower,turbine_out,1,2,2",
    "Upper,min_flow,2,30,15.5",
    "Upper,max_spill,1,1,0",
    "Upper,max_level,1,3,112 to 104.25",
    "Lower,min_level,2,9999999,41",
  ])
  result = run_tool(Files { ..two_dam_files, limits: damaged(limits, position, byte) })
  if result.exit_code == 2 {
    expect result.stderr.starts_with("reservoir: limits.csv: ") and result.stderr.contains("line ")
  } else {
    expect result.exit_code == if result.stdout.contains("FAILED") { 1 } else { 0 }
  }
}

// The ends of what a number may be, which is where arithmetic could leave its range.
table Extreme | flow: Flow | volume: Volume | minutes: Int | level: Metres {
  least       | 0          | 0              | 0            | 0
  small       | 0.001      | 0.001          | 1            | 0.001
  large       | 9_999_999  | 3e14           | 499_999      | 29_999.999
  most        | 10_000_000 | 1e15           | 1_000_000    | 100_000
}

data ExtremeDam { stored: Extreme, delay: Extreme, flows: [Extreme; 8] }

fn ExtremeDam.named(self, name: Str) -> TestDam {
  TestDam {
    name,
    levels: straight_table(1e15, bottom: 0, top: 100_000),
    max_volume: if @stored is :most { Extreme.most.volume } else { Extreme.large.volume },
    initial_volume: @stored.volume,
    initial_release: @flows[0].flow,
    tailwater_level: 0,
    turbines: ["vast", "vast"],
    min_flow: @flows[1].flow,
    max_spill: @flows[2].flow,
    ramp_up_per_hour: @flows[3].flow,
    ramp_down_per_hour: @flows[4].flow,
    delay_minutes: @delay.minutes,
  }
}

const vast = TestModel {
  power: Power { flows: [0.001, 1e7], heads: [0, 1e5], megawatts: [[0, 1e6], [1e6, 1e6]] },
}

test "extreme numbers are run, unless they add up to too much water" (
  a: ExtremeDam,
  b: ExtremeDam,
  step: Extreme,
  limits: [Extreme; 6],
  withdrawals: [Extreme; 2],
) with scenarios {
  step_minutes = if step is :least { 60 } else { step.minutes }
  dams = dams_file([a.named("A"), b.named("B")], [("vast", vast)], step_minutes)
  given = "{a.flows[5].flow},{b.flows[5].flow}"
  taken = "{withdrawals[0].flow},{withdrawals[1].flow}"
  asked = [a, b].map(dam => "{dam.flows[6].flow},{dam.flows[7].flow}").join(",")
  schedule = "step,A turbine,A spill,B turbine,B spill\n1,{asked}\n2,{asked}\n"
  plain_inflows = "step,A inflow,B inflow\n1,{given}\n2,0,0\n"
  canal_inflows =
    "step,A inflow,B inflow,A withdrawal,B withdrawal\n1,{given},{taken}\n2,0,0,{taken}\n"
  rows = limits_csv([
    "A,turbine_out,2,10000000,1",
    "A,min_flow,2,10000000,{limits[0].flow}",
    "B,max_spill,1,10000000,{limits[1].flow}",
    "A,max_level,1,10000000,{limits[2].level} to {limits[3].level}",
    "A,min_level,1,2,{limits[3].level} to {limits[4].level}",
    "B,min_level,1,10000000,{limits[4].level} to {limits[5].level}",
    "B,max_level,2,2,{limits[5].level}",
  ])
  for inflows in [plain_inflows, canal_inflows] {
    files = Files { dams, inflows, schedule }
    for result in [run_tool(files), run_tool(Files { ..files, limits: rows })] {
      if result.exit_code == 2 {
        expect result.stderr
          == "reservoir: the run has more than 1,000,000,000,000,000 m³ of water\n"
      } else {
        expect result.exit_code == if result.stdout.contains("FAILED") { 1 } else { 0 }
        expect result.stdout.lines()
          .any(line => line.words().list() == ["unaccounted", "for", "0.000"])
      }
    }
  }
}
