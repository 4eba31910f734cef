// Worked reports of ramps: what each step allows, and when they give way.
import server/scenarios { CommandResult }
import /src/main { run_tool }
import /src/planner_files {
  Files, TestDam, TestModel, dams_file, steady, straight_table, turbine_model, weir_files,
}
import /src/samples { csv_heading, upper }
import /src/units { Flow }

// A small pond, which has one-minute steps and a slow ramp down.
fn pond() -> Text {
  dam = TestDam {
    levels: straight_table(1000, top: 102),
    initial_volume: 500,
    initial_release: 0.3,
    tailwater_level: 50,
    turbines: ["tiny"],
    ramp_down_per_hour: 0.05,
  }

  dams_file([dam], [("tiny", turbine_model(0, 1))], step_minutes: 1)
}

const pond_summary = """
  Totals
  dam    lowest  highest     last   turbines  spilled  overflowed  traveling  energy
              m        m        m         m³       m³          m³         m³     MWh
  Weir  100.280  101.000  100.280  2,160.000    0.000       0.000      0.000   0.303
  all                                                                          0.303

  Water balance, in m³
  stored at the start       500.000
  traveling at the start      0.000
  inflow                  1,800.000
  total in                2,300.000
  stored at the end         140.000
  traveling at the end        0.000
  left the chain          2,160.000
  total out               2,300.000
  unaccounted for             0.000

  119 of 150 releases departed from the schedule. Every rule was kept.

  """

test "a slow ramp reaches the schedule in short steps, before the pond is dry" with scenarios {
  expect run_tool(weir_files(pond(), steady(0.2, 150), steady(0.2, 150)), "--format summary")
    == CommandResult { exit_code: 0, stdout: pond_summary }
}

const pond_csv = """
  {csv_heading}
  "1","Weir","0.200","0.000","0.200","0.300","0.000","0.000","0.000","494.000","100.988","50.994","0.153","0.003","0.3","changed","0.2 + 0 leaves the river 0.1 below the 0.3 that the ramp down allows"
  "2","Weir","0.200","0.000","0.200","0.299","0.000","0.000","0.000","488.060","100.976","50.982","0.152","0.003","0.299","changed","0.2 + 0 leaves the river 0.099 below the 0.299 that the ramp down allows"
  "3","Weir","0.200","0.000","0.200","0.298","0.000","0.000","0.000","482.180","100.964","50.970","0.152","0.003","0.298","changed","0.2 + 0 leaves the river 0.098 below the 0.298 that the ramp down allows"
  "4","Weir","0.200","0.000","0.200","0.297","0.000","0.000","0.000","476.360","100.953","50.959","0.151","0.003","0.297","changed","0.2 + 0 leaves the river 0.097 below the 0.297 that the ramp down allows"
  "5","Weir","0.200","0.000","0.200","0.296","0.000","0.000","0.000","470.600","100.941","50.947","0.151","0.003","0.296","changed","0.2 + 0 leaves the river 0.096 below the 0.296 that the ramp down allows"
  "6","Weir","0.200","0.000","0.200","0.295","0.000","0.000","0.000","464.900","100.930","50.936","0.150","0.003","0.295","changed","0.2 + 0 leaves the river 0.095 below the 0.295 that the ramp down allows"
  "7","Weir","0.200","0.000","0.200","0.295","0.000","0.000","0.000","459.200","100.918","50.924","0.150","0.003","0.295","changed","0.2 + 0 leaves the river 0.095 below the 0.295 that the ramp down allows"
  "8","Weir","0.200","0.000","0.200","0.294","0.000","0.000","0.000","453.560","100.907","50.913","0.150","0.002","0.294","changed","0.2 + 0 leaves the river 0.094 below the 0.294 that the ramp down allows"

  """

test "a ramp of under a litre a second for each step moves in some steps" with scenarios {
  expect run_tool(weir_files(pond(), steady(0.2, 8), steady(0.2, 8)), "--format csv")
    == CommandResult { exit_code: 0, stdout: pond_csv }
}

// Its one turbine can take any flow up to 100 m³/s.
const smooth_models: List<(Text, TestModel)> = [("smooth", turbine_model(0, 100))]

const weir = TestDam {
  levels: straight_table(1_000_000),
  initial_volume: 500_000,
  initial_release: 0,
  tailwater_level: 50,
  turbines: ["smooth"],
}

const unsaved_allowance_csv = """
  {csv_heading}
  1,Weir,20.000,0.000,6.666,6.666,0.000,0.000,0.000,504000.200,105.040,55.020,3.668,0.306,6.666,,
  2,Weir,20.000,0.000,13.333,13.333,0.000,0.000,0.000,506000.300,105.060,55.050,7.340,0.612,13.333,,
  3,Weir,20.000,0.000,20.000,20.000,0.000,0.000,0.000,506000.300,105.060,55.060,11.012,0.918,20,,
  4,Weir,20.000,0.000,20.000,20.000,0.000,0.000,0.000,506000.300,105.060,55.060,11.012,0.918,20,,
  5,Weir,20.000,0.000,20.000,20.000,0.000,0.000,0.000,506000.300,105.060,55.060,11.012,0.918,20,,
  "6","Weir","20.000","0.000","50.000","26.667","0.000","0.000","0.000","504000.200","105.040","55.050","14.680","1.223","26.667","changed","50 + 0 leaves the river 23.333 above the 26.667 that the ramp up allows"
  "7","Weir","20.000","0.000","0.000","20.001","0.000","0.000","0.000","503999.900","105.040","55.040","11.009","0.917","20.001","changed","0 + 0 leaves the river 20.001 below the 20.001 that the ramp down allows"

  """

test "a step may use all of its own allowance, and none that earlier steps left" with scenarios {
  dam = TestDam { ..weir, ramp_up_per_hour: 80, ramp_down_per_hour: 80 }
  dams = dams_file([dam], smooth_models, step_minutes: 5)
  files = weir_files(dams, steady(20, 7), [6.666, 13.333, 20, 20, 20, 50, 0])
  expect run_tool(files, "--format csv")
    == CommandResult { exit_code: 0, stdout: unsaved_allowance_csv }
}

const failed_ramp_csv = """
  {csv_heading}
  1,Weir,0.000,0.000,30.000,30.000,0.000,0.000,0.000,3000.000,100.030,50.075,15.023,1.252,30,,
  "2","Weir","0.000","0.000","30.000","10.000","0.000","0.000","0.000","0.000","100.000","50.015","5.002","0.417","10","FAILED","30 + 0 is 20 more than the 10 that there's water for. FAILED ramp down: 10 + 0 leaves the river 13.333 below the 23.333 that the ramp down allows"

  """

test "a ramp that fails is measured against that step's allowance" with scenarios {
  dam = TestDam { ..weir, initial_volume: 12_000, initial_release: 30, ramp_down_per_hour: 80 }
  files = weir_files(dams_file([dam], smooth_models, step_minutes: 5), [0, 0], [30, 30])
  expect run_tool(files, "--format csv") == CommandResult { exit_code: 1, stdout: failed_ramp_csv }
}

const fastest_ramp_summary = """
  Totals
  dam    lowest  highest     last     turbines  spilled  overflowed  traveling  energy
              m        m        m           m³       m³          m³         m³     MWh
  Weir  102.000  106.200  102.000  600,000.000    0.000       0.000      0.000  90.917
  all                                                                           90.917

  Water balance, in m³
  stored at the start     500,000.000
  traveling at the start        0.000
  inflow                  300,000.000
  total in                800,000.000
  stored at the end       200,000.000
  traveling at the end          0.000
  left the chain          600,000.000
  total out               800,000.000
  unaccounted for               0.000

  0 of 20 releases departed from the schedule. Every rule was kept.

  """

// By step 16, the rate in litres a second times the seconds so far doesn't fit in 64 bits.
test "the fastest ramps run for many of the longest steps" with scenarios {
  dam = TestDam { ..weir, ramp_up_per_hour: 10_000_000, ramp_down_per_hour: 10_000_000 }
  dams = dams_file([dam], smooth_models, step_minutes: 1_000_000)
  asked = List.filled_by(20, at => Flow.units(1 - at % 2))
  expect run_tool(weir_files(dams, steady(0.001, 5) + steady(0, 15), asked), "--format summary")
    == CommandResult { exit_code: 0, stdout: fastest_ramp_summary }
}

const flood_report = """
  Upper
  step   inflow  arriving   asked  turbine  asked   spill  overflow      volume    level    head   power  energy  each turbine
           m³/s      m³/s    m³/s     m³/s   m³/s    m³/s      m³/s          m³        m       m      MW     MWh          m³/s
     1   20.000     0.000  20.000   20.000  0.000   0.000     0.000  180000.000  105.000  50.000  10.000  10.000            20
     2  120.000     0.000  20.000   50.000  0.000  40.000     0.000  288000.000  108.000  51.500  25.750  25.750            50  FAILED
     3   30.000     0.000  20.000   50.000  0.000   0.000     0.000  216000.000  106.000  52.000  26.000  26.000            50  changed

  Departures and failures (a release is turbine flow + spill, in m³/s)
  Step 2, Upper: asked for 20 + 0, released 50 + 40
    20 + 0 is 70 short of the 90 that would stop the reservoir overflowing
    20 + 0 leaves the river 60 above the 30 that the ramp up allows
    FAILED ramp up: 50 + 40 leaves the river 60 above the 30 that the ramp up allows
  Step 3, Upper: asked for 20 + 0, released 50 + 0
    20 + 0 is 10 short of the 30 that would stop the reservoir overflowing
    20 + 0 leaves the river 20 below the 50 that the ramp down allows

  Totals
  dam     lowest  highest     last     turbines      spilled  overflowed  traveling  energy
               m        m        m           m³           m³          m³         m³     MWh
  Upper  105.000  108.000  106.000  432,000.000  144,000.000       0.000      0.000  61.750
  all                                                                                61.750

  Water balance, in m³
  stored at the start     180,000.000
  traveling at the start        0.000
  inflow                  612,000.000
  total in                792,000.000
  stored at the end       216,000.000
  traveling at the end          0.000
  left the chain          576,000.000
  total out               792,000.000
  unaccounted for               0.000

  Rules that failed
  dam    rule     steps  first step  worst step  worst by, m³/s
  Upper  ramp up      1           2           2              60

  2 of 3 releases departed from the schedule. A rule FAILED for 1 of 3.

  """

test "the ramp up gives way to a flood, and the ramp down starts from that release" with scenarios {
  dam = TestDam { ..upper, max_volume: 288_000, ramp_up_per_hour: 10, ramp_down_per_hour: 40 }

  files = Files {
    dams: dams_file([dam]),
    inflows: "step,Upper inflow\n1,20\n2,120\n3,30\n",
    schedule: "step,Upper turbine,Upper spill\n1,20,0\n2,20,0\n3,20,0\n",
  }

  expect run_tool(files, "--format full") == CommandResult { exit_code: 1, stdout: flood_report }
}
