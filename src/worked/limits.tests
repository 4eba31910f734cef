// Worked reports of limits that change during a run: flows, outages and levels.
import server/scenarios { CommandResult }
import /src/main { run_tool }
import /src/planner_files {
  Files, Point, TestDam, dams_file, limits_csv, sheet, steady, turbine_model, weir_files,
}
import /src/samples { csv_heading, two_dam_files, upper }

// Its first turbine takes up to 100 m³/s and vibrates from 30 to 70, and its second takes up to 40.
const weir = TestDam {
  initial_release: 50,
  tailwater_level: 50,
  turbines: ["francis", "small"],
  min_flow: 20,
}

test "limits that are never in force change nothing" with scenarios {
  limits = limits_csv([each("", "Upper,min_flow,4,10000000,500")])
  expect run_tool(Files { ..two_dam_files, limits }) == run_tool(two_dam_files)
}

const changing_flows_csv = """
  {csv_heading}
  "1","Weir","40.000","0.000","10.000","20.000","0.000","0.000","0.000","1872000.000","105.200","55.100","11.020","11.020","20 | 0","changed","10 + 0 leaves the river 10 short of its minimum flow of 20"
  2,Weir,40.000,0.000,10.000,10.000,0.000,0.000,0.000,1980000.000,105.500,55.350,5.535,5.535,10 | 0,,
  "3","Weir","40.000","0.000","10.000","40.000","0.000","0.000","0.000","1980000.000","105.500","55.500","22.200","22.200","30 | 10","changed","10 + 0 leaves the river 30 short of its minimum flow of 40"
  4,Weir,40.000,0.000,40.000,40.000,80.000,80.000,0.000,1692000.000,104.700,55.100,22.040,22.040,30 | 10,,
  "5","Weir","40.000","0.000","40.000","40.000","80.000","20.000","0.000","1620000.000","104.500","54.600","21.840","21.840","30 | 10","changed","40 + 80 is 60 over the spillway's capacity of 20"

  """

test "rows replace the minimum flow and the spillway's capacity, and the tightest holds"
    with scenarios {
  files = Files {
    dams: dams_file([TestDam { ..weir, max_spill: 50 }]),
    inflows: sheet([("Weir inflow", steady(40, 5))]),
    schedule: sheet([("Weir turbine", [10, 10, 10, 40, 40]), ("Weir spill", [0, 0, 0, 80, 80])]),
    limits: limits_csv([
      "Weir,min_flow,2,3,6", "Weir,min_flow,3,3,40", "Weir,max_spill,4,99,90",
      "Weir,max_spill,5,5,20", "Weir,min_flow,6,9,500",
    ]),
  }

  expect run_tool(files, "--format csv")
    == CommandResult { exit_code: 0, stdout: changing_flows_csv }
}

const outages_csv = """
  {csv_heading}
  1,Weir,100.000,0.000,120.000,120.000,0.000,0.000,0.000,1728000.000,104.800,54.900,65.880,65.880,100 | 20,,
  "2","Weir","100.000","0.000","120.000","40.000","0.000","0.000","0.000","1944000.000","105.400","55.100","22.040","22.040","0 | 40","changed","120 + 0 is 80 over the turbines' capacity of 40"
  "3","Weir","100.000","0.000","30.000","0.000","0.000","20.000","0.000","2232000.000","106.200","55.800","0.000","0.000","0 | 0","changed","30 + 0 is 30 over the turbines' capacity of 0. 0 + 0 leaves the river 20 short of its minimum flow of 20"
  "4","Weir","100.000","0.000","55.000","70.000","0.000","0.000","0.000","2340000.000","106.500","56.350","39.445","39.445","70 | 0","changed","55 + 0 is 15 inside a forbidden range of the turbines, whose nearest edge is 70"
  5,Weir,100.000,0.000,60.000,60.000,0.000,0.000,0.000,2484000.000,106.900,56.700,34.020,34.020,30 | 30,,

  """

test "turbines that are out keep their places, and the others take the flow" with scenarios {
  rows: List<Text> = ["Weir,turbine_out,3,4,2", "Weir,turbine_out,2,3,1", "Weir,turbine_out,2,2,1"]
  files = weir_files(dams_file([weir]), steady(100, 5), [120, 120, 30, 55, 60], rows)
  expect run_tool(files, "--format csv") == CommandResult { exit_code: 0, stdout: outages_csv }
}

const three_files_csv = """
  {csv_heading}
  "1","Weir","50.000","0.000","20.000","25.000","0.000","0.000","0.000","1890000.000","105.250","50.125","12.531","12.531","25 | 0","changed","20 + 0 leaves the river 5 short of its minimum flow of 25"
  "2","Weir","50.000","0.000","150.000","100.000","0.000","0.000","0.000","1710000.000","104.750","50.000","50.000","50.000","100 | 0","changed","150 + 0 is 50 over the turbines' capacity of 100"
  "3","Weir","50.000","0.000","20.000","100.000","0.000","5.000","0.000","1512000.000","104.200","49.475","49.475","49.475","100 | 0","FAILED","20 + 0 leaves the river 100 short of its minimum flow of 120. 100 + 20 is 15 over the spillway's capacity of 5. FAILED minimum flow: 100 + 5 leaves the river 15 short of its minimum flow of 120"

  """

test "every file of limits is applied" with scenarios {
  files = Files {
    ..weir_files(dams_file([TestDam {}]), steady(50, 3), [20, 150, 20]),
    others: [
      ("licence.csv", limits_csv(["Weir,min_flow,1,1,25", "Weir,min_flow,3,3,120"])),
      ("outages.csv", limits_csv(["Weir,turbine_out,2,3,2", "Weir,min_flow,1,1,22"])),
      ("works.csv", limits_csv(["Weir,max_spill,3,3,5"])),
    ],
  }

  options = "--limits licence.csv --limits outages.csv --format csv --limits works.csv"
  expect run_tool(files, options) == CommandResult { exit_code: 1, stdout: three_files_csv }
}

const drawdown_report = """
  Weir
  step  inflow  arriving   asked  turbine  asked   spill  overflow       volume    level    head   power  energy  each turbine
          m³/s      m³/s    m³/s     m³/s   m³/s    m³/s      m³/s           m³        m       m      MW     MWh          m³/s
     1  50.000     0.000  50.000   50.000  0.000   0.000     0.000  1800000.000  105.000  55.000  27.500  27.500       30 | 20
     2  50.000     0.000  50.000  110.000  0.000   0.000     0.000  1584000.000  104.400  54.700  60.170  60.170      100 | 10  FAILED
     3  50.000     0.000  50.000  140.000  0.000  30.000     0.000  1152000.000  103.200  53.800  75.320  75.320      100 | 40  FAILED
     4  50.000     0.000  50.000  140.000  0.000  30.000     0.000   720000.000  102.000  52.600  73.640  73.640      100 | 40  changed
     5  50.000     0.000  50.000   50.000  0.000   0.000     0.000   720000.000  102.000  52.000  26.000  26.000       30 | 20

  Departures and failures (a release is turbine flow + spill, in m³/s)
  Step 2, Weir: asked for 50 + 0, released 110 + 0
    50 + 0 leaves the reservoir 3 m above its maximum level of 102
    140 + 210 leaves the river 240 above the 110 that the ramp up allows
    FAILED maximum level: 110 + 0 leaves the reservoir 2.4 m above its maximum level of 102
  Step 3, Weir: asked for 50 + 0, released 140 + 30
    50 + 0 leaves the reservoir 2.4 m above its maximum level of 102
    140 + 150 leaves the river 120 above the 170 that the ramp up allows
    FAILED maximum level: 140 + 30 leaves the reservoir 1.2 m above its maximum level of 102
  Step 4, Weir: asked for 50 + 0, released 140 + 30
    50 + 0 leaves the reservoir 1.2 m above its maximum level of 102

  Totals
  dam    lowest  highest     last       turbines      spilled  overflowed  traveling   energy
              m        m        m             m³           m³          m³         m³      MWh
  Weir  102.000  105.000  102.000  1,764,000.000  216,000.000       0.000      0.000  262.630
  all                                                                                 262.630

  Water balance, in m³
  stored at the start     1,800,000.000
  traveling at the start          0.000
  inflow                    900,000.000
  total in                2,700,000.000
  stored at the end         720,000.000
  traveling at the end            0.000
  left the chain          1,980,000.000
  total out               2,700,000.000
  unaccounted for                 0.000

  Levels that failed
  dam   rule           steps  first step  worst step  worst by, m
  Weir  maximum level      2           2           2          2.4

  3 of 5 releases departed from the schedule. A rule FAILED for 2 of 5.

  """

test "a maximum level gives way to the ramp up, and its failures have their own table"
    with scenarios {
  dams = dams_file([TestDam { ..weir, ramp_up_per_hour: 60 }])
  files = weir_files(dams, steady(50, 5), steady(50, 5), ["Weir,max_level,2,5,102"])
  expect run_tool(files, "--format full") == CommandResult { exit_code: 1, stdout: drawdown_report }
}

const min_level_csv = """
  {csv_heading}
  1,Weir,10.000,0.000,80.000,80.000,0.000,0.000,0.000,1548000.000,104.300,54.650,43.720,43.720,80 | 0,,
  "2","Weir","10.000","0.000","100.000","40.000","60.000","0.000","0.000","1440000.000","104.000","54.150","21.660","21.660","30 | 10","changed","100 + 60 is 20 more than the 140 that there's water for. 100 + 60 leaves the reservoir 1 m below its minimum level of 104"
  "3","Weir","10.000","0.000","20.000","20.000","0.000","0.000","0.000","1404000.000","103.900","53.950","10.790","10.790","20 | 0","FAILED","10 + 0 leaves the river 10 short of its minimum flow of 20. FAILED minimum level: 20 + 0 leaves the reservoir 0.1 m below its minimum level of 104"
  "4","Weir","60.000","0.000","80.000","50.000","0.000","0.000","0.000","1440000.000","104.000","53.950","26.975","26.975","30 | 20","changed","80 + 0 leaves the reservoir 0.3 m below its minimum level of 104"

  """

test "a minimum level holds water back, but not from the minimum flow" with scenarios {
  files = Files {
    dams: dams_file([TestDam { ..weir, min_volume: 1_080_000 }]),
    inflows: sheet([("Weir inflow", [10, 10, 10, 60])]),
    schedule: sheet([("Weir turbine", [80, 100, 20, 80]), ("Weir spill", [0, 60, 0, 0])]),
    limits: limits_csv(["Weir,min_level,1,4,104", "Weir,min_level,1,4,103.5"]),
  }

  expect run_tool(files, "--format csv") == CommandResult { exit_code: 1, stdout: min_level_csv }
}

const moving_level_csv = """
  {csv_heading}
  1,Weir,20.000,0.000,20.000,20.000,0.000,0.000,0.000,1800000.000,105.000,55.000,11.000,11.000,20 | 0,,
  "2","Weir","20.000","0.000","20.000","86.667","0.000","0.000","0.000","1559998.800","104.667","54.833","47.522","47.522","86.667 | 0","changed","20 + 0 leaves the reservoir 0.334 m above its maximum level of 104.667"
  "3","Weir","20.000","0.000","20.000","68.148","0.000","0.000","0.000","1386666.000","104.333","54.546","37.172","37.172","30 | 38.148","changed","20 + 0 leaves the reservoir 0.334 m above its maximum level of 104.333"
  "4","Weir","20.000","0.000","20.000","67.408","0.000","0.000","0.000","1215997.200","103.800","54.067","36.445","36.445","30 | 37.408","changed","20 + 0 leaves the reservoir 0.534 m above its maximum level of 103.8"

  """

test "a level that moves is followed without rounding, across a bend in the table" with scenarios {
  levels: List<Point> = [
    Point { volume: 0, level: 100 },
    Point { volume: 1_440_000, level: 104.5 },
    Point { volume: 5_400_000, level: 110 },
  ]
  rows: List<Text> = ["Weir,max_level,1,7,105 to 103", "Weir,max_level,4,4,103.8"]
  files = weir_files(dams_file([TestDam { ..weir, levels }]), steady(20, 4), steady(20, 4), rows)
  expect run_tool(files, "--format csv") == CommandResult { exit_code: 0, stdout: moving_level_csv }
}

const flood_report = """
  Weir
  step   inflow  arriving    asked  turbine  asked   spill  overflow       volume    level    head   power  energy  each turbine
           m³/s      m³/s     m³/s     m³/s   m³/s    m³/s      m³/s           m³        m       m      MW     MWh          m³/s
     1  200.000     0.000  100.000   40.000  0.000  60.000    50.000  3600000.000  110.000  59.750  23.900  23.900        0 | 40  FAILED
     2  200.000     0.000  100.000   40.000  0.000  60.000   100.000  3600000.000  110.000  60.000  24.000  24.000        0 | 40  FAILED
     3  100.000     0.000  100.000  140.000  0.000  60.000     0.000  3240000.000  109.000  59.500  83.300  83.300      100 | 40  changed
     4   40.000     0.000  100.000  100.000  0.000   0.000     0.000  3024000.000  108.400  58.700  58.700  58.700       100 | 0

  Mill
  step  inflow  arriving   asked  turbine  asked   spill  overflow       volume    level    head   power  energy  each turbine
          m³/s      m³/s    m³/s     m³/s   m³/s    m³/s      m³/s           m³        m       m      MW     MWh          m³/s
     1   0.000    50.000  50.000   50.000  0.000   0.000     0.000  1800000.000  105.000  55.000  27.500  27.500       30 | 20
     2   0.000   100.000  50.000   50.000  0.000   0.000     0.000  1980000.000  105.500  55.250  27.625  27.625       30 | 20
     3   0.000   175.000  50.000  140.000  0.000  35.000     0.000  1980000.000  105.500  55.500  77.700  77.700      100 | 40  FAILED
     4   0.000   200.000  50.000  140.000  0.000  60.000     0.000  1980000.000  105.500  55.500  77.700  77.700      100 | 40  FAILED

  Departures and failures (a release is turbine flow + spill, in m³/s)
  Step 1, Weir: asked for 100 + 0, released 40 + 60, and 50 overflowed
    100 + 0 is 60 over the turbines' capacity of 40
    100 + 0 is 50 short of the 150 that would stop the reservoir overflowing
    100 + 0 leaves the reservoir 1 m above its maximum level of 109
    40 + 210 is 150 over the spillway's capacity of 60
    FAILED overflow: 40 + 60 is 50 short of the 150 that would stop the reservoir overflowing
    FAILED maximum level: 40 + 60 leaves the reservoir 1 m above its maximum level of 109
  Step 2, Weir: asked for 100 + 0, released 40 + 60, and 100 overflowed
    100 + 0 is 60 over the turbines' capacity of 40
    100 + 0 is 100 short of the 200 that would stop the reservoir overflowing
    100 + 0 leaves the reservoir 1 m above its maximum level of 109
    40 + 260 is 200 over the spillway's capacity of 60
    FAILED overflow: 40 + 60 is 100 short of the 200 that would stop the reservoir overflowing
    FAILED maximum level: 40 + 60 leaves the reservoir 1 m above its maximum level of 109
  Step 3, Weir: asked for 100 + 0, released 140 + 60
    100 + 0 leaves the reservoir 1 m above its maximum level of 109
  Step 3, Mill: asked for 50 + 0, released 140 + 35
    50 + 0 leaves the reservoir 1.25 m above its maximum level of 105.5
    FAILED minimum level: 140 + 35 leaves the reservoir 0.5 m below its minimum level of 106
  Step 4, Mill: asked for 50 + 0, released 140 + 60
    50 + 0 leaves the reservoir 1.5 m above its maximum level of 105.5
    FAILED minimum level: 140 + 60 leaves the reservoir 1.5 m below its minimum level of 107

  Totals
  dam    lowest  highest     last       turbines      spilled   overflowed    traveling   energy
              m        m        m             m³           m³           m³           m³      MWh
  Weir  108.400  110.000  108.400  1,152,000.000  648,000.000  540,000.000  720,000.000  189.900
  Mill  105.000  105.500  105.500  1,368,000.000  342,000.000        0.000        0.000  210.525
  all                                                                                    400.425

  Water balance, in m³
  stored at the start     5,220,000.000
  traveling at the start    270,000.000
  inflow                  1,944,000.000
  total in                7,434,000.000
  stored at the end       5,004,000.000
  traveling at the end      720,000.000
  left the chain          1,710,000.000
  total out               7,434,000.000
  unaccounted for                 0.000

  Rules that failed
  dam   rule      steps  first step  worst step  worst by, m³/s
  Weir  overflow      2           1           2             100

  Levels that failed
  dam   rule           steps  first step  worst step  worst by, m
  Weir  maximum level      2           1           1            1
  Mill  minimum level      2           3           4          1.5

  5 of 8 releases departed from the schedule. A rule FAILED for 4 of 8.

  """

test "a flood in an outage fails a rule and a level, and a minimum gives way to a maximum"
    with scenarios {
  files = Files {
    dams: dams_file([
      TestDam { ..weir, max_spill: 100, initial_volume: 3_420_000, delay_minutes: 90 },
      TestDam { ..weir, name: "Mill" },
    ]),
    inflows: sheet([("Weir inflow", [200, 200, 100, 40]), ("Mill inflow", steady(0, 4))]),
    schedule: sheet([("Weir turbine", steady(100, 4)), ("Mill turbine", steady(50, 4))]),
    limits: limits_csv([
      "Weir,turbine_out,1,2,1",
      "Weir,max_spill,1,2,60",
      "Weir,max_level,1,4,109",
      "Mill,min_level,1,4,104 to 107",
      "Mill,max_level,1,4,105.5",
    ]),
  }

  expect run_tool(files) == CommandResult { exit_code: 1, stdout: flood_report }
}

const rising_level_csv = """
  {csv_heading}
  "1","Upper","60.000","0.000","90.000","80.000","0.000","0.000","0.000","108000.000","103.000","49.000","39.200","39.200","40 | 40","changed","90 + 0 is 10 inside a forbidden range of the turbines, whose nearest edge is 80"
  "2","Upper","40.000","0.000","70.000","40.000","0.000","0.000","0.000","108000.000","103.000","48.000","19.200","19.200","0 | 40","changed","70 + 0 is 20 over the turbines' capacity of 50. 70 + 0 leaves the reservoir 3 m below its minimum level of 103"
  "3","Upper","20.000","0.000","40.000","10.000","0.000","0.000","0.000","144000.000","104.000","48.500","4.850","4.850","10 | 0","changed","40 + 0 leaves the reservoir 3 m below its minimum level of 104"

  """

test "an outage and a rising minimum level hold back turbines that vibrate at full load"
    with scenarios {
  dam = TestDam { ..upper, turbines: ["unit", "unit"] }
  files = Files {
    dams: dams_file([dam], [("unit", turbine_model(10, 50, [(40, 60)]))]),
    inflows: "step,Upper inflow\n1,60\n2,40\n3,20\n",
    schedule: "step,Upper turbine,Upper spill\n1,90,0\n2,70,0\n3,40,0\n",
    limits: limits_csv(["Upper,turbine_out,2,2,1", "Upper,min_level,1,5,102 to 106"]),
  }

  expect run_tool(files, "--format csv") == CommandResult { exit_code: 0, stdout: rising_level_csv }
}
