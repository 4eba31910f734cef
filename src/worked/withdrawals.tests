// Worked reports of water that's withdrawn from a reservoir.
import server/scenarios { CommandResult }
import /src/main { run_tool }
import /src/planner_files { Files, TestDam, dams_file, limits_csv, straight_table }
import /src/samples { upper }

const lower = TestDam { ..upper, name: "Lower" }

const canal_csv_heading = "step,dam,inflow_m3s,arriving_m3s,withdrawn_m3s,asked_turbine_m3s,turbine_m3s,asked_spill_m3s,spill_m3s,overflow_m3s,volume_m3,level_m,head_m,power_mw,energy_mwh,each_turbine_m3s,status,notes"

const canal_report = """
  Upper
  step  inflow  arriving  withdrawn   asked  turbine  asked  spill  overflow      volume    level    head   power  energy  each turbine
          m³/s      m³/s       m³/s    m³/s     m³/s   m³/s   m³/s      m³/s          m³        m       m      MW     MWh          m³/s
     1  30.000     0.000     10.000  20.000   20.000  0.000  0.000     0.000  180000.000  105.000  50.000  10.000  10.000            20
     2   5.000     0.000     12.000  20.000   20.000  0.000  0.000     0.000   82800.000  102.300  48.650   9.730   9.730            20
     3  20.000     0.000     15.000  10.000   15.000  0.000  0.000     0.000   46800.000  101.300  46.800   7.020   7.020            15  changed

  Departures and failures (a release is turbine flow + spill, in m³/s)
  Step 3, Upper: asked for 10 + 0, released 15 + 0
    10 + 0 leaves the river 5 short of its minimum flow of 15

  Totals
  dam     lowest  highest     last     turbines  spilled  overflowed    withdrawn  traveling  energy
               m        m        m           m³       m³          m³           m³         m³     MWh
  Upper  101.300  105.000  101.300  198,000.000    0.000       0.000  133,200.000      0.000  26.750
  all                                                                                         26.750

  Water balance, in m³
  stored at the start     180,000.000
  traveling at the start        0.000
  inflow                  198,000.000
  total in                378,000.000
  stored at the end        46,800.000
  traveling at the end          0.000
  left the chain          198,000.000
  withdrawn               133,200.000
  total out               378,000.000
  unaccounted for               0.000

  1 of 3 releases departed from the schedule. Every rule was kept.

  """

test "the steps, the totals and the balance show what was withdrawn" with scenarios {
  files = Files {
    dams: dams_file([TestDam { ..upper, min_flow: 15 }]),
    inflows: "step,Upper inflow,Upper withdrawal\n1,30,10\n2,5,12\n3,20,15\n",
    schedule: "step,Upper turbine\n1,20\n2,20\n3,10\n",
  }

  expect run_tool(files) == CommandResult { exit_code: 0, stdout: canal_report }
}

const one_canal_csv = """
  {canal_csv_heading}
  1,Upper,30.000,0.000,8.000,40.000,40.000,0.000,0.000,0.000,115200.000,103.200,49.100,19.640,19.640,40,,
  1,Lower,1.000,20.000,0.000,20.000,20.000,0.000,0.000,0.000,183600.000,105.100,50.050,10.010,10.010,20,,
  2,Upper,30.000,0.000,0.000,20.000,20.000,0.000,0.000,0.000,151200.000,104.200,48.700,9.740,9.740,20,,
  2,Lower,1.000,30.000,0.000,20.000,20.000,0.000,0.000,0.000,223200.000,106.200,50.650,10.130,10.130,20,,
  3,Upper,30.000,0.000,2.125,20.000,20.000,0.000,0.000,0.000,179550.000,104.988,49.594,9.919,9.919,20,,
  3,Lower,1.000,30.000,0.000,20.000,20.000,0.000,0.000,0.000,262800.000,107.300,51.750,10.350,10.350,20,,

  """

test "a dam with no withdrawal shows 0, and gets none of the water withdrawn above it"
    with scenarios {
  files = Files {
    dams: dams_file([TestDam { ..upper, delay_minutes: 90 }, lower]),
    inflows: "step,Upper withdrawal,Upper inflow,Lower inflow\n1,8,30,1\n2,0,30,1\n3,2.125,30,1\n",
    schedule: "step,Upper turbine,Lower turbine\n1,40,20\n2,20,20\n3,20,20\n",
  }

  expect run_tool(files, "--format csv") == CommandResult { exit_code: 0, stdout: one_canal_csv }
}

const canal_flood_report = """
  Upper
  step  inflow  arriving  withdrawn   asked  turbine  asked   spill  overflow      volume    level    head   power  energy  each turbine
          m³/s      m³/s       m³/s    m³/s     m³/s   m³/s    m³/s      m³/s          m³        m       m      MW     MWh          m³/s
     1  80.000     0.000     30.000  50.000   50.000  0.000   0.000     0.000  360000.000  110.000  55.000  27.500  27.500            50
     2  80.000     0.000     25.000  50.000   50.000  0.000   5.000     0.000  360000.000  110.000  55.000  27.500  27.500            50  changed
     3  80.000     0.000      5.000  50.000   50.000  0.000  10.000    15.000  360000.000  110.000  55.000  27.500  27.500            50  FAILED

  Departures and failures (a release is turbine flow + spill, in m³/s)
  Step 2, Upper: asked for 50 + 0, released 50 + 5
    50 + 0 is 5 short of the 55 that would stop the reservoir overflowing
  Step 3, Upper: asked for 50 + 0, released 50 + 10, and 15 overflowed
    50 + 0 is 25 short of the 75 that would stop the reservoir overflowing
    50 + 25 is 15 over the spillway's capacity of 10
    FAILED overflow: 50 + 10 is 15 short of the 75 that would stop the reservoir overflowing

  Totals
  dam     lowest  highest     last     turbines     spilled  overflowed    withdrawn  traveling  energy
               m        m        m           m³          m³          m³           m³         m³     MWh
  Upper  110.000  110.000  110.000  540,000.000  54,000.000  54,000.000  216,000.000      0.000  82.500
  all                                                                                            82.500

  Water balance, in m³
  stored at the start       360,000.000
  traveling at the start          0.000
  inflow                    864,000.000
  total in                1,224,000.000
  stored at the end         360,000.000
  traveling at the end            0.000
  left the chain            648,000.000
  withdrawn                 216,000.000
  total out               1,224,000.000
  unaccounted for                 0.000

  Rules that failed
  dam    rule      steps  first step  worst step  worst by, m³/s
  Upper  overflow      1           3           3              15

  2 of 3 releases departed from the schedule. A rule FAILED for 1 of 3.

  """

test "a withdrawal leaves less of a flood to spill or overflow" with scenarios {
  files = Files {
    dams: dams_file([TestDam { ..upper, max_spill: 10, initial_volume: 360_000 }]),
    inflows: "step,Upper inflow,Upper withdrawal\n1,80,30\n2,80,25\n3,80,5\n",
    schedule: "step,Upper turbine\n1,50\n2,50\n3,50\n",
  }

  expect run_tool(files) == CommandResult { exit_code: 1, stdout: canal_flood_report }
}

const canal_level_csv = """
  {canal_csv_heading}
  "1","Upper","20.000","0.000","15.000","20.000","15.000","0.000","0.000","0.000","144000.000","104.000","49.500","7.425","7.425","15","changed","20 + 0 leaves the reservoir 0.5 m below its minimum level of 104"
  "2","Upper","5.000","0.000","12.000","20.000","0.000","0.000","0.000","0.000","118800.000","103.300","48.650","0.000","0.000","0","FAILED","20 + 0 leaves the reservoir 2.7 m below its minimum level of 104. FAILED minimum level: 0 + 0 leaves the reservoir 0.7 m below its minimum level of 104"

  """

test "a withdrawal comes ahead of a minimum level" with scenarios {
  files = Files {
    dams: dams_file([upper]),
    inflows: "step,Upper inflow,Upper withdrawal\n1,20,15\n2,5,12\n",
    schedule: "step,Upper turbine\n1,20\n2,20\n",
    limits: limits_csv(["Upper,min_level,1,2,104"]),
  }

  expect run_tool(files, "--format csv") == CommandResult { exit_code: 1, stdout: canal_level_csv }
}

const two_canals_summary = """
  Totals
  dam     lowest  highest     last     turbines  spilled  overflowed    withdrawn   traveling  energy
               m        m        m           m³       m³          m³           m³          m³     MWh
  Upper  104.300  105.000  104.300  144,000.000    0.000       0.000   25,200.000  36,000.000  19.870
  Lower  102.000  105.000  102.000  144,000.000    0.000       0.000  108,000.000       0.000  19.100
  all                                                                                          38.970

  Water balance, in m³
  stored at the start     360,000.000
  traveling at the start   36,000.000
  inflow                  144,000.000
  total in                540,000.000
  stored at the end       226,800.000
  traveling at the end     36,000.000
  left the chain          144,000.000
  withdrawn               133,200.000
  total out               540,000.000
  unaccounted for               0.000

  0 of 4 releases departed from the schedule. Every rule was kept.

  """

test "the balance adds up the withdrawals, and the ramps don't count them" with scenarios {
  files = Files {
    dams: dams_file([
      TestDam { ..upper, delay_minutes: 30 },
      TestDam { ..lower, ramp_up_per_hour: 5, ramp_down_per_hour: 5 },
    ]),
    inflows: "step,Upper inflow,Upper withdrawal,Lower inflow,Lower withdrawal\n"
      + "1,20,3,0,30\n2,20,4,0,0\n",
    schedule: "step,Upper turbine,Lower turbine\n1,20,20\n2,20,20\n",
  }

  expect run_tool(files, "--format summary")
    == CommandResult { exit_code: 0, stdout: two_canals_summary }
}

const idle_canal_report = """
  Upper
  step  inflow  arriving  withdrawn   asked  turbine  asked  spill  overflow      volume    level    head   power  energy  each turbine
          m³/s      m³/s       m³/s    m³/s     m³/s   m³/s   m³/s      m³/s          m³        m       m      MW     MWh          m³/s
     1  20.000     0.000      0.000  20.000   20.000  0.000  0.000     0.000  180000.000  105.000  50.000  10.000  10.000            20

  Lower
  step  inflow  arriving  withdrawn   asked  turbine  asked  spill  overflow      volume    level    head   power  energy  each turbine
          m³/s      m³/s       m³/s    m³/s     m³/s   m³/s   m³/s      m³/s          m³        m       m      MW     MWh          m³/s
     1   0.000    20.000      0.000  20.000   20.000  0.000  0.000     0.000  180000.000  105.000  50.000  10.000  10.000            20

  Totals
  dam     lowest  highest     last    turbines  spilled  overflowed  withdrawn  traveling  energy
               m        m        m          m³       m³          m³         m³         m³     MWh
  Upper  105.000  105.000  105.000  72,000.000    0.000       0.000      0.000      0.000  10.000
  Lower  105.000  105.000  105.000  72,000.000    0.000       0.000      0.000      0.000  10.000
  all                                                                                      20.000

  Water balance, in m³
  stored at the start     360,000.000
  traveling at the start        0.000
  inflow                   72,000.000
  total in                432,000.000
  stored at the end       360,000.000
  traveling at the end          0.000
  left the chain           72,000.000
  withdrawn                     0.000
  total out               432,000.000
  unaccounted for               0.000

  0 of 2 releases departed from the schedule. Every rule was kept.

  """

test "one column of zeros shows what was withdrawn for every dam" with scenarios {
  files = Files {
    dams: dams_file([upper, lower]),
    inflows: "step,Upper inflow,Lower inflow,Lower withdrawal\n1,20,0,0\n",
    schedule: "step,Upper turbine,Lower turbine\n1,20,20\n",
  }

  expect run_tool(files) == CommandResult { exit_code: 0, stdout: idle_canal_report }
}

// The numbers were worked out by hand.
const dry_canal_report = """
  Upper
  step  inflow  arriving  withdrawn   asked  turbine  asked  spill  overflow     volume    level    head  power  energy  each turbine
          m³/s      m³/s       m³/s    m³/s     m³/s   m³/s   m³/s      m³/s         m³        m       m     MW     MWh          m³/s
     1   0.000     0.000     40.000   0.000    0.000  0.000  0.000     0.000  36000.000  101.000  48.000  0.000   0.000             0
     2   1.000     0.000     11.000   0.000    0.000  0.000  0.000     0.000      0.000  100.000  45.500  0.000   0.000             0
     3   5.000     0.000      5.000  20.000    0.000  0.000  0.000     0.000      0.000  100.000  45.000  0.000   0.000             0  changed

  Departures and failures (a release is turbine flow + spill, in m³/s)
  Step 2, Upper: released 0 + 0 as asked
    the withdrawal of 12 is 1 more than the 11 that there's water for
  Step 3, Upper: asked for 20 + 0, released 0 + 0
    the withdrawal of 12 is 7 more than the 5 that there's water for
    20 + 0 is 20 more than the 0 that there's water for

  Totals
  dam     lowest  highest     last  turbines  spilled  overflowed    withdrawn  traveling  energy
               m        m        m        m³       m³          m³           m³         m³     MWh
  Upper  100.000  105.000  100.000     0.000    0.000       0.000  201,600.000      0.000   0.000
  all                                                                                       0.000

  Water balance, in m³
  stored at the start     180,000.000
  traveling at the start        0.000
  inflow                   21,600.000
  total in                201,600.000
  stored at the end             0.000
  traveling at the end          0.000
  left the chain                0.000
  withdrawn               201,600.000
  total out               201,600.000
  unaccounted for               0.000

  Withdrawals that fell short
  dam    steps  first step  worst step  worst by, m³/s
  Upper      2           2           3               7

  1 of 3 releases departed from the schedule. Every rule was kept.

  """

test "a withdrawal that there isn't water for gets what there is, and the rest is reported"
    with scenarios {
  files = Files {
    dams: dams_file([upper]),
    inflows: "step,Upper inflow,Upper withdrawal\n1,0,40\n2,1,12\n3,5,12\n",
    schedule: "step,Upper turbine\n1,0\n2,0\n3,20\n",
  }

  expect run_tool(files) == CommandResult { exit_code: 0, stdout: dry_canal_report }
}

const dry_river_report = """
  Upper
  step  inflow  arriving  withdrawn   asked  turbine  asked  spill  overflow     volume    level    head  power  energy  each turbine
          m³/s      m³/s       m³/s    m³/s     m³/s   m³/s   m³/s      m³/s         m³        m       m     MW     MWh          m³/s
     1   0.000     0.000     20.000  10.000   10.000  0.000  0.000     0.000  72000.000  102.000  48.500  4.850   4.850            10
     2   2.000     0.000     12.000  10.000    0.000  0.000  0.000     0.000  36000.000  101.000  46.500  0.000   0.000             0  FAILED
     3   5.000     0.000      5.000   0.000    0.000  0.000  0.000     0.000  36000.000  101.000  46.000  0.000   0.000             0  FAILED
     4  40.000     0.000     12.000  20.000   20.000  0.000  0.000     0.000  64800.000  101.800  46.400  9.280   9.280            20

  Departures and failures (a release is turbine flow + spill, in m³/s)
  Step 2, Upper: asked for 10 + 0, released 0 + 0
    the withdrawal of 15 is 3 more than the 12 that there's water for
    10 + 0 is 10 more than the 0 that there's water for
    FAILED minimum flow: 0 + 0 leaves the river 10 short of its minimum flow of 10
  Step 3, Upper: released 0 + 0 as asked
    the withdrawal of 12 is 7 more than the 5 that there's water for
    10 + 0 is 10 more than the 0 that there's water for
    FAILED minimum flow: 0 + 0 leaves the river 10 short of its minimum flow of 10

  Totals
  dam     lowest  highest     last     turbines  spilled  overflowed    withdrawn  traveling  energy
               m        m        m           m³       m³          m³           m³         m³     MWh
  Upper  101.000  105.000  101.800  108,000.000    0.000       0.000  176,400.000      0.000  14.130
  all                                                                                         14.130

  Water balance, in m³
  stored at the start     180,000.000
  traveling at the start        0.000
  inflow                  169,200.000
  total in                349,200.000
  stored at the end        64,800.000
  traveling at the end          0.000
  left the chain          108,000.000
  withdrawn               176,400.000
  total out               349,200.000
  unaccounted for               0.000

  Rules that failed
  dam    rule          steps  first step  worst step  worst by, m³/s
  Upper  minimum flow      2           2           2              10

  Withdrawals that fell short
  dam    steps  first step  worst step  worst by, m³/s
  Upper      2           2           3               7

  1 of 4 releases departed from the schedule. A rule FAILED for 2 of 4.

  """

test "a short withdrawal and the minimum flow that it fails each have their table" with scenarios {
  files = Files {
    dams: dams_file([TestDam { ..upper, min_flow: 10, min_volume: 36_000 }]),
    inflows: "step,Upper inflow,Upper withdrawal\n1,0,20\n2,2,15\n3,5,12\n4,40,12\n",
    schedule: "step,Upper turbine,Upper spill\n1,10,0\n2,10,0\n3,0,0\n4,20,0\n",
  }

  expect run_tool(files, "--format full")
    == CommandResult { exit_code: 1, stdout: dry_river_report }
}

const arriving_water_csv = """
  {canal_csv_heading}
  1,Upper,20.000,0.000,0.000,20.000,20.000,0.000,0.000,0.000,180000.000,105.000,50.000,10.000,10.000,20,,
  1,Lower,0.000,20.000,5.000,15.000,15.000,0.000,0.000,0.000,0.000,50.000,45.000,6.750,6.750,15,,
  2,Upper,0.000,0.000,0.000,10.000,10.000,0.000,0.000,0.000,144000.000,104.000,49.500,4.950,4.950,10,,
  2,Lower,1.000,10.000,11.000,0.000,0.000,0.000,0.000,0.000,0.000,50.000,45.000,0.000,0.000,0,,the withdrawal of 12.5 is 1.5 more than the 11 that there's water for

  """

test "an empty reservoir's withdrawal takes the water that arrives from above" with scenarios {
  levels = straight_table(360_000, bottom: 50, top: 60)
  files = Files {
    dams: dams_file([upper, TestDam { ..lower, levels, initial_volume: 0, tailwater_level: 5 }]),
    inflows: "step,Upper inflow,Lower inflow,Lower withdrawal\n1,20,0,5\n2,0,1,12.500\n",
    schedule: "step,Upper turbine,Upper spill,Lower turbine,Lower spill\n1,20,0,15,0\n2,10,0,0,0\n",
  }

  expect run_tool(files, "--format csv")
    == CommandResult { exit_code: 0, stdout: arriving_water_csv }
}
