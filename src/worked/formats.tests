// Worked reports in each of the three formats.
import server/scenarios { CommandResult }
import /src/main { run_tool }
import /src/samples { csv_heading, two_dam_files }

// The numbers were checked by hand.
const expected_summary = """
  Totals
  dam     lowest  highest     last     turbines    spilled  overflowed    traveling  energy
               m        m        m           m³         m³          m³           m³     MWh
  Upper  106.000  110.000  106.000  360,000.000      0.000       0.000  216,000.000  58.400
  Lower   40.000   40.500   40.400  252,000.000  7,200.000       0.000        0.000  14.113
  all                                                                                72.512

  Water balance, in m³
  stored at the start     378,000.000
  traveling at the start  108,000.000
  inflow                  219,600.000
  total in                705,600.000
  stored at the end       230,400.000
  traveling at the end    216,000.000
  left the chain          259,200.000
  total out               705,600.000
  unaccounted for               0.000

  Rules that failed
  dam    rule          steps  first step  worst step  worst by, m³/s
  Lower  minimum flow      1           2           2               5

  2 of 6 releases departed from the schedule. A rule FAILED for 1 of 6.

  """

test "a run in which a rule fails prints its summary, and exits with 1" with scenarios {
  expect run_tool(two_dam_files, "--format summary")
    == CommandResult { exit_code: 1, stdout: expected_summary }
}

const expected_steps = """
  Upper
  step  inflow  arriving   asked  turbine  asked  spill  overflow      volume    level    head   power  energy  each turbine
          m³/s      m³/s    m³/s     m³/s   m³/s   m³/s      m³/s          m³        m       m      MW     MWh          m³/s
     1  20.000     0.000  20.000   20.000  0.000  0.000     0.000  360000.000  110.000  60.000  12.000  12.000            20
     2  20.000     0.000  70.000   40.000  0.000  0.000     0.000  288000.000  108.000  59.000  23.600  23.600            40  changed
     3  20.000     0.000  40.000   40.000  0.000  0.000     0.000  216000.000  106.000  57.000  22.800  22.800            40

  Lower
  step  inflow  arriving   asked  turbine  asked  spill  overflow     volume   level    head  power  energy  each turbine
          m³/s      m³/s    m³/s     m³/s   m³/s   m³/s      m³/s         m³       m       m     MW     MWh          m³/s
     1   0.000    20.000  25.000   25.000  0.000  0.000     0.000      0.000  40.000  20.250  5.063   5.063        25 | 0
     2   0.000    20.000  25.000   20.000  0.000  0.000     0.000      0.000  40.000  20.000  4.000   4.000        20 | 0  FAILED
     3   1.000    30.000  25.000   25.000  2.000  2.000     0.000  14400.000  40.400  20.200  5.050   5.050        25 | 0

  """

const expected_departures = """
  Departures and failures (a release is turbine flow + spill, in m³/s)
  Step 2, Upper: asked for 70 + 0, released 40 + 0
    70 + 0 leaves the river 20 above the 50 that the ramp up allows
    50 + 0 is 10 inside a forbidden range of the turbines, whose nearest edge is 40
  Step 2, Lower: asked for 25 + 0, released 20 + 0
    25 + 0 is 5 more than the 20 that there's water for
    FAILED minimum flow: 20 + 0 leaves the river 5 short of its minimum flow of 25

  """

test "the full report has every section" with scenarios {
  expect run_tool(two_dam_files) == CommandResult {
    exit_code: 1,
    stdout: "{expected_steps}\n{expected_departures}\n{expected_summary}",
  }
}

const expected_csv = """
  {csv_heading}
  1,Upper,20.000,0.000,20.000,20.000,0.000,0.000,0.000,360000.000,110.000,60.000,12.000,12.000,20,,
  1,Lower,0.000,20.000,25.000,25.000,0.000,0.000,0.000,0.000,40.000,20.250,5.063,5.063,25 | 0,,
  "2","Upper","20.000","0.000","70.000","40.000","0.000","0.000","0.000","288000.000","108.000","59.000","23.600","23.600","40","changed","70 + 0 leaves the river 20 above the 50 that the ramp up allows. 50 + 0 is 10 inside a forbidden range of the turbines, whose nearest edge is 40"
  "2","Lower","0.000","20.000","25.000","20.000","0.000","0.000","0.000","0.000","40.000","20.000","4.000","4.000","20 | 0","FAILED","25 + 0 is 5 more than the 20 that there's water for. FAILED minimum flow: 20 + 0 leaves the river 5 short of its minimum flow of 25"
  3,Upper,20.000,0.000,40.000,40.000,0.000,0.000,0.000,216000.000,106.000,57.000,22.800,22.800,40,,
  3,Lower,1.000,30.000,25.000,25.000,2.000,2.000,0.000,14400.000,40.400,20.200,5.050,5.050,25 | 0,,

  """

test "the CSV has a row for each dam in each step" with scenarios {
  expect run_tool(two_dam_files, "--format csv")
    == CommandResult { exit_code: 1, stdout: expected_csv }
}
