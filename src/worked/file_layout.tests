// Worked reports from files as editors and spreadsheets write them.
import server/scenarios { CommandResult }
import /src/main { run_tool }
import /src/planner_files { Files, TestDam, dams_file }
import /src/samples { csv_heading, upper }

const blank_lines_csv = """
  {csv_heading}
  1,Weir,50.000,0.000,20.000,20.000,0.000,0.000,0.000,1908000.000,105.300,50.150,10.030,10.030,20 | 0,,
  "2","Weir","50.000","0.000","150.000","100.000","0.000","0.000","0.000","1728000.000","104.800","50.050","50.050","50.050","100 | 0","changed","150 + 0 is 50 over the turbines' capacity of 100"
  3,Weir,50.000,0.000,20.000,20.000,0.000,0.000,0.000,1836000.000,105.100,49.950,9.990,9.990,20 | 0,,

  """

test "lines of spaces and tabs are skipped in every CSV file" with scenarios {
  files = Files {
    dams: dams_file([TestDam {}]),
    inflows: " \nstep,Weir inflow\n1,50\n\t\n2,50\n3,50\n  ",
    schedule: "step,Weir turbine\r\n1,20\r\n \t \r\n2,150\r\n3,20\r\n  \r\n",
    limits: "\t\ndam,limit,from,to,value\n  \nWeir,turbine_out,2,3,2\n \n",
  }

  expect run_tool(files, "--format csv") == CommandResult { exit_code: 0, stdout: blank_lines_csv }
}

const spreadsheet_summary = """
  Totals
  dam     lowest  highest     last     turbines    spilled  overflowed  traveling  energy
               m        m        m           m³         m³          m³         m³     MWh
  Lågen  102.900  105.000  102.900  216,000.000  3,600.000       0.000      0.000  29.550
  all                                                                              29.550

  Water balance, in m³
  stored at the start     180,000.000
  traveling at the start        0.000
  inflow                  144,000.000
  total in                324,000.000
  stored at the end       104,400.000
  traveling at the end          0.000
  left the chain          219,600.000
  total out               324,000.000
  unaccounted for               0.000

  1 of 2 releases departed from the schedule. Every rule was kept.

  """

test "every file may have a byte-order mark, and CSV may have quotes, spaces and CR LF"
    with scenarios {
  files = Files {
    dams: "\u{feff}{dams_file([TestDam { ..upper, name: "Lågen" }])}",
    inflows: "\u{feff}step, Lågen inflow \r\n1, 20\r\n2,\"20.000\"\r\n",
    schedule: "\u{feff}\"step\",\"Lågen spill\",\"Lågen turbine\"\r\n1,1.5,20\r\n2,0,40",
    limits: "\u{feff}dam, limit, from, to, value\r\n\"Lågen\", max_spill , 1, 1, 1\r\n",
  }

  expect run_tool(files, "--format summary")
    == CommandResult { exit_code: 0, stdout: spreadsheet_summary }
}
