// Worked reports from files as editors and spreadsheets write them.
import server/scenarios { CommandResult }
import /src/main { run_tool }
import /src/planner_files { Files, TestDam, dams_file }
import /src/samples { csv_heading }

const blank_lines_csv = """
  {csv_heading}
  1,Weir,50.000,0.000,20.000,20.000,0.000,0.000,0.000,1908000.000,105.300,50.150,10.030,10.030,20 | 0,,
  "2","Weir","50.000","0.000","150.000","100.000","0.000","0.000","0.000","1728000.000","104.800","50.050","50.050","50.050","100 | 0","changed","150 + 0 is 50 over the turbines' capacity of 100"
  3,Weir,50.000,0.000,20.000,20.000,0.000,0.000,0.000,1836000.000,105.100,49.950,9.990,9.990,20 | 0,,

  """

test "lines of spaces and tabs are skipped in every CSV file" with scenarios {
  files = Files {
    dams: dams_file([TestDam {}]),
    inflows: " \nstep,Weir inflow\n1,50\n\t\n2,50\n3,50\n  ",
    schedule: "step,Weir turbine\r\n1,20\r\n \t \r\n2,150\r\n3,20\r\n  \r\n",
    limits: "\t\ndam,limit,from,to,value\n  \nWeir,turbine_out,2,3,2\n \n",
  }

  expect run_tool(files, "--format csv") == CommandResult { exit_code: 0, stdout: blank_lines_csv }
}
