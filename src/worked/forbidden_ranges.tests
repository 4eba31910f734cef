// Worked reports of forbidden ranges that touch or overlap.
import server/scenarios { CommandResult }
import /src/main { run_tool }
import /src/planner_files { TestDam, dams_file, steady, straight_table, turbine_model, weir_files }
import /src/samples { csv_heading }

const weir = TestDam {
  levels: straight_table(1_000_000),
  initial_volume: 500_000,
  initial_release: 0,
  tailwater_level: 50,
}

const touching_ranges_csv = """
  {csv_heading}
  "1","Weir","50.000","0.000","48.000","30.000","0.000","0.000","0.000","572000.000","105.720","55.360","16.608","16.608","30","changed","48 + 0 is 18 inside a forbidden range of the turbines, whose nearest edge is 30"
  "2","Weir","50.000","0.000","50.000","30.000","0.000","0.000","0.000","644000.000","106.440","56.080","16.824","16.824","30","changed","50 + 0 is 20 inside a forbidden range of the turbines, whose nearest edge is 30"
  "3","Weir","50.000","0.000","59.000","70.000","0.000","0.000","0.000","572000.000","105.720","56.080","39.256","39.256","70","changed","59 + 0 is 11 inside a forbidden range of the turbines, whose nearest edge is 70"
  4,Weir,50.000,0.000,30.000,30.000,0.000,0.000,0.000,644000.000,106.440,56.080,16.824,16.824,30,,
  5,Weir,50.000,0.000,70.000,70.000,0.000,0.000,0.000,572000.000,105.720,56.080,39.256,39.256,70,,

  """

test "a request in two ranges that touch moves to an outer edge" with scenarios {
  model = turbine_model(0, 100, [(50, 70), (30, 50)])
  dams = dams_file([TestDam { ..weir, turbines: ["francis"] }], [("francis", model)])
  expect run_tool(weir_files(dams, steady(50, 5), [48, 50, 59, 30, 70]), "--format csv")
    == CommandResult { exit_code: 0, stdout: touching_ranges_csv }
}

const shared_around_ranges_csv = """
  {csv_heading}
  1,Weir,150.000,0.000,150.000,150.000,0.000,0.000,0.000,500000.000,105.000,55.000,82.500,82.500,80 | 70,,
  2,Weir,150.000,0.000,160.000,160.000,0.000,0.000,0.000,464000.000,104.640,54.820,87.712,87.712,90 | 70,,
  3,Weir,150.000,0.000,190.000,190.000,0.000,0.000,0.000,320000.000,103.200,53.920,102.448,102.448,100 | 90,,
  4,Weir,150.000,0.000,190.001,190.001,0.000,0.000,0.000,175996.400,101.760,52.480,99.713,99.713,100 | 90.001,,

  """

test "no turbine's share is where ranges touch, but it may be in the least gap" with scenarios {
  model = turbine_model(0, 100, [(30, 50), (50, 60), (60, 70), (80, 90), (90.001, 95)])
  dams = dams_file([weir], [("francis", model)])
  expect run_tool(weir_files(dams, steady(150, 4), [150, 160, 190, 190.001]), "--format csv")
    == CommandResult { exit_code: 0, stdout: shared_around_ranges_csv }
}

const joined_ranges_csv = """
  {csv_heading}
  1,Weir,50.000,0.000,150.000,150.000,0.000,0.000,0.000,1440000.000,104.000,49.500,74.250,74.250,90 | 60,,
  "2","Weir","50.000","0.000","190.000","180.000","0.000","0.000","0.000","972000.000","102.700","48.350","87.030","87.030","90 | 90","changed","190 + 0 is 10 inside a forbidden range of the turbines, whose nearest edge is 180"

  """

test "a range may be below the least flow, or be joined to one that begins below the last"
    with scenarios {
  model = turbine_model(10, 100, [(110, 160), (0, 5), (90, 110), (150, 170)])
  dams = dams_file([TestDam {}], [("francis", model)])
  expect run_tool(weir_files(dams, steady(50, 2), [150, 190]), "--format csv")
    == CommandResult { exit_code: 0, stdout: joined_ranges_csv }
}
