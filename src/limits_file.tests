import ./calendar { Limits }
import ./chain_file
import ./samples { two_dams }

fn read(text: Str) -> List<Limits> {
  var dams = chain_file.parse(two_dams)
  add_rows(text, edit dams)
  dams.map(dam => dam.limits)
}

// The row comes after a good one.
fn refusal(row: Str) -> Text {
  _ = read("dam,limit,from,to,value\nUpper,min_flow,1,1,0\n{row}\n") catch problem {
    return problem.message
  }

  "accepted"
}

test "each dam gets its own rows, even as a spreadsheet writes them" {
  text = "\u{feff}dam, limit, from, to, value\r\n\r\n Lower , max_spill , 2 , 10000000 , 1.5 \r\n"
  line = Line { from: 2, to: 10_000_000, start: 1500, end: 1500 }
  expect read(text) == [Limits {}, Limits { max_spill: [line] }]
}

test "any other header is refused" {
  text = each("", "dam,limit,to,from,value", "dam,limit,from,to", "dam,limit,from,to,value,note")
  expect read(text) fails Problem {
    message: "line 1: the header has to be dam,limit,from,to,value",
  }
}

test "an unknown dam or limit is refused, and so is a short row" {
  expect refusal("upper,min_flow,1,2,3") == `line 3: there's no dam called "upper"`
  expect refusal("Upper,max_flow,1,2,3") == `line 3: there's no limit called "max_flow"`
  expect refusal("\nUpper,,1,2,3") == `line 4: there's no limit called ""`
  expect refusal("Upper,min_flow,1,2")
    == "a row has a different number of cells than the header, on line 3"
}

test "a bad step is refused" {
  cell = each("", "0", "-1", "1.5", "x", "10000001", "99999999999999999999")
  wrong = "\"{cell}\" isn't a step from 1 to 10000000"
  expect refusal("Upper,min_flow,{cell},9,3") == "line 3: from: {wrong}"
  expect refusal("Upper,min_flow,1,{cell},3") == "line 3: to: {wrong}"
}

test "a row can't end before it begins" {
  expect refusal("Upper,min_flow,3,2,3") == "line 3: `from` is after `to`"
}

test "a value that isn't one flow is refused" {
  cell = each("", "x", "-1", "0.0001", "10000000.001", "1 to 2", "2 to 2")
  expect refusal("Upper,{each("min_flow", "max_spill")},1,2,{cell}")
    == "line 3: value: \"{cell}\" isn't a flow from 0 to 10000000 with at most 3 digits after the point"
}

test "a turbine that the dam doesn't have is refused" {
  cell = each("", "0", "-1", "3", "1.5", "francis", "1 to 2")
  expect refusal("Lower,turbine_out,1,2,{cell}")
    == "line 3: value: there's no turbine \"{cell}\", since Lower has 2"
  expect refusal("Lower,turbine_out,1,2,2") == "accepted"
}

test "a level may move, and be anywhere in the dam's table" {
  expect read("dam,limit,from,to,value\nUpper,max_level,1,2, 120  to 100\nLower,min_level,3,3,40.5")
    == [
      Limits { max_level: [Line { from: 1, to: 2, start: 120_000, end: 100_000 }] },
      Limits { min_level: [Line { from: 3, to: 3, start: 40_500, end: 40_500 }] },
    ]
}

test "a value that isn't a level in the dam's table is refused, at either end" {
  cell = each("", "x", "99.999", "120.001", "110.0001", "99999999999999999999", "105 106")
  value = each("{cell}", "{cell} to 110", "110 to {cell}")
  expect refusal("Upper,{each("max_level", "min_level")},1,2,{value}")
    == "line 3: value: \"{cell}\" isn't a level from 100 to 120 with at most 3 digits after the point"
}

test "a level can't move in a single step, or move twice" {
  value = each("105 to 106", "105 to 105")
  expect refusal("Upper,max_level,2,2,{value}")
    == "line 3: value: \"{value}\" needs more than one step"
  expect refusal("Upper,max_level,1,9,104 to {value}")
    .starts_with("line 3: value: \"{value}\" isn't")
}
