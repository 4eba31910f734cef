// What holds for every CSV file: the inflows, the schedule and the limits.
import csv
import json
import ./blank_lines
import ./problem { Problem }
import ./units { Flow, GivenFlow, max_flow }

// Gives `read_rows` a reader that's past the header, and that skips blank lines.
pub fn read<T: Owned>(
  text: Str,
  read_rows: fn(edit csv.Reader) -> T fails Problem | csv.ParseError,
) -> T {
  source = blank_lines.emptied(text)
  {
    var reader = csv.named_reader(source, ',')
    reader.rename_columns(name => name.trim())
    read_rows(edit reader)
  } catch csv.ParseError(e) {
    fail Problem { message: "{e}" }
  }
}

pub fn parse_flow(cell: Str, column: Str, line_number: Int) -> GivenFlow {
  if Flow.read(cell.trim()) is some(number) and GivenFlow.of(number) is some(flow) { return flow }
  wanted = "a flow from 0 to {max_flow} with at most 3 digits after the point"
  fail Problem.on_line(line_number, "{column}: {json.quote(cell)} isn't {wanted}")
}
