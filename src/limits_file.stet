// Reads a CSV file of limits that change during a run.
import csv
import json
import ./csv_file { parse_flow }
import ./dam { Dam }
import ./lines { FlatLine, GivenStep, Line, max_step }
import ./outages { Outage }
import ./problem { Problem }
import ./units { Metres, plain }

const header: List<Text> = ["dam", "limit", "from", "to", "value"]

// Gives each dam its rows, beside any that it has from other files.
pub fn add_rows(text: Str, edit dams: [Dam]) {
  csv_file.read(text, reader => read_rows(edit reader, edit dams))
}

fn read_rows(edit reader: csv.Reader, edit dams: [Dam]) {
  if reader.names != header {
    fail Problem.on_line(reader.line, "the header has to be {header.join(",")}")
  }

  while reader.next() {
    [name, limit, from, to, value] = reader.row else panic("a row is as long as the header")
    entry = Entry { line_number: reader.line, limit, from, to, value }
    edit dam = dams.first_where(each_one => each_one.name == name.trim())
      else fail entry.problem("there's no dam called {json.quote(name)}")
    entry.add_to(edit dam)
  }
}

// A row as it's written.
data Entry { line_number: Int, limit: Str, from: Str, to: Str, value: Str }

fn Entry.problem(self, message: Str) -> Problem { Problem.on_line(@line_number, message) }

fn Entry.add_to(self, edit dam: Dam) {
  from = @step("from", @from)
  to = @step("to", @to)
  if from > to { fail @problem("`from` is after `to`") }

  match @limit.trim() {
    "turbine_out" => dam.limits.outages.push(Outage { place: @place(dam), from, to })
    "min_flow" => dam.limits.min_flow.push(@flow_line(from, to))
    "max_spill" => dam.limits.max_spill.push(@flow_line(from, to))
    "max_level" => dam.limits.max_level.push(@level_line(from, to, dam))
    "min_level" => dam.limits.min_level.push(@level_line(from, to, dam))
    else => fail @problem("there's no limit called {json.quote(@limit)}")
  }
}

fn Entry.step(self, column: Str, cell: Str) -> GivenStep {
  if cell.trim().to_int() is some(number) and GivenStep.of(number) is some(step) { return step }
  fail @problem("{column}: {json.quote(cell)} isn't a step from 1 to {max_step}")
}

fn Entry.place(self, dam: Dam) -> Int {
  count = dam.powerhouse.turbines.size
  if @value.trim().to_int() is some(number) and 1 <= number <= count { return number - 1 }
  fail @problem("value: there's no turbine {json.quote(@value)}, since {dam.name} has {count}")
}

fn Entry.flow_line(self, from: GivenStep, to: GivenStep) -> FlatLine {
  flow = parse_flow(@value, "value", @line_number)
  Line { from, to, start: flow.units, end: flow.units }
}

fn Entry.level_line(self, from: GivenStep, to: GivenStep, dam: Dam) -> Line {
  (first, second) = @value.cut_text(" to ")
  start = @level(first, dam)
  end = @level(second else first, dam)
  if second is not none and from == to {
    fail @problem("value: {json.quote(@value)} needs more than one step")
  }

  Line { from, to, start: start.units, end: end.units }
}

fn Entry.level(self, text: Str, dam: Dam) -> Metres {
  bottom = dam.levels[0].level
  top = dam.levels[dam.levels.size - 1].level
  if Metres.read(text.trim()) is some(level) and bottom <= level <= top { return level }
  wanted = "a level from {plain(bottom)} to {plain(top)} with at most 3 digits after the point"
  fail @problem("value: {json.quote(text)} isn't {wanted}")
}
