// A mistake in one of the planner's files.
pub data Problem { message: Text }

pub fn Problem.on_line(line_number: Int, message: Str) -> Problem {
  Problem { message: "line {line_number}: {message}" }
}
