// Why the lines that are left out couldn't have been the tightest.
part of lines

// One of `others` is in force in the step, and is at least as tight.
spec fn Side.is_matched(self, line: Line, others: [Line], step: Int) -> Bool {
  any other in others { other.covers(step) and not @is_tighter(line, other, step) }
}

proof fn tighter_at_an_end(
  side: Side,
  line: Line,
  other: Line,
  first: GivenStep,
  step: GivenStep,
  last: GivenStep,
) {
  require first <= step <= last, side.is_tighter(line, other, step)
  claim side.is_tighter(line, other, first) or side.is_tighter(line, other, last)

  slope =
    (line.end - line.start) * other.denominator() - (other.end - other.start) * line.denominator()
  prove gap(line, other, first) == gap(line, other, step) - slope * (step - first)
  prove gap(line, other, last) == gap(line, other, step) + slope * (last - step)
}

spec fn gap(line: Line, other: Line, step: GivenStep) -> Int {
  line.numerator(step) * other.denominator() - other.numerator(step) * line.denominator()
}

proof fn contenders_are_enough(side: Side, found: Line?, lines: [Line], left: [Line], step: Int) {
  require side.is_tightest(found, left, step), every line in left { lines.has(line) }
  require every line in lines {
    if line.covers(step) { side.is_matched(line, left, step) }
  }

  claim side.is_tightest(found, lines, step)
}

pub proof fn flat_lines_compare(side: Side, line: Line, other: Line, step: GivenStep) {
  require line.start == line.end, other.start == other.end
  claim side.is_tighter(line, other, step)
    == if side is :upper { line.start < other.start } else { line.start > other.start }
}
