fn values(side: Side, lines: [Line], step_count: Size) -> List<F64?> {
  envelope = Envelope(side, lines, step_count)
  List.filled_by(step_count, at => {
    envelope.at(at + 1).map(line => F64(line.numerator(at + 1)) / F64(line.denominator()))
  })
}

test "lines that cross take turns, and may lie beyond the run" {
  lines = [
    Line { from: 2, to: 6, start: 10, end: 0 },
    Line { from: 3, to: 5, start: 6, end: 6 },
    Line { from: 9, to: 9, start: 99, end: 99 },
  ]
  expect values(:upper, lines, 7) == [none, 10, 6, 5, 2.5, 0, none]
  expect values(:lower, lines, 5) == [none, 10, 7.5, 6, 6]
  expect values(:lower, [], 2) == [none, none]
}

test "the longest and steepest lines are compared exactly" {
  steep = Line { from: 1, to: max_step, start: -10_000_000_000, end: 10_000_000_000 }
  lower = Line { ..steep, end: 9_999_999_999 }
  expect Envelope(:upper, [steep, lower, steep], 3).at(2) == lower
  expect Envelope(:lower, [lower, steep, lower], 3).at(2) == steep
}

type Small = Int where 1 <= it <= 40

test "an envelope agrees with trying every line in every step" (
  side: Side,
  drawn: List<(Small, Small, Small, Small)>,
  step_count: Small,
) {
  lines = drawn.map(((a, b, start, end)) => {
    Line {
      from: min(a, b),
      to: max(a, b),
      start: start - 20,
      end: (if a == b { start } else { end }) - 20,
    }
  })

  for at, found in values(side, lines, step_count) {
    step = at + 1
    all = lines.filter(line => line.from <= step <= line.to).map(line => {
      if line.from == line.to { return F64(line.start) }
      F64(line.start * (line.to - step) + line.end * (step - line.from)) / F64(line.to - line.from)
    })

    expect found == if side is :upper { all.min() } else { all.max() }
  }
}
