// Limits that move in straight lines over some steps, and which of them is the tightest in each.

part proofs/lines

pub const max_step = 10_000_000
pub type GivenStep = Int where 1 <= it <= max_step

// Litres a second, or millimetres.
pub type Units = Int where -10_000_000_000 <= it <= 10_000_000_000

// In force from step `from` through step `to`, where it's `start` and `end`.
pub data Line { from: GivenStep, to: GivenStep, start: Units, end: Units }
  where from <= to, from < to or start == end

pub type FlatLine = Line where it.start == it.end

pub fn Line.covers(self, step: Int) -> Bool { @from <= step <= @to }

// A line's exact value in a step is its `numerator` there, divided by its `denominator`.
pub fn Line.denominator(self) -> GivenStep { max(@to - @from, 1) }

pub fn Line.numerator(self, step: GivenStep) -> Int {
  claim if step == @from { result == @start * @denominator() }
  claim result * (@to - @from) == (@start * (@to - step) + @end * (step - @from)) * @denominator()

  @start * @denominator() + (@end - @start) * (step - @from)
}

// Of two upper limits the lower is the tighter, and of two lower limits the higher is.
pub type Side = upper | lower

pub fn Side.is_tighter(self, line: Line, other: Line, step: GivenStep) -> Bool {
  own = i128(line.numerator(step)) * other.denominator()
  others = i128(other.numerator(step)) * line.denominator()
  match self {
    :upper => own < others
    :lower => own > others
  }
}

// `found` is in force in the step, and none that's in force is tighter. It's none if none is.
pub spec fn Side.is_tightest(self, found: Line?, lines: [Line], step: Int) -> Bool {
  line = found else return every other in lines { not other.covers(step) }
  lines.has(line) and line.covers(step) and every other in lines {
    if other.covers(step) { not @is_tighter(other, line, step) }
  }
}

fn Side.tightest(self, lines: [Line], step: Int) -> Line? {
  claim @is_tightest(result, lines, step)

  var found: Line? = none
  for line in lines {
    if not line.covers(step) { continue }
    if found is some(best) and not @is_tighter(line, best, step) { continue }
    found = line
  }

  found
}

// Leaves out lines that aren't needed from step `first` through `last`. The leader is in force for
// all of those, so a line that's no tighter at either end is no tighter in between.
fn Side.contenders(self, lines: [Line], first: Int, last: Int) -> List<Line> {
  proved require first <= last
  claim every line in result { lines.has(line) }
  claim every step in first..=last {
    every line in lines {
      if line.covers(step) { @is_matched(line, result, step) }
    }
  }

  present = lines.filter(line => line.from <= last and first <= line.to)
  lasting = present.filter(line => line.covers(first) and line.covers(last))
  leader = @tightest(lasting, first + (last - first) / 2) else return present
  prove every step in first..=last {
    every line in present {
      if line.covers(step) and @is_tighter(line, leader, step) {
        @is_tighter(line, leader, max(first, line.from))
          or @is_tighter(line, leader, min(last, line.to))
      }
    }
  } by {
    tighter_at_an_end(self, line, leader, max(first, line.from), step, min(last, line.to))
  }

  [leader] + present.filter(line => {
    @is_tighter(line, leader, max(first, line.from))
      or @is_tighter(line, leader, min(last, line.to))
  })
}

// Halves the steps until few lines are left, since trying every line in every step is too slow.
fn Side.tightest_in_each(self, lines: [Line], first: Int, count: Size) -> List<Line?> {
  claim result.size == count
  claim every at, found in result { @is_tightest(found, lines, first + at) }

  if lines.size <= 2 or count <= 2 {
    return List.filled_by(count, at => @tightest(lines, first + at))
  }

  left = @contenders(lines, first, first + count - 1)
  half = count / 2
  by_step =
    @tightest_in_each(left, first, half) + @tightest_in_each(left, first + half, count - half)
  prove every at, found in by_step { @is_tightest(found, lines, first + at) } by {
    contenders_are_enough(self, found, lines, left, first + at)
  }

  by_step
}

// The tightest of some lines, in each step of a run.
pub type Envelope {
  pub readonly side: Side,
  pub readonly lines: List<Line>,
  pub readonly step_count: Size,
  by_step: List<Line?>,  // empty if there are no lines
}
  claim @lines.is_empty() or @by_step.size == @step_count
  claim every at, found in @by_step { @side.is_tightest(found, @lines, at + 1) }

pub fn Envelope.new(side: Side, take lines: List<Line>, step_count: Size) -> Envelope {
  claim result.side == side and result.lines == lines and result.step_count == step_count

  by_step = side.tightest_in_each(lines, 1, if lines.is_empty() { 0 } else { step_count })
  Envelope { side, lines, step_count, by_step }
}

pub fn Envelope.at(self, step: Int) -> Line? {
  require 1 <= step <= @step_count
  claim @side.is_tightest(result, @lines, step)

  if @lines.is_empty() { none } else { @by_step[step - 1] }
}
