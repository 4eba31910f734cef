// A dam's limits that change during a run, and which of them are in force in each step.
import ./dam { Dam }
import ./levels { LevelLimit }
import ./lines { Envelope, GivenStep, Line, Side }
import ./units { Flow, GivenFlow, Volume }

part proofs/calendar

// A turbine's place in the dam's list is counted from 0 here.
pub type Limit = turbine_out(Int) | min_flow | max_spill | max_level | min_level

// One row of the planner's limits. An outage uses only its line's steps.
pub data Row { limit: Limit, line: Line }
  where line.start == line.end or limit is :max_level | :min_level

pub data InForce {
  turbines_out: List<Int>,
  min_flow: GivenFlow,
  max_spill: GivenFlow?,
  max_level: LevelLimit?,
  min_level: LevelLimit?,
}

spec fn lines_of(dam: Dam, limit: Limit) -> [Line] {
  dam.rows.filter(row => row.limit == limit).map(row => row.line)
}

// `flow` is that of the tightest row in force, or the dam's own if there's none.
spec fn is_flow_in_force(flow: Flow?, own: Flow?, side: Side, lines: [Line], step: Int) -> Bool {
  if every line in lines { not line.covers(step) } { return flow == own }
  units = flow?.units else return false
  (any line in lines { line.covers(step) and line.start == units }) and every line in lines {
    if line.covers(step) {
      if side is :upper { units <= line.start } else { units >= line.start }
    }
  }
}

// `level` is where the tightest row in force has got to, or none if there's none.
spec fn is_level_in_force(level: LevelLimit?, side: Side, lines: [Line], step: Int) -> Bool {
  exact = level else return side.is_tightest(none, lines, step)
  any line in lines {
    side.is_tightest(line, lines, step) and exact == level_limit_at(line, step)
  }
}

pub spec fn InForce.is_right_for(self, dam: Dam, step: Int) -> Bool {
  opaque

  is_flow_in_force(@min_flow, dam.min_flow, :lower, lines_of(dam, :min_flow), step)
    and is_flow_in_force(@max_spill, dam.max_spill, :upper, lines_of(dam, :max_spill), step)
    and is_level_in_force(@max_level, :upper, lines_of(dam, :max_level), step)
    and is_level_in_force(@min_level, :lower, lines_of(dam, :min_level), step)
    and every place in 0..dam.powerhouse.turbines.size {
      @turbines_out.has(place)
        == any line in lines_of(dam, :turbine_out(place)) { line.covers(step) }
    }
}

// This volume is above some maximum level that's in force, or below some minimum.
pub spec fn is_level_passed(dam: Dam, side: Side, step: Int, volume: Volume) -> Bool {
  opaque

  any row in dam.rows {
    row.limit == (if side is :upper { Limit.max_level } else { :min_level })
      and row.line.from <= step <= row.line.to
      and level_limit_at(row.line, step).is_passed(side, volume.units, dam.levels)
  }
}

pub type Calendar {
  outages: List<Envelope>,
  min_flow: Envelope,
  max_spill: Envelope,
  max_level: Envelope,
  min_level: Envelope,
}

pub spec fn Calendar.is_of(self, dam: Dam) -> Bool {
  @min_flow.side is :lower
    and @min_flow.lines == lines_of(dam, :min_flow)
    and @max_spill.side is :upper
    and @max_spill.lines == lines_of(dam, :max_spill)
    and @max_level.side is :upper
    and @max_level.lines == lines_of(dam, :max_level)
    and @min_level.side is :lower
    and @min_level.lines == lines_of(dam, :min_level)
    and @outages.size == dam.powerhouse.turbines.size
    and every place, outages in @outages { outages.lines == lines_of(dam, :turbine_out(place)) }
}

fn envelope(dam: Dam, limit: Limit, side: Side, step_count: Size) -> Envelope {
  claim result.side == side and result.lines == lines_of(dam, limit)

  Envelope(side, dam.rows.filter(row => row.limit == limit).map(row => row.line), step_count)
}

pub fn Calendar.new(dam: Dam, step_count: Size) -> Calendar {
  claim result.is_of(dam)

  Calendar {
    outages: List.filled_by(dam.powerhouse.turbines.size, place => {
      envelope(dam, :turbine_out(place), :upper, step_count)
    }),
    min_flow: envelope(dam, :min_flow, :lower, step_count),
    max_spill: envelope(dam, :max_spill, :upper, step_count),
    max_level: envelope(dam, :max_level, :upper, step_count),
    min_level: envelope(dam, :min_level, :lower, step_count),
  }
}

fn flow_at(flows: Envelope, step: Int) -> GivenFlow? {
  proved require every line in flows.lines { line.start == line.end }
  claim is_flow_in_force(result, none, flows.side, flows.lines, step)

  tightest = try flows.at(step)
  prove every line in flows.lines {
    flows.side.is_tighter(line, tightest, step)
      == if flows.side is :upper {
        line.start < tightest.start
      } else {
        line.start > tightest.start
      }
  } by {
    lines.flat_lines_compare(flows.side, line, tightest, step)
  }

  Flow.units(tightest.start)
}

pub fn level_limit_at(line: Line, step: GivenStep) -> LevelLimit {
  LevelLimit { numerator: line.numerator(step), denominator: line.denominator() }
}

pub fn Calendar.in_force(self, dam: Dam, step: Int) -> InForce {
  proved require @is_of(dam)
  claim result.is_right_for(dam, step)

  var turbines_out = List<Int>()
  for place, outages in @outages {
    if outages.at(step) is not none { turbines_out.push(place) }
  }

  InForce {
    turbines_out,
    min_flow: flow_at(@min_flow, step) else dam.min_flow,
    max_spill: flow_at(@max_spill, step) else dam.max_spill,
    max_level: @max_level.at(step).map(line => level_limit_at(line, step)),
    min_level: @min_level.at(step).map(line => level_limit_at(line, step)),
  }
}
