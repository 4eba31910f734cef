// A dam's limits that change during a run, and which of them are in force in each step.
import ./dam { Dam }
import ./levels { LevelLimit }
import ./lines { Envelope, FlatLine, GivenStep, Line, Side }
import ./outages { Downtime, Outage }
import ./units { Flow, GivenFlow, Volume }

part proofs/calendar

// One dam's rows from the planner's files of limits. Only a level can move during its row.
pub data Limits {
  outages: List<Outage> = [],
  min_flow: List<FlatLine> = [],
  max_spill: List<FlatLine> = [],
  max_level: List<Line> = [],
  min_level: List<Line> = [],
}

pub data InForce {
  turbines_out: List<Int>,
  min_flow: GivenFlow,
  max_spill: GivenFlow?,
  max_level: LevelLimit?,
  min_level: LevelLimit?,
}

// `flow` is that of the tightest row in force, or the dam's own if there's none.
spec fn is_flow_in_force(flow: Flow?, own: Flow?, side: Side, lines: [Line], step: Int) -> Bool {
  if every line in lines { not line.covers(step) } { return flow == own }
  units = flow?.units else return false
  (any line in lines { line.covers(step) and line.start == units }) and every line in lines {
    if line.covers(step) {
      if side is :upper { units <= line.start } else { units >= line.start }
    }
  }
}

// `limit` is where the tightest row in force has got to, or none if there's none.
spec fn is_level_in_force(limit: LevelLimit?, side: Side, lines: [Line], step: Int) -> Bool {
  exact = limit else return side.is_tightest(none, lines, step)
  any line in lines {
    side.is_tightest(line, lines, step) and exact == level_limit_at(line, step)
  }
}

pub spec fn InForce.is_right_for(self, dam: Dam, step: Int) -> Bool {
  opaque

  is_flow_in_force(@min_flow, dam.min_flow, :lower, dam.limits.min_flow, step)
    and is_flow_in_force(@max_spill, dam.max_spill, :upper, dam.limits.max_spill, step)
    and is_level_in_force(@max_level, :upper, dam.limits.max_level, step)
    and is_level_in_force(@min_level, :lower, dam.limits.min_level, step)
    and every place in 0..dam.powerhouse.turbines.size {
      @turbines_out.has(place) == any outage in dam.limits.outages {
        outage.place == place and outage.from <= step <= outage.to
      }
    }
}

spec fn level_lines(dam: Dam, side: Side) -> [Line] {
  if side is :upper { dam.limits.max_level } else { dam.limits.min_level }
}

// This volume is above some maximum level that's in force, or below some minimum.
pub spec fn is_level_passed(dam: Dam, side: Side, step: Int, volume: Volume) -> Bool {
  opaque

  any line in level_lines(dam, side) {
    line.from <= step <= line.to
      and level_limit_at(line, step).is_passed(side, volume.units, dam.levels)
  }
}

pub type Calendar {
  downtimes: List<Downtime>,  // one for each turbine
  min_flow: Envelope,
  max_spill: Envelope,
  max_level: Envelope,
  min_level: Envelope,
}

pub spec fn Calendar.is_of(self, dam: Dam) -> Bool {
  @min_flow.side is :lower
    and @min_flow.lines == dam.limits.min_flow
    and @max_spill.side is :upper
    and @max_spill.lines == dam.limits.max_spill
    and @max_level.side is :upper
    and @max_level.lines == dam.limits.max_level
    and @min_level.side is :lower
    and @min_level.lines == dam.limits.min_level
    and @downtimes.size == dam.powerhouse.turbines.size
    and every place, downtime in @downtimes {
      downtime.outages == dam.limits.outages.filter(outage => outage.place == place)
    }
}

pub fn Calendar.new(dam: Dam, step_count: Size) -> Calendar {
  claim result.is_of(dam)

  limits = dam.limits
  Calendar {
    downtimes: List.filled_by(dam.powerhouse.turbines.size, place => {
      Downtime(limits.outages.filter(outage => outage.place == place), step_count)
    }),
    min_flow: Envelope(:lower, limits.min_flow, step_count),
    max_spill: Envelope(:upper, limits.max_spill, step_count),
    max_level: Envelope(:upper, limits.max_level, step_count),
    min_level: Envelope(:lower, limits.min_level, step_count),
  }
}

fn flow_at(flows: Envelope, step: Int) -> GivenFlow? {
  proved require every line in flows.lines { line.start == line.end }
  claim is_flow_in_force(result, none, flows.side, flows.lines, step)

  tightest = try flows.at(step)
  prove every line in flows.lines {
    flows.side.is_tighter(line, tightest, step)
      == if flows.side is :upper {
        line.start < tightest.start
      } else {
        line.start > tightest.start
      }
  } by {
    lines.flat_lines_compare(flows.side, line, tightest, step)
  }

  Flow.units(tightest.start)
}

pub fn level_limit_at(line: Line, step: GivenStep) -> LevelLimit {
  LevelLimit { numerator: line.numerator(step), denominator: line.denominator() }
}

pub fn Calendar.in_force(self, dam: Dam, step: Int) -> InForce {
  proved require @is_of(dam)
  claim result.is_right_for(dam, step)

  var turbines_out = List<Int>()
  for place, downtime in @downtimes {
    if downtime.covers(step) { turbines_out.push(place) }
  }

  InForce {
    turbines_out,
    min_flow: flow_at(@min_flow, step) else dam.min_flow,
    max_spill: flow_at(@max_spill, step) else dam.max_spill,
    max_level: @max_level.at(step).map(line => level_limit_at(line, step)),
    min_level: @min_level.at(step).map(line => level_limit_at(line, step)),
  }
}
