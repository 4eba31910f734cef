// A dam's rules, and what each means in the planner's terms.
//
// The code only uses the list of them, and the rest is for claims. Those terms come from the dam's
// own fields, the limits in force and its water, and not from the rounded bounds that the code
// works with. They look like the code that they check, but must stay apart from it.
import ./bands { covers }
import ./breaches { Breach, is_in_order, judged_flow, names }
import ./calendar { InForce }
import ./constraints { Constraints }
import ./dam { Dam }
import ./levels { LevelLimit }
import ./lines { Side }
import ./reasons { is_best_under }
import ./release { Release, distance, obeys_all }
import ./turbines { Powerhouse }
import ./units { Flow, Metres, Volume }

part proofs/rules

// In order of priority. The first four never give way.
pub table Rule     | title: Str          | level: Side? {
  water            | "available water"   | none
  turbine_capacity | "turbine capacity"  | none
  forbidden_range  | "forbidden range"   | none
  spillway         | "spillway capacity" | none
  overflow         | "overflow"          | none
  min_flow         | "minimum flow"      | none
  ramp_down        | "ramp down"         | none
  ramp_up          | "ramp up"           | none
  max_level        | "maximum level"     | :upper
  min_level        | "minimum level"     | :lower
}

// What a dam faces in one step. Steps are numbered from 1, and `water` is what's stored plus all
// that comes in during the step, less what's withdrawn.
pub spec data Situation {
  dam: Dam,
  step_number: Int,
  in_force: InForce,
  powerhouse: Powerhouse,  // without the turbines that are out
  water: Volume,
  previous_outflow: Flow,
}

pub spec fn Situation.litres_left(self, outflow: Flow) -> Int {
  @water.units - outflow.units * @dam.step_seconds
}

pub spec fn Situation.allows(self, release: Release) -> Bool {
  total = release.turbine + release.spill
  @dam.min_volume.units <= @litres_left(total) <= @dam.max_volume.units
    and covers(@powerhouse.flows, release.turbine)
    and total >= @in_force.min_flow
    and (if @in_force.max_spill is some(most) { release.spill <= most })
    and @excess_rise(total) == 0
    and @excess_fall(total) == 0
    and not @passes_level(:upper, total)
    and not @passes_level(:lower, total)
}

// The whole litres a second that a ramp allows from the start of the run to the end of a step.
spec fn allowed_so_far(per_hour: Flow, step_seconds: Int, step_number: Int) -> Int {
  (per_hour.units * step_seconds * step_number).floor_div(3600)
}

// The change that a ramp allows in one step, in litres a second.
pub spec fn allowance(per_hour: Flow, step_seconds: Int, step_number: Int) -> Int {
  allowed_so_far(per_hour, step_seconds, step_number)
    - allowed_so_far(per_hour, step_seconds, step_number - 1)
}

// Over any stretch of steps, from `first` to just before `end`, a ramp's allowances add up to its
// hourly rate times the hours, to within less than a litre a second.
pub proof fn ramp_keeps_its_rate(per_hour: Flow, step_seconds: Int, first: Int, end: Int) {
  require first <= end

  spec allowed = range_list(first, end).sum(number => allowance(per_hour, step_seconds, number))
  claim (allowed * 3600 - per_hour.units * step_seconds * (end - first)).abs() < 3600

  allowances_add_up(per_hour, step_seconds, first, end)
}

// How far a flow in the river is past a ramp, in litres a second.
spec fn Situation.excess_rise(self, river: Flow) -> Int {
  up = @dam.ramp_up_per_hour else return 0
  max((river - @previous_outflow).units - allowance(up, @dam.step_seconds, @step_number), 0)
}

spec fn Situation.excess_fall(self, river: Flow) -> Int {
  down = @dam.ramp_down_per_hour else return 0
  max((@previous_outflow - river).units - allowance(down, @dam.step_seconds, @step_number), 0)
}

// The flow in the river below: the release, and as much more as the reservoir can't hold.
pub spec fn Situation.river(self, release: Release) -> Flow {
  @with_overflow(release.turbine + release.spill)
}

spec fn Situation.with_overflow(self, total: Flow) -> Flow {
  total
    + Flow.units(max(@litres_left(total) - @dam.max_volume.units, 0).ceil_div(@dam.step_seconds))
}

// What's stored at the end of the step. A total that there isn't water for leaves `min_volume`.
spec fn Situation.litres_after(self, total: Flow) -> Int {
  max(@litres_left(@with_overflow(total)), @dam.min_volume.units)
}

spec fn Situation.level_limit(self, side: Side) -> LevelLimit? {
  if side is :upper { @in_force.max_level } else { @in_force.min_level }
}

spec fn Situation.passes_level(self, side: Side, total: Flow) -> Bool {
  @level_limit(side) is some(limit) and limit.is_passed(side, @litres_after(total), @dam.levels)
}

// It's 0 if the level is kept. Otherwise it's greater for each litre further from the limit.
spec fn Situation.level_fault(self, side: Side, total: Flow) -> Int {
  if not @passes_level(side, total) { return 0 }
  1
    + if side is :upper {
      @litres_after(total)
    } else {
      @dam.max_volume.units - @litres_after(total)
    }
}

// Whether a rule would be kept, if the flow that it looks at were `flow`.
pub spec fn Situation.permits(self, rule: Rule, flow: Flow) -> Bool {
  flow >= 0 and match rule {
    :water => @litres_left(flow) >= @dam.min_volume.units
    :turbine_capacity => flow.units <= @powerhouse.turbines.sum(turbine => turbine.max_flow.units)
    :forbidden_range => covers(@powerhouse.flows, flow)
    :spillway => if @in_force.max_spill is some(most) { flow <= most }
    :overflow => @litres_left(flow) <= @dam.max_volume.units
    :min_flow => flow >= @in_force.min_flow
    :ramp_down => @excess_fall(flow) == 0
    :ramp_up => @excess_rise(flow) == 0
    :max_level => not @passes_level(:upper, flow)
    :min_level => not @passes_level(:lower, flow)
  }
}

// A flow that's more than the turbines can take isn't also in a forbidden range.
pub spec fn Situation.is_broken(self, rule: Rule, release: Release) -> Bool {
  if rule is :forbidden_range and not @permits(:turbine_capacity, release.turbine) { return false }
  not @permits(rule, judged_flow(rule, release, @river(release)))
}

// The rule is broken, `bound` is the nearest flow that would keep it, and `by` is the difference.
// For a level, `bound` is the limit, rounded, and `by` is the miss, rounded up.
pub spec fn Situation.is_true_of(self, breach: Breach, release: Release) -> Bool {
  judged = judged_flow(breach.rule, release, @river(release))
  if breach.rule.level is some(side) {
    return @level_limit(side) is some(limit)
      and @passes_level(side, judged)
      and limit.rounds_to(Metres.units(breach.bound.units))
      and limit.is_passed_by(
        Metres.units(breach.by.units),
        side,
        @litres_after(judged),
        @dam.levels,
      )
  }

  0 < breach.by.units == (judged.units - breach.bound.units).abs()
    and @permits(breach.rule, Flow.units(breach.bound.units))
    and every flow: Flow {
      if @permits(breach.rule, flow) { (judged.units - flow.units).abs() >= breach.by.units }
    }
}

// `found` has each rule that the release breaks, once and in order of priority, and no other.
pub spec fn Situation.lists_breaches(self, found: [Breach], release: Release) -> Bool {
  (every rule: Rule { names(found, rule) == @is_broken(rule, release) })
    and (every breach in found { @is_true_of(breach, release) })
    and is_in_order(found)
}

// Whether a release is possible, if the only rules are `applied` and the turbines' capacity.
spec fn Situation.is_possible(self, release: Release, applied: [Rule]) -> Bool {
  not @is_broken(:turbine_capacity, release)
    and not (applied.has(:water) and @is_broken(:water, release))
    and not (applied.has(:forbidden_range) and @is_broken(:forbidden_range, release))
    and not (applied.has(:spillway) and @is_broken(:spillway, release))
}

// The order that README.md gives, in which lower is better, place by place.
spec fn Situation.rank(
  self,
  release: Release,
  asked: Release,
  applied: [Rule],
) -> (Int, Int, Int, Int, Int, Int, Int, Int, Int) {
  total = release.turbine + release.spill
  river = if applied.has(:overflow) { @river(release) } else { total }
  (
    (river - total).units,
    if applied.has(:min_flow) { max(@in_force.min_flow - river, 0).units } else { 0 },
    if applied.has(:ramp_down) { @excess_fall(river) } else { 0 },
    if applied.has(:ramp_up) { @excess_rise(river) } else { 0 },
    if applied.has(:max_level) { @level_fault(:upper, total) } else { 0 },
    if applied.has(:min_level) { @level_fault(:lower, total) } else { 0 },
    distance(release, asked),
    release.spill.units,
    total.units,
  )
}

// No possible release is better, if the only rules are `applied` and the turbines' capacity.
pub spec fn Situation.is_best(self, release: Release, asked: Release, applied: [Rule]) -> Bool {
  @is_possible(release, applied) and every other: Release {
    if @is_possible(other, applied) {
      @rank(release, asked, applied) <= @rank(other, asked, applied)
    }
  }
}
