// Steps one dam through time.
import ./breaches { Breach }
import ./calendar { Calendar, InForce, Limits }
import ./constraints { Constraints }
import ./gauge { Gauge }
import ./outages { Powerhouses, is_without }
import ./promises { are_right_steps, is_right_step, is_total_power }
import ./reasons { Reason, rules_named }
import ./release { Bounds, Release }
import ./river { River }
import ./rules { Rule, Situation }
import ./tables { LevelTable, PowerTable, level_at }
import ./turbines { Powerhouse }
import ./units { Flow, GivenFlow, Metres, StepSeconds, Volume, seconds_per_hour, volume_of }

part proofs/dam

pub data Dam {
  name: Text,
  step_seconds: StepSeconds,
  levels: LevelTable,
  min_volume: Volume,
  max_volume: Volume,
  initial_volume: Volume,
  tailwater_level: Metres,
  min_flow: GivenFlow,
  ramp_up_per_hour: GivenFlow?,
  ramp_down_per_hour: GivenFlow?,
  max_spill: GivenFlow?,
  powerhouse: Frozen<Powerhouse>,
  power_tables: List<PowerTable>,  // one for each turbine
  river: River,
  limits: Limits = Limits {},  // those that change during the run
}
  // Flows are whole litres a second, so a smaller reservoir might have none that keeps it in range.
  where 0 <= min_volume <= initial_volume <= max_volume,
    (max_volume - min_volume).units >= step_seconds,
    levels[0].volume <= min_volume,
    max_volume <= levels[levels.size - 1].volume

// What the planner gave for one dam in one step.
pub data Planned { inflow: GivenFlow, withdrawal: GivenFlow = 0, asked: Release }

pub data Step {
  planned: Planned,
  arrival: Volume,  // from the dam above
  withdrawn: Flow,  // as much of the planned withdrawal as there was water for
  released: Release,
  overflow: Flow,
  outflow: Flow,       // the release and the overflow
  shares: List<Flow>,  // each turbine's flow
  volume: Volume,      // at the end of the step
  level: Metres,       // at the end of the step
  head: Metres,        // in the middle of the step
  megawatts: F64,
  megawatt_hours: F64,
  reasons: List<Reason>,
  failures: List<Breach>,
}

pub fn Step.is_changed(self) -> Bool { @released != @planned.asked }
pub fn Step.has_failure(self) -> Bool { not @failures.is_empty() }
pub fn Step.withdrawal_shortfall(self) -> Flow { @planned.withdrawal - @withdrawn }

// Like a release, a withdrawal is in whole litres a second, and can't draw below `min_volume`.
fn Dam.available(self, water: Volume) -> Flow {
  Flow.units((water - @min_volume).units / @step_seconds)
}

// How things stand at a dam when a step begins.
data Start {
  step_number: Int,
  in_force: InForce,
  powerhouse: Frozen<Powerhouse>,  // without the turbines that are out
  stored: Volume,
  previous_outflow: Flow,
} where step_number >= 1

spec fn Start.is_right_for(self, dam: Dam) -> Bool {
  @in_force.is_right_for(dam, @step_number)
    and is_without(@powerhouse, dam.powerhouse.turbines, @in_force.turbines_out)
}

spec fn Start.situation(self, dam: Dam, water: Volume) -> Situation {
  Situation {
    dam,
    step_number: @step_number,
    in_force: @in_force,
    powerhouse: @powerhouse,
    water,
    previous_outflow: @previous_outflow,
  }
}

// The bounds that come from the water are rounded toward their safe side.
fn Dam.constraints(self, start: Start, water: Volume) -> Constraints {
  require water >= @min_volume
  claim start.situation(self, water).is_bounded_by(result)
  claim water.units - result.bounds.available.units * @step_seconds >= @min_volume.units
  claim water.units - result.bounds.surplus.units * @step_seconds <= @max_volume.units

  Start { step_number, in_force, powerhouse, previous_outflow, .. } = start
  fall = @ramp_down_per_hour.map(rate => @ramp_allowance(rate, step_number))
  rise = @ramp_up_per_hour.map(rate => @ramp_allowance(rate, step_number))
  surplus = Flow.units(max(water - @max_volume, 0).units.ceil_div(@step_seconds))
  gauge = Gauge {
    points: @levels,
    step_seconds: @step_seconds,
    min_volume: @min_volume,
    water,
    max_level: in_force.max_level,
    min_level: in_force.min_level,
  }

  bounds = Bounds {
    available: @available(water),
    surplus,
    turbine_capacity: powerhouse.capacity,
    max_spill: in_force.max_spill,
    min_flow: in_force.min_flow,
    ramp_floor: fall.map(most => previous_outflow - most) else 0,
    ramp_ceiling: rise.map(most => previous_outflow + most),
    levels: gauge.level_bounds(surplus),
  }

  Constraints(powerhouse.flows, bounds, gauge)
}

// The allowance is rounded down, and the fraction that's cut off is carried into the next step.
// Only fractions are multiplied by the count of steps, since a whole rate could overflow.
fn Dam.ramp_allowance(self, per_hour: GivenFlow, step_number: Int) -> Flow {
  require step_number >= 1
  claim result.units == rules.allowance(per_hour, @step_seconds, step_number)

  exact = per_hour.units * @step_seconds  // in 3600ths of a litre a second
  fraction = exact % seconds_per_hour
  carried = (fraction * (step_number - 1)) % seconds_per_hour
  Flow.units((exact + carried) / seconds_per_hour)
}

fn Dam.step(self, start: Start, planned: Planned, arrival: Volume) -> Step {
  require start.stored >= @min_volume, arrival >= 0
  proved require start.is_right_for(self)
  claim result.planned == planned and result.arrival == arrival
  claim is_right_step(self, result, start.step_number, start.stored, start.previous_outflow)

  // The water balance is added up from these.
  claim result.volume.units
    == start.stored.units
      + arrival.units
      + (planned.inflow.units - result.withdrawn.units - result.outflow.units) * @step_seconds
  claim @min_volume <= result.volume <= @max_volume and result.outflow >= 0

  gathered = start.stored + arrival + volume_of(planned.inflow, @step_seconds)
  withdrawn = min(planned.withdrawal, @available(gathered))
  water = gathered - volume_of(withdrawn, @step_seconds)
  constraints = @constraints(start, water)
  released = release.choose(planned.asked, constraints.turbine_flows, constraints.bounds)
  outflow = constraints.bounds.outflow(released)
  volume = water - volume_of(outflow, @step_seconds)

  shares = start.powerhouse.share(released.turbine)
  head = level_at(@levels, (start.stored + volume).div(2, :floor)) - @tailwater_level
  megawatts = @power(shares, head)
  step = Step {
    planned,
    arrival,
    withdrawn,
    released,
    overflow: outflow - released.total(),
    outflow,
    shares,
    volume,
    level: level_at(@levels, volume),
    head,
    megawatts,
    megawatt_hours: megawatts * F64(@step_seconds) / F64(seconds_per_hour),
    reasons: reasons.explain(planned.asked, constraints),
    failures: breaches.find(released, constraints),
  }

  proof step_keeps_promises(self, start, water, constraints, step)
  step
}

fn Dam.power(self, shares: [Flow], head: Metres) -> F64 {
  claim is_total_power(result, shares, head, self)
  claim result >= 0 and if shares.all(share => share == 0) { result == 0 }

  var megawatts = 0.0
  for at, share in shares {
    invariant megawatts >= 0 and if shares[..at].all(done => done == 0) { megawatts == 0 }

    megawatts += @power_tables[at].power_at(share, head)
  }

  megawatts
}

pub fn Dam.final_volume(self, steps: [Step]) -> Volume { steps.last()?.volume else @initial_volume }

pub fn Dam.run(self, plan: [Planned], arrivals: [Volume]) -> List<Step> {
  require plan.size == arrivals.size
  claim result.size == plan.size
  claim every at, step in result { step.planned == plan[at] and step.arrival == arrivals[at] }
  claim are_right_steps(self, result)
  claim every step in result {
    @min_volume <= step.volume <= @max_volume and step.outflow >= 0
  }

  claim @final_volume(result).units
      + result.sum(step => step.outflow.units) * @step_seconds
      + result.sum(step => step.withdrawn.units) * @step_seconds
    == @initial_volume.units
      + arrivals.sum(volume => volume.units)
      + plan.sum(planned => planned.inflow.units) * @step_seconds

  calendar = Calendar(self, plan.size)
  var steps = List<Step>(), powerhouses = Powerhouses(@powerhouse)
  for at, planned in plan {
    // Each step so far started where the one before it ended.
    invariant are_right_steps(self, steps)
    invariant every step in steps {
      @min_volume <= step.volume <= @max_volume and step.outflow >= 0
    }

    invariant @final_volume(steps).units
        + steps.sum(step => step.outflow.units) * @step_seconds
        + steps.sum(step => step.withdrawn.units) * @step_seconds
      == @initial_volume.units
        + arrivals[..at].sum(volume => volume.units)
        + plan[..at].sum(done => done.inflow.units) * @step_seconds

    in_force = calendar.in_force(self, at + 1)
    powerhouse = powerhouses.without(in_force.turbines_out)
    start = Start {
      step_number: at + 1,
      in_force,
      powerhouse,
      stored: @final_volume(steps),
      previous_outflow: steps.last()?.outflow else @river.earlier_flow,
    }

    steps.push(@step(start, planned, arrivals[at]))
  }

  steps
}
