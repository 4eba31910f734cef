// Runs a whole chain of dams, and accounts for its water.
import ./dam { Dam, Planned, Step }
import ./promises { are_right_steps }
import ./river { Passage }
import ./units { Volume, volume_of }

// Where water was at the start, where it came from, and where it is at the end.
pub data Balance {
  stored_at_start: Volume = 0,
  traveling_at_start: Volume = 0,
  inflow: Volume = 0,
  stored_at_end: Volume = 0,
  traveling_at_end: Volume = 0,
  left_chain: Volume = 0,  // by the last river
  withdrawn: Volume = 0,
}

pub fn Balance.total_in(self) -> Volume { @stored_at_start + @traveling_at_start + @inflow }

pub fn Balance.total_out(self) -> Volume {
  @stored_at_end + @traveling_at_end + @left_chain + @withdrawn
}

// `has_withdrawal` says whether the planner gave the dam a column for it, even one of zeros.
pub data DamPlan { dam: Dam, plan: List<Planned>, has_withdrawal: Bool = false }
pub data DamRun { dam: Dam, steps: List<Step>, passage: Passage }
pub data Run { step_count: Size, dams: List<DamRun>, balance: Balance, has_withdrawals: Bool }

pub fn DamRun.megawatt_hours(self) -> F64 { @steps.sum(step => step.megawatt_hours) }

pub fn Run.has_failure(self) -> Bool { @dams.any(run => run.steps.any(step => step.has_failure())) }

spec fn litres_given(entry: DamPlan) -> Int {
  entry.dam.initial_volume.units
    + entry.dam.river.earlier_flow.units * entry.dam.river.delay_seconds
    + entry.plan.sum(planned => planned.inflow.units) * entry.dam.step_seconds
}

spec fn litres_stored(run: DamRun) -> Int {
  (run.steps.last()?.volume else run.dam.initial_volume).units
}

// The water in a dam's reservoir and in the river below it, when the run ends.
spec fn litres_held(run: DamRun) -> Int { litres_stored(run) + run.passage.traveling_at_end.units }

// The litres that the river below a dam delivers in a step: what left the dam one delay earlier.
spec fn litres_delivered(run: DamRun, time: Int) -> Int {
  run.dam.river.due_in(run.steps.map(step => step.outflow), run.dam.step_seconds, time)
}

// The run is of this dam and this plan, and keeps every promise.
spec fn is_run_of(run: DamRun, entry: DamPlan) -> Bool {
  identical(run.dam, entry.dam)
    and run.steps.size == entry.plan.size
    and (every time, step in run.steps { step.planned == entry.plan[time] })
    and are_right_steps(entry.dam, run.steps)
    and run.passage.arrivals.size == entry.plan.size
    and every time, volume in run.passage.arrivals { volume.units == litres_delivered(run, time) }
}

// Each dam receives what the river above it delivers, and the first has no river above it.
spec fn are_linked(runs: [DamRun]) -> Bool {
  every at, run in runs {
    every time, step in run.steps {
      step.arrival.units == if at == 0 { 0 } else { litres_delivered(runs[at - 1], time) }
    }
  }
}

spec fn litres_of_inflow(run: DamRun) -> Int {
  run.steps.sum(step => step.planned.inflow.units) * run.dam.step_seconds
}

spec fn litres_withdrawn(run: DamRun) -> Int {
  run.steps.sum(step => step.withdrawn.units) * run.dam.step_seconds
}

spec fn litres_in_river_at_start(run: DamRun) -> Int {
  run.dam.river.earlier_flow.units * run.dam.river.delay_seconds
}

// What's in the river when the run ends is all that entered it and hasn't been delivered.
spec fn litres_in_river_at_end(run: DamRun) -> Int {
  litres_in_river_at_start(run)
    + run.steps.sum(step => step.outflow.units) * run.dam.step_seconds
    - run.passage.arrivals.sum(volume => volume.units)
}

// Each line holds its own water, so none can make up for a mistake in another.
spec fn Balance.adds_up(self, runs: [DamRun]) -> Bool {
  @stored_at_start.units == runs.sum(run => run.dam.initial_volume.units)
    and @traveling_at_start.units == runs.sum(run => litres_in_river_at_start(run))
    and @inflow.units == runs.sum(run => litres_of_inflow(run))
    and @stored_at_end.units == runs.sum(run => litres_stored(run))
    and @traveling_at_end.units == runs.sum(run => litres_in_river_at_end(run))
    and @withdrawn.units == runs.sum(run => litres_withdrawn(run))
}

fn DamPlan.follow(self, arrivals: [Volume]) -> DamRun {
  claim is_run_of(result, self) and arrivals.size == @plan.size
  claim every time, step in result.steps { step.arrival == arrivals[time] }
  claim litres_of_inflow(result) == @plan.sum(planned => planned.inflow.units) * @dam.step_seconds
  claim result.passage.traveling_at_start.units == litres_in_river_at_start(result)
  claim result.passage.traveling_at_end.units == litres_in_river_at_end(result)
  claim litres_held(result)
      + litres_withdrawn(result)
      + result.passage.arrivals.sum(volume => volume.units)
    == litres_given(self) + arrivals.sum(volume => volume.units)

  steps = @dam.run(@plan, arrivals)
  passage = @dam.river.carry(steps.map(step => step.outflow), @dam.step_seconds)
  DamRun { dam: @dam, steps, passage }
}

// `chain` is in order from upstream to downstream. No dam affects those above it, so each one is
// run to the end, and then its river feeds the next.
pub fn run_all(chain: [DamPlan], step_count: Size) -> Run {
  require every entry in chain { entry.plan.size == step_count }
  require every entry in chain { entry.dam.step_seconds == chain[0].dam.step_seconds }
  claim result.step_count == step_count and result.dams.size == chain.size
  claim every at, run in result.dams { is_run_of(run, chain[at]) }
  claim are_linked(result.dams)

  // The balance starts with all the water that was given, and ends with the same amount.
  claim result.balance.total_in().units == chain.sum(entry => litres_given(entry))
  claim result.balance.total_out() == result.balance.total_in()
  claim (result.balance.stored_at_end + result.balance.traveling_at_end).units
    == result.dams.sum(run => litres_held(run))
  claim result.balance.adds_up(result.dams)
  claim if result.dams.last() is some(last) {
    result.balance.left_chain.units == last.passage.arrivals.sum(volume => volume.units)
  }

  var dams = List<DamRun>(), balance = Balance {}, arrivals = List.filled(step_count, Volume(0))
  for at, entry in chain {
    invariant dams.size == at and every done, run in dams { is_run_of(run, chain[done]) }
    invariant are_linked(dams)
    invariant if dams.last() is some(last) { arrivals == last.passage.arrivals }
    invariant balance.adds_up(dams)
    invariant every time, volume in arrivals {
      volume.units == if at == 0 { 0 } else { litres_delivered(dams[at - 1], time) }
    }

    invariant balance.stored_at_start.units
        + balance.traveling_at_start.units
        + balance.inflow.units
      == chain[..at].sum(done => litres_given(done))
    invariant balance.stored_at_end.units + balance.traveling_at_end.units
      == dams.sum(run => litres_held(run))
    invariant dams.sum(run => litres_held(run))
        + balance.withdrawn.units
        + arrivals.sum(volume => volume.units)
      == chain[..at].sum(done => litres_given(done))

    run = entry.follow(arrivals)
    balance.stored_at_start += entry.dam.initial_volume
    balance.traveling_at_start += run.passage.traveling_at_start
    balance.inflow += volume_of(entry.plan.sum(planned => planned.inflow), entry.dam.step_seconds)
    balance.stored_at_end += entry.dam.final_volume(run.steps)
    balance.traveling_at_end += run.passage.traveling_at_end
    balance.withdrawn += volume_of(run.steps.sum(step => step.withdrawn), entry.dam.step_seconds)
    arrivals = run.passage.arrivals
    dams.push(run)
  }

  balance.left_chain = arrivals.sum()
  Run { step_count, dams, balance, has_withdrawals: chain.any(entry => entry.has_withdrawal) }
}
