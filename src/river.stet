// Carries a dam's outflow down the river.
import ./units { Flow, StepSeconds, Volume, volume_of }

part proofs/river

pub data River {
  delay_seconds: Size,
  earlier_flow: Flow,  // the steady outflow before the run began
} where earlier_flow >= 0

pub data Passage {
  arrivals: List<Volume>,  // what reaches the river's far end in each step
  traveling_at_start: Volume,
  traveling_at_end: Volume,
}

// The outflow in a step, which may be one from before the run.
fn River.flow_in(self, outflows: [Flow], step: Int) -> Flow {
  proved require step < outflows.size

  if step < 0 { @earlier_flow } else { outflows[step] }
}

// The sum of the outflows from step 0 up to `end`. It's negative if `end` is before the run.
spec fn River.running_total(self, outflows: [Flow], end: Int) -> Int {
  if end < 0 {
    @earlier_flow.units * end
  } else {
    outflows[..min(end, outflows.size)].sum(flow => flow.units)
  }
}

// The litres released from the start of the run until `second`, or minus those since `second` if
// that's before the run.
spec fn River.released_by(self, outflows: [Flow], step_seconds: StepSeconds, second: Int) -> Int {
  step = second.floor_div(step_seconds)
  flow = if step < 0 { @earlier_flow } else { outflows.get(step) else 0 }
  @running_total(outflows, step) * step_seconds + flow.units * (second - step * step_seconds)
}

// What arrives in a step is what left during the same span of time, one delay earlier.
pub spec fn River.due_in(self, outflows: [Flow], step_seconds: StepSeconds, step: Int) -> Int {
  @released_by(outflows, step_seconds, (step + 1) * step_seconds - @delay_seconds)
    - @released_by(outflows, step_seconds, step * step_seconds - @delay_seconds)
}

// A delay needn't be a whole number of steps. Each step's outflow is then split between the two
// steps that it arrives in, by how many seconds of it fall in each.
pub fn River.carry(self, outflows: [Flow], step_seconds: StepSeconds) -> Passage {
  claim result.traveling_at_start.units == @earlier_flow.units * @delay_seconds
  claim result.arrivals.sum(volume => volume.units) + result.traveling_at_end.units
    == result.traveling_at_start.units + outflows.sum(flow => flow.units) * step_seconds
  claim result.arrivals.size == outflows.size
  claim every step, volume in result.arrivals {
    volume.units == @due_in(outflows, step_seconds, step)
  }

  whole_steps = @delay_seconds / step_seconds
  extra_seconds = @delay_seconds % step_seconds

  var arrivals = List<Volume>()
  for step in 0..outflows.size {
    invariant arrivals.size == step
    invariant every done, volume in arrivals {
      volume.units == @due_in(outflows, step_seconds, done)
    }

    invariant arrivals.sum(volume => volume.units)
      == @running_total(outflows, step - whole_steps) * step_seconds
        + @earlier_flow.units * @delay_seconds
        - @flow_in(outflows, step - whole_steps - 1).units * extra_seconds

    sent = step - whole_steps
    arrival = volume_of(@flow_in(outflows, sent - 1), extra_seconds)
      + volume_of(@flow_in(outflows, sent), step_seconds - extra_seconds)
    proof due_is_split(self, outflows, step_seconds, step, sent, extra_seconds)
    arrivals.push(arrival)
  }

  // What's still traveling is added up by itself, and isn't just whatever failed to arrive.
  first_unarrived = outflows.size - whole_steps
  traveling_at_end = volume_of(@flow_in(outflows, first_unarrived - 1), extra_seconds)
    + volume_of(@earlier_flow, max(-first_unarrived, 0) * step_seconds)
    + volume_of(outflows[max(first_unarrived, 0)..].sum(), step_seconds)

  Passage {
    arrivals,
    traveling_at_start: volume_of(@earlier_flow, @delay_seconds),
    traveling_at_end,
  }
}
