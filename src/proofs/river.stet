// Why splitting each outflow between two steps delays it by exactly the travel time.
part of river

// The litres a second that leave in a step. Unlike `flow_in`, this takes a step of any size.
spec fn River.rate_in(self, outflows: [Flow], step: Int) -> Int {
  (if step < 0 { @earlier_flow } else { outflows.get(step) else 0 }).units
}

proof fn due_is_split(
  river: River,
  outflows: [Flow],
  step_seconds: StepSeconds,
  step: Int,
  sent: Int,
  extra_seconds: Int,
) {
  require step >= 0, sent < outflows.size, 0 <= extra_seconds < step_seconds
  require river.delay_seconds == (step - sent) * step_seconds + extra_seconds
  claim river.due_in(outflows, step_seconds, step)
    == river.rate_in(outflows, sent - 1) * extra_seconds
      + river.rate_in(outflows, sent) * (step_seconds - extra_seconds)

  into = step_seconds - extra_seconds
  released_partway(
    river,
    outflows,
    step_seconds,
    sent,
    into,
    (step + 1) * step_seconds - river.delay_seconds,
  )
  released_partway(
    river,
    outflows,
    step_seconds,
    sent - 1,
    into,
    step * step_seconds - river.delay_seconds,
  )
}

proof fn released_partway(
  river: River,
  outflows: [Flow],
  step_seconds: StepSeconds,
  step: Int,
  into: Int,
  second: Int,
) {
  require step < outflows.size, 0 < into <= step_seconds, second == step * step_seconds + into
  claim river.released_by(outflows, step_seconds, second)
    == river.running_total(outflows, step) * step_seconds + river.rate_in(outflows, step) * into

  prove second.floor_div(step_seconds) == if into == step_seconds { step + 1 } else { step }
}
