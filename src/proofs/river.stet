// Why splitting each outflow between two steps delays it by exactly the travel time.
part of river

proof fn due_is_split(
  river: River,
  outflows: [Flow],
  step_seconds: StepSeconds,
  step: Int,
  sent: Int,
  extra_seconds: Int,
) {
  require step >= 0, sent < outflows.size, 0 <= extra_seconds < step_seconds
  require river.delay_seconds == (step - sent) * step_seconds + extra_seconds
  claim river.due_in(outflows, step_seconds, step)
    == river.flow_in(outflows, sent - 1).units * extra_seconds
      + river.flow_in(outflows, sent).units * (step_seconds - extra_seconds)

  into = step_seconds - extra_seconds
  released_partway(
    river,
    outflows,
    step_seconds,
    sent,
    into,
    (step + 1) * step_seconds - river.delay_seconds,
  )
  released_partway(
    river,
    outflows,
    step_seconds,
    sent - 1,
    into,
    step * step_seconds - river.delay_seconds,
  )
}

proof fn released_partway(
  river: River,
  outflows: [Flow],
  step_seconds: StepSeconds,
  step: Int,
  into: Int,
  second: Int,
) {
  require step < outflows.size, 0 < into <= step_seconds, second == step * step_seconds + into
  claim river.released_by(outflows, step_seconds, second)
    == river.running_total(outflows, step) * step_seconds
      + river.flow_in(outflows, step).units * into

  prove second.floor_div(step_seconds) == if into == step_seconds { step + 1 } else { step }
}
