test "with no delay, water arrives in the step that it leaves" {
  expect River { delay_seconds: 0, earlier_flow: 9 }.carry([1, 2], 10)
    == Passage { arrivals: [10, 20], traveling_at_start: 0, traveling_at_end: 0 }
}

test "a delay of a step and a half splits each outflow between two steps" {
  expect River { delay_seconds: 15, earlier_flow: 1 }.carry([4, 0, 0, 2], 10)
    == Passage { arrivals: [10, 25, 20, 0], traveling_at_start: 15, traveling_at_end: 20 }
}

test "with a delay that's longer than the run, only earlier water arrives" {
  expect River { delay_seconds: 1000, earlier_flow: 1 }.carry([5, 7], 10)
    == Passage { arrivals: [10, 10], traveling_at_start: 1000, traveling_at_end: 1100 }
}

type Delay = Int where 0 <= it <= 40
type Step = Int where 1 <= it <= 7

test "the river agrees with a queue that moves a second at a time" (
  litres: List<u8>,
  earlier: u8,
  delay_seconds: Delay,
  step_seconds: Step,
) {
  var queue = List.filled(delay_seconds, Int(earlier)), arrivals = List<Volume>()
  traveling_at_start = Volume.units(queue.sum())
  for flow in litres {
    var arrived = 0
    for _ in 0..step_seconds {
      queue.push(flow)
      arrived += queue.remove(0)
    }

    arrivals.push(Volume.units(arrived))
  }

  river = River { delay_seconds, earlier_flow: Flow.units(earlier) }
  expect river.carry(litres.map(flow => Flow.units(flow)), step_seconds)
    == Passage { arrivals, traveling_at_start, traveling_at_end: Volume.units(queue.sum()) }
}
