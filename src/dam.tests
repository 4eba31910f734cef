import ./outages { Outage }
import ./samples { planned, sample_dam }
import ./tables { LevelPoint }
import ./units { Amount }

fn Dam.run_alone(self, plan: [Planned]) -> List<Step> {
  @run(plan, List.filled(plan.size, Volume(0)))
}

fn Step.failed(self) -> List<(Str, Amount)> {
  @failures.map(breach => (breach.rule.name, breach.by))
}

test "power comes from the turbine flow and the head in the middle of the step" {
  step = sample_dam().run([planned(5, turbine: 25, spill: 10)], [36_000])[0]
  expect (step.volume, step.level, step.head) == (288_000, 108, 59)
  expect (step.megawatts - 14.75).abs() < 1e-9
}

test "energy is power times the length of the step" {
  step = Dam { ..sample_dam(), step_seconds: 900 }.run_alone([planned(20, 20)])[0]
  expect (step.megawatts, step.megawatt_hours) == (12, 3)
}

test "a ramp is measured from what was released, and not from what was asked" {
  dam = Dam { ..sample_dam(), ramp_up_per_hour: 10, ramp_down_per_hour: 25 }
  steps = dam.run_alone([planned(20, 90), planned(20, 90), planned(20, 90), planned(20, 0)])
  expect steps.map(step => step.outflow) == [10, 20, 30, 5]
  expect steps.all(step => step.failures.is_empty())
}

test "a ramp is scaled to the step, and starts from the flow before the run" {
  river = River { delay_seconds: 0, earlier_flow: 20 }
  dam = Dam { ..sample_dam(), step_seconds: 600, ramp_up_per_hour: 10, river }
  expect dam.run_alone([planned(0, 90)])[0].outflow == 21.666
}

type SlowRate = Int where 0 <= it <= 9000  // litres a second in an hour
type StepMinutes = Int where 1 <= it <= 90

test "a release that's held back only by a ramp follows its rate, over any stretch of steps" (
  up: SlowRate,
  down: SlowRate,
  minutes: StepMinutes,
  is_rising: Bool,
) {
  dam = Dam {
    ..sample_dam(),
    step_seconds: minutes * 60,
    levels: [
      LevelPoint { volume: 0, level: 100 },
      LevelPoint { volume: 2_000_000_000, level: 120 },
    ],
    max_volume: 2_000_000_000,
    initial_volume: 1_000_000_000,
    ramp_up_per_hour: Flow.units(up),
    ramp_down_per_hour: Flow.units(down),
    river: River { delay_seconds: 0, earlier_flow: 1000 },
  }

  steps = dam.run_alone(List.filled(61, planned(1000, 0, spill: if is_rising { 2000 } else { 0 })))
  expect steps.all(step => step.failures.is_empty())

  flows = [dam.river.earlier_flow.units] + steps.map(step => step.outflow.units)
  rate = if is_rising { up } else { -down }
  for end in 1..flows.size {
    for start in 0..end {
      expect ((flows[end] - flows[start]) * 60 - rate * minutes * (end - start)).abs() < 60
    }
  }
}

test "a reservoir that runs dry gives what it has, and reports the rest" {
  steps =
    Dam { ..sample_dam(), min_flow: 30 }.run_alone([planned(0, 90), planned(0, 90), planned(4, 90)])
  expect steps.map(step => step.outflow) == [90, 10, 4]
  expect steps.map(step => step.failed()) == [[], [("min_flow", 20)], [("min_flow", 26)]]
  expect steps[2].volume == 0
}

test "a flood that the dam can't pass goes over the top" {
  step = Dam { ..sample_dam(), max_spill: 50 }.run_alone([planned(400, 0)])[0]
  expect step.released == Release { turbine: 100, spill: 50 }
  expect (step.overflow, step.outflow, step.volume) == (150, 300, 720_000)
  expect step.failed() == [("overflow", 150)]
}

test "a turbine that's out takes no water and makes no power, even in a flood" {
  limits = Limits { outages: [Outage { place: 0, from: 2, to: 2 }] }
  dam = Dam { ..sample_dam(), max_spill: 50, limits }
  steps = dam.run_alone(List.filled(3, planned(400, 100)))
  expect steps.map(step => step.shares) == [[100], [0], [100]]
  expect (steps[1].megawatts, steps[1].overflow) == (0, 350)
}

test "water that's less than a litre a second stays in the reservoir" {
  step = Dam { ..sample_dam(), initial_volume: 7 }.run_alone([planned(0, 30)])[0]
  expect (step.outflow, step.volume) == (0.001, 3.4)
}

test "a withdrawal lowers the level and the head, but makes no power and isn't in the river" {
  step = sample_dam().run_alone([planned(5, turbine: 25, withdrawal: 20)])[0]
  expect (step.withdrawn, step.outflow) == (20, 25)
  expect (step.volume, step.level, step.head) == (216_000, 106, 58)
  expect (step.megawatts - 14.5).abs() < 1e-9
}

test "a withdrawal comes ahead of the minimum flow and the ramp down" {
  river = River { delay_seconds: 0, earlier_flow: 30 }
  dam = Dam { ..sample_dam(), min_flow: 30, ramp_down_per_hour: 5, river }
  step = dam.run_alone([planned(0, 30, withdrawal: 90)])[0]
  expect (step.withdrawn, step.outflow, step.volume) == (90, 10, 0)
  expect step.failed() == [("min_flow", 20), ("ramp_down", 15)]
}

test "a withdrawal can take what comes in during the step, but nothing below min_volume" {
  dam = Dam { ..sample_dam(), min_volume: 324_000 }
  plan = [
    planned(2, 30, withdrawal: 20),
    planned(0, 30, withdrawal: 20),
    planned(25, 30, withdrawal: 20),
  ]
  steps = dam.run(plan, [10_800, 0, 0])
  expect steps.map(step => (step.withdrawn, step.outflow)) == [(15, 0), (0, 0), (20, 5)]
  expect steps.all(step => step.volume == 324_000)
}

test "a withdrawal leaves water that's less than a litre a second" {
  step = Dam { ..sample_dam(), initial_volume: 7 }.run_alone([planned(0, 30, withdrawal: 12)])[0]
  expect (step.withdrawn, step.outflow, step.volume) == (0.001, 0, 3.4)
}
