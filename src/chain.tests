import ./release { Release }
import ./river { River }
import ./samples { planned, sample_dam }
import ./turbines { ForbiddenRange, Powerhouse, Turbine }
import ./units { Flow }

test "a release reaches the next dam late, and some is still traveling at the end" {
  upper = Dam { ..sample_dam(), river: River { delay_seconds: 5400, earlier_flow: 2 } }
  run = run_all(
    [
      DamPlan { dam: upper, plan: [planned(1, 10), planned(1, 20), planned(1, 30)] },
      DamPlan { dam: sample_dam(), plan: [planned(0, 5), planned(0, 5), planned(0, 5)] },
    ],
    3,
  )

  expect run.dams[1].steps.map(step => step.arrival) == [7200, 21_600, 54_000]
  expect run.balance == Balance {
    stored_at_start: 720_000,
    traveling_at_start: 10_800,
    inflow: 10_800,
    stored_at_end: 543_600,
    traveling_at_end: 144_000,
    left_chain: 54_000,
  }
}

test "withdrawn water never reaches the next dam, and the balance has what was really taken" {
  run = run_all(
    [
      DamPlan { dam: sample_dam(), plan: [planned(0, 10, withdrawal: 30)] },
      DamPlan { dam: sample_dam(), plan: [planned(0, 5, withdrawal: 500)] },
    ],
    1,
  )

  expect run.dams[1].steps[0].arrival == 36_000
  expect run.balance
    == Balance { stored_at_start: 720_000, stored_at_end: 216_000, withdrawn: 504_000 }
}

// The model works in litres, on dams so small that it can try every release.
type Litres = Int where 0 <= it <= 8
type StepLength = Int where 1 <= it <= 3

data SmallStep { inflow: Litres, withdrawal: Litres?, turbine: Litres, spill: Litres }

data SmallDam {
  dead: Litres,
  stored: Litres,
  room: Litres,
  min_flow: Litres,
  ramp_up: Litres?,  // in a second
  ramp_down: Litres?,
  max_spill: Litres?,
  max_turbine: Litres,
  forbidden_from: Litres,
  delay: Litres,
  earlier_flow: Litres,
  steps: [SmallStep; 5],
}

fn SmallDam.full(self) -> Int { @dead + @stored + @room + 3 }

fn SmallDam.dam_plan(self, step_seconds: StepLength) -> DamPlan {
  forbidden = ForbiddenRange {
    from: Flow.units(@forbidden_from),
    to: Flow.units(@forbidden_from + 4),
  }

  dam = Dam {
    ..sample_dam(),
    step_seconds,
    min_volume: Volume.units(@dead),
    initial_volume: Volume.units(@dead + @stored),
    max_volume: Volume.units(@full()),
    min_flow: Flow.units(@min_flow),
    ramp_up_per_hour: @ramp_up.map(litres => Flow.units(litres * 3600)),
    ramp_down_per_hour: @ramp_down.map(litres => Flow.units(litres * 3600)),
    max_spill: @max_spill.map(litres => Flow.units(litres)),
    powerhouse: Frozen.of(Powerhouse([
      Turbine { min_flow: 0, max_flow: Flow.units(@max_turbine), forbidden: [forbidden] },
    ])),
    river: River { delay_seconds: @delay, earlier_flow: Flow.units(@earlier_flow) },
  }

  plan = @steps.map(
    step => planned(
      Flow.units(step.inflow),
      Flow.units(step.turbine),
      Flow.units(step.spill),
      Flow.units(step.withdrawal else 0),
    )
  )
  DamPlan { dam, plan }
}

// Lower is better, place by place, in the order that README.md gives.
data Outcome {
  overflow: Int,
  under_min_flow: Int,
  fell_too_fast: Int,
  rose_too_fast: Int,
  distance: Int,
  spill: Int,
  turbine: Int,
}

Outcome is Ordered

fn SmallDam.best_outcome(
  self,
  step: SmallStep,
  water: Int,
  previous: Int,
  seconds: Int,
) -> Outcome {
  var outcomes = List<Outcome>()
  for turbine in 0..=@max_turbine {
    if @forbidden_from < turbine < @forbidden_from + 4 { continue }
    for spill in 0..=(@max_spill else water) {
      left = water - (turbine + spill) * seconds
      if left < @dead { continue }
      var overflow = 0
      while left - overflow * seconds > @full() { overflow += 1 }
      river = turbine + spill + overflow
      outcomes.push(Outcome {
        overflow,
        under_min_flow: max(@min_flow - river, 0),
        fell_too_fast: @ramp_down.map(rate => max(previous - river - rate * seconds, 0)) else 0,
        rose_too_fast: @ramp_up.map(rate => max(river - previous - rate * seconds, 0)) else 0,
        distance: (turbine - step.turbine).abs() + (spill - step.spill).abs(),
        spill,
        turbine,
      })
    }
  }

  outcomes.min() else panic("releasing nothing is always possible")
}

test "a chain agrees with a model that tries every release" (
  dams: [SmallDam; 3],
  seconds: StepLength,
) {
  run = run_all(dams.map(dam => dam.dam_plan(seconds)), 5)

  var stored = dams.map(dam => dam.dead + dam.stored)
  var previous = dams.map(dam => Int(dam.earlier_flow))
  var rivers = dams.map(dam => List.filled(dam.delay, Int(dam.earlier_flow))), left_chain = 0
  var withdrawn = 0
  for time in 0..5 {
    var arriving = 0
    for at, dam in dams {
      stored[at] += arriving + dam.steps[time].inflow * seconds
      for _ in 0..(dam.steps[time].withdrawal else 0) {
        if stored[at] - seconds < dam.dead { break }
        stored[at] -= seconds
        withdrawn += seconds
      }

      best = dam.best_outcome(dam.steps[time], stored[at], previous[at], seconds)
      previous[at] = best.turbine + best.spill + best.overflow
      arriving = 0
      for _ in 0..seconds {
        stored[at] -= previous[at]
        rivers[at].push(previous[at])
        arriving += rivers[at].remove(0)
      }

      step = run.dams[at].steps[time]
      expect step.released
        == Release { turbine: Flow.units(best.turbine), spill: Flow.units(best.spill) }
      expect (step.overflow.units, step.volume.units) == (best.overflow, stored[at])
      expect step.failures.map(breach => (breach.rule.name, breach.by.units))
        == [
          ("overflow", best.overflow),
          ("min_flow", best.under_min_flow),
          ("ramp_down", best.fell_too_fast),
          ("ramp_up", best.rose_too_fast),
        ].filter(((_, by)) => by > 0)
    }

    left_chain += arriving
  }

  expect run.balance.stored_at_end.units == stored.sum()
  expect run.balance.traveling_at_end.units == rivers.sum(river => river.sum())
  expect run.balance.left_chain.units == left_chain
  expect run.balance.withdrawn.units == withdrawn
}
