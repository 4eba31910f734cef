import ./calendar { Limits }
import ./chain { DamPlan }
import ./dam { Dam, Planned }
import ./lines { Line, Side }
import ./river { River }
import ./samples { planned, sample_dam }
import ./turbines { ForbiddenRange, Powerhouse, Turbine }
import ./units { Metres }

// Runs one step, and returns the lines about it.
fn told(dam: Dam, step: Planned) -> List<Text> {
  report = text(chain.run_all([DamPlan { dam, plan: [step] }], 1)) else return []
  report.lines()[1..].map(line => "{line}")
}

test "a schedule that's followed has no departures" {
  expect told(sample_dam(), planned(0, 30)) == []
}

test "a departure gives each reason in turn" {
  expect told(Dam { ..sample_dam(), ramp_up_per_hour: 45 }, planned(0, 70)) == [
    "Step 1, Sample: asked for 70 + 0, released 40 + 0",
    "  70 + 0 leaves the river 25 above the 45 that the ramp up allows",
    "  45 + 0 is 5 inside a forbidden range of the turbines, whose nearest edge is 40",
  ]
}

test "a request for too much is told the turbines' capacity" {
  expect told(sample_dam(), planned(50, 120.5)) == [
    "Step 1, Sample: asked for 120.5 + 0, released 100 + 0",
    "  120.5 + 0 is 20.5 over the turbines' capacity of 100",
  ]
}

// Its turbine is built for 100, but vibrates at anything above 80.
fn rough_at_full_load() -> Dam {
  forbidden = ForbiddenRange { from: 80, to: 120 }
  turbine = Turbine { min_flow: 0, max_flow: 100, forbidden: [forbidden] }
  Dam { ..sample_dam(), powerhouse: Frozen.of(Powerhouse([turbine])) }
}

test "a forbidden range that covers full load isn't taken for the turbines' capacity" {
  expect told(rough_at_full_load(), planned(0, 90)) == [
    "Step 1, Sample: asked for 90 + 0, released 80 + 0",
    "  90 + 0 is 10 inside a forbidden range of the turbines, whose nearest edge is 80",
  ]
  expect told(rough_at_full_load(), planned(50, 130)) == [
    "Step 1, Sample: asked for 130 + 0, released 80 + 0",
    "  130 + 0 is 30 over the turbines' capacity of 100",
    "  100 + 0 is 20 inside a forbidden range of the turbines, whose nearest edge is 80",
  ]
}

test "a failure is traced to a forbidden range that covers full load" {
  expect told(Dam { ..rough_at_full_load(), min_flow: 95, max_spill: 0 }, planned(0, 70)) == [
    "Step 1, Sample: asked for 70 + 0, released 80 + 0",
    "  70 + 0 leaves the river 25 short of its minimum flow of 95",
    "  95 + 0 is 15 inside a forbidden range of the turbines, whose nearest edge is 80",
    "  80 + 15 is 15 over the spillway's capacity of 0",
    "  FAILED minimum flow: 80 + 0 leaves the river 15 short of its minimum flow of 95",
  ]
}

test "a failure is reported even if the request was the best there is" {
  river = River { delay_seconds: 0, earlier_flow: 80 }
  dam = Dam { ..sample_dam(), initial_volume: 0, min_flow: 30, ramp_down_per_hour: 60, river }
  expect told(dam, planned(12, 12)) == [
    "Step 1, Sample: released 12 + 0 as asked",
    "  30 + 0 is 18 more than the 12 that there's water for",
    "  FAILED minimum flow: 12 + 0 leaves the river 18 short of its minimum flow of 30",
    "  FAILED ramp down: 12 + 0 leaves the river 8 below the 20 that the ramp down allows",
  ]
}

test "a flood is traced to the spillway" {
  expect told(Dam { ..sample_dam(), max_spill: 50 }, planned(400, 10)) == [
    "Step 1, Sample: asked for 10 + 0, released 100 + 50, and 150 overflowed",
    "  10 + 0 is 290 short of the 300 that would stop the reservoir overflowing",
    "  100 + 200 is 150 over the spillway's capacity of 50",
    "  FAILED overflow: 100 + 50 is 150 short of the 300 that would stop the reservoir overflowing",
  ]
}

// It starts at 110 m, is empty at 105 m and is full at 115 m.
fn with_level(side: Side, level: Metres) -> Dam {
  line = Line { from: 1, to: 1, start: level.units, end: level.units }
  limits = if side is :upper { Limits { max_level: [line] } } else { Limits { min_level: [line] } }
  Dam { ..sample_dam(), min_volume: 180_000, max_volume: 540_000, limits }
}

test "a level that's equal to its limit keeps it, and a litre a second more doesn't" {
  expect told(with_level(each(:upper, :lower), 108), planned(0, 20)) == []
  expect told(with_level(:lower, 108), planned(0, 20.001)) == [
    "Step 1, Sample: asked for 20.001 + 0, released 20 + 0",
    "  20.001 + 0 leaves the reservoir 0.001 m below its minimum level of 108",
  ]
}

test "a minimum level fails even if the dam releases nothing" {
  expect told(with_level(:lower, 112), planned(0, 0)) == [
    "Step 1, Sample: released 0 + 0 as asked",
    "  FAILED minimum level: 0 + 0 leaves the reservoir 2 m below its minimum level of 112",
  ]
}

test "a request that there isn't water for keeps a minimum level at min_volume" {
  expect told(with_level(:lower, 105), planned(0, 0, 90)) == [
    "Step 1, Sample: asked for 0 + 90, released 0 + 50",
    "  0 + 90 is 40 more than the 50 that there's water for",
  ]
}

test "a level that's out of reach empties or fills the reservoir, and fails" {
  expect told(with_level(:upper, 101), planned(20, 10)) == [
    "Step 1, Sample: asked for 10 + 0, released 70 + 0",
    "  10 + 0 leaves the reservoir 10 m above its maximum level of 101",
    "  FAILED maximum level: 70 + 0 leaves the reservoir 4 m above its maximum level of 101",
  ]
  expect told(with_level(:lower, 118), planned(70, 30)) == [
    "Step 1, Sample: asked for 30 + 0, released 20 + 0",
    "  30 + 0 leaves the reservoir 4 m below its minimum level of 118",
    "  FAILED minimum level: 20 + 0 leaves the reservoir 3 m below its minimum level of 118",
  ]
}
