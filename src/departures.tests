import ./chain { DamPlan }
import ./dam { Dam, Planned }
import ./river { River }
import ./samples { planned, sample_dam }

// Runs one step, and returns the lines about it.
fn told(dam: Dam, step: Planned) -> List<Text> {
  report = text(chain.run_all([DamPlan { dam, plan: [step] }], 1)) else return []
  report.lines()[1..].map(line => "{line}")
}

test "a schedule that's followed has no departures" {
  expect told(sample_dam(), planned(0, 30)) == []
}

test "a departure gives each reason in turn" {
  expect told(Dam { ..sample_dam(), ramp_up_per_hour: 45 }, planned(0, 70)) == [
    "Step 1, Sample: asked for 70 + 0, released 40 + 0",
    "  70 + 0 leaves the river 25 above the 45 that the ramp up allows",
    "  45 + 0 is 5 inside a forbidden range of the turbines, whose nearest edge is 40",
  ]
}

test "a request for too much is told the turbines' capacity" {
  expect told(sample_dam(), planned(50, 120.5)) == [
    "Step 1, Sample: asked for 120.5 + 0, released 100 + 0",
    "  120.5 + 0 is 20.5 over the turbines' capacity of 100",
  ]
}

test "a failure is reported even if the request was the best there is" {
  river = River { delay_seconds: 0, earlier_flow: 80 }
  dam = Dam { ..sample_dam(), initial_volume: 0, min_flow: 30, ramp_down_per_hour: 60, river }
  expect told(dam, planned(12, 12)) == [
    "Step 1, Sample: released 12 + 0 as asked",
    "  30 + 0 is 18 more than the 12 that there's water for",
    "  FAILED minimum flow: 12 + 0 leaves the river 18 short of its minimum flow of 30",
    "  FAILED ramp down: 12 + 0 leaves the river 8 below the 20 that the ramp down allows",
  ]
}

test "a flood is traced to the spillway" {
  expect told(Dam { ..sample_dam(), max_spill: 50 }, planned(400, 10)) == [
    "Step 1, Sample: asked for 10 + 0, released 100 + 50, and 150 overflowed",
    "  10 + 0 is 290 short of the 300 that would stop the reservoir overflowing",
    "  100 + 200 is 150 over the spillway's capacity of 50",
    "  FAILED overflow: 100 + 50 is 150 short of the 300 that would stop the reservoir overflowing",
  ]
}
