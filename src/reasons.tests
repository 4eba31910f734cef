import ./samples { loose, without_levels }
import ./units { Flow }

fn explained(turbine: Flow, bounds: Bounds) -> List<Text> {
  explain(Release { turbine, spill: 0 }, without_levels(bounds)).map(reason => {
    rules = reason.breaches.map(breach => breach.rule.name).join(" ")
    "{units.plain(reason.release.turbine)}+{units.plain(reason.release.spill)} {rules}"
  })
}

test "a request that's followed needs no reason" { expect explained(70, loose) == [] }

test "a rule that the request didn't break is named if it shaped the answer" {
  expect explained(70, Bounds { ..loose, ramp_ceiling: 50 })
    == ["70+0 ramp_up", "50+0 forbidden_range"]
  expect explained(58, Bounds { ..loose, ramp_ceiling: 59 })
    == ["58+0 forbidden_range", "60+0 ramp_up"]
}

test "a rule that fails is traced to what stopped it being met" {
  expect explained(10, Bounds { ..loose, min_flow: 30, available: 12 })
    == ["10+0 min_flow", "30+0 water"]
  expect explained(10, Bounds { ..loose, surplus: 500, max_spill: 200 })
    == ["10+0 overflow", "100+400 spillway"]
}

// Flows of a few litres a second, so that the rules often collide.
type Litres = Int where 0 <= it <= 12

test "the rules that are named are enough to give the release that was chosen" (
  numbers: [Litres; 6],
  optional: [Litres?; 2],
  gap: Litres,
) {
  [turbine, spill, surplus, spare, min_flow, ramp_floor] =
    numbers.map(n => Flow.units(n)) else panic("there are six")
  asked = Release { turbine, spill }
  turbine_flows = bands.without([Band { low: 0, high: 0.009 }], 0.002, Flow.units(3 + gap))
  bounds = Bounds {
    available: surplus + spare,
    surplus,
    turbine_capacity: 0.009,
    max_spill: optional[0].map(n => Flow.units(n)),
    min_flow,
    ramp_floor,
    ramp_ceiling: optional[1].map(n => Flow.units(n)),
  }

  constraints = without_levels(bounds, turbine_flows)
  reasons = explain(asked, constraints)
  named = reasons.flat_map(reason => reason.breaches.map(breach => breach.rule))
  expect choose_under(named, asked, constraints) == release.choose(asked, turbine_flows, bounds)
}
