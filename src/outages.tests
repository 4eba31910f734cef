import ./bands { Band }
import ./turbines { ForbiddenRange }

type Small = Int where 1 <= it <= 12

test "a turbine is out in just the steps that some outage covers" (
  ends: List<(Small, Small)>,
  step_count: Small,
) {
  outages = ends.map(((a, b)) => Outage { place: 0, from: min(a, b), to: max(a, b) })
  downtime = Downtime(outages, step_count)
  for step in 1..=step_count {
    expect downtime.covers(step) == ends.any(((a, b)) => a <= step <= b or b <= step <= a)
  }
}

const francis = Turbine {
  min_flow: 10,
  max_flow: 100,
  forbidden: [ForbiddenRange { from: 40, to: 60 }],
}

const kaplan = Turbine { min_flow: 5, max_flow: 30, forbidden: [] }

test "the capacity, the flows and the shares are those of the others alone" {
  var powerhouses = Powerhouses(Frozen.of(Powerhouse([francis, kaplan, francis])))
  expect powerhouses.without([]).capacity == 230
  pair = powerhouses.without([1])
  expect (pair.capacity, pair.flows) == (200, Powerhouse([francis, francis]).flows)
  expect pair.share(50) == [40, 0, 10]
  expect powerhouses.without([0, 1, 2]).flows == [Band { low: 0, high: 0 }]
}

test "powerhouses are dropped when they take too much room, and built again" {
  var powerhouses = Powerhouses(Frozen.of(Powerhouse([francis, kaplan])))
  most_bands = each(0, 1000)
  for _ in 0..2 {
    expect powerhouses.without([0], most_bands).capacity == 30
    expect powerhouses.without([1], most_bands).capacity == 100
  }

  expect powerhouses.built.size == if most_bands == 0 { 1 } else { 2 }
}
