const francis = Turbine {
  min_flow: 10,
  max_flow: 100,
  forbidden: [ForbiddenRange { from: 40, to: 60 }],
}

test "the first turbine takes all that it can" {
  pair = Powerhouse([francis, francis])
  expect pair.share(0) == [0, 0]
  expect pair.share(80) == [80, 0]
  expect pair.share(130) == [100, 30]
}

test "the first turbine backs off to keep the second safe" {
  pair = Powerhouse([francis, francis])
  expect pair.share(105) == [95, 10]
  expect pair.share(150) == [90, 60]
}

test "two turbines can share a flow that's forbidden to one" {
  expect Powerhouse([francis, francis]).share(50) == [40, 10]
}

test "a dam with no turbines takes no flow" {
  expect Powerhouse([]).flows == [Band { low: 0, high: 0 }]
}

// The flows that a turbine of 10 to 100 can take, if these ranges are forbidden.
fn flows_outside(ranges: [(GivenFlow, GivenFlow)]) -> List<(Flow, Flow)> {
  forbidden = ranges.map(((from, to)) => ForbiddenRange { from, to })
  Powerhouse([Turbine { ..francis, forbidden }]).flows.map(band => (band.low, band.high))
}

test "the least and the greatest flow are forbidden if two ranges meet there" {
  expect flows_outside([(5, 10), (10, 30), (100, 120), (80, 100)]) == [(0, 0), (30, 80)]
}

test "an end that meets no other range is safe, even at the least or the greatest flow" {
  expect flows_outside([(10, 30), (80, 100)]) == [(0, 0), (10, 10), (30, 80), (100, 100)]
  expect flows_outside([(0, 10), (100, 120)]) == [(0, 0), (10, 100)]
  expect flows_outside([(30, 50), (30, 40), (45, 50)]) == [(0, 0), (10, 30), (50, 100)]
}

test "the narrowest ranges can touch, and the narrowest gap keeps two apart" {
  expect flows_outside([(30, 30.001), (30.001, 30.002)]) == [(0, 0), (10, 30), (30.002, 100)]
  expect flows_outside([(30, 50), (50.001, 70)]) == [(0, 0), (10, 30), (50, 50.001), (70, 100)]
}

// Flows of a few litres a second, so that a test can try them all.
type Litres = Int where 0 <= it <= 6
data SmallTurbine { least: Litres, extra: Litres, gaps: [(Litres, Litres); 3] }

fn SmallTurbine.turbine(self) -> Turbine {
  Turbine {
    min_flow: Flow.units(@least),
    max_flow: Flow.units(@least + @extra),
    forbidden: @gaps.map(((from, width)) => {
      ForbiddenRange { from: Flow.units(from), to: Flow.units(from + width + 1) }
    }),
  }
}

fn SmallTurbine.settings(self) -> List<Int> {
  var settings: List<Int> = [0]
  for litres in @least..=@least + @extra {
    is_inside = @gaps.any(((from, width)) => from < litres <= from + width)
    is_joint = @gaps.any(((from, width)) => from + width + 1 == litres)
      and @gaps.any(((from, _)) => from == litres)
    if not is_inside and not is_joint { settings.push(litres) }
  }

  settings
}

test "sharing agrees with trying every setting of three turbines" (small: [SmallTurbine; 3]) {
  // Settings come in rising order, so the last one for a total favors the earlier turbines.
  var best = Map<Int, List<Flow>>()
  for a in small[0].settings() {
    for b in small[1].settings() {
      for c in small[2].settings() {
        best[a + b + c] = [a, b, c].map(litres => Flow.units(litres))
      }
    }
  }

  powerhouse = Powerhouse(small.map(each_one => each_one.turbine()))
  for litres in 0..=37 {
    flow = Flow.units(litres)
    expect powerhouse.flows.any(band => band.low <= flow <= band.high) == best.has(litres)
    if best.get(litres) is some(shares) { expect powerhouse.share(flow) == shares }
  }
}
