const francis = Turbine {
  min_flow: 10,
  max_flow: 100,
  forbidden: [ForbiddenRange { from: 40, to: 60 }],
}

test "the first turbine takes all that it can" {
  pair = Powerhouse([francis, francis])
  expect pair.share(0) == [0, 0]
  expect pair.share(80) == [80, 0]
  expect pair.share(130) == [100, 30]
}

test "the first turbine backs off to keep the second safe" {
  pair = Powerhouse([francis, francis])
  expect pair.share(105) == [95, 10]
  expect pair.share(150) == [90, 60]
}

test "two turbines can share a flow that's forbidden to one" {
  expect Powerhouse([francis, francis]).share(50) == [40, 10]
}

test "a dam with no turbines takes no flow" {
  expect Powerhouse([]).flows == [Band { low: 0, high: 0 }]
}

// Flows of a few litres a second, so that a test can try them all.
type Litres = Int where 0 <= it <= 6
data SmallTurbine { least: Litres, extra: Litres, gaps: [(Litres, Litres); 2] }

fn SmallTurbine.turbine(self) -> Turbine {
  Turbine {
    min_flow: Flow.units(@least),
    max_flow: Flow.units(@least + @extra),
    forbidden: @gaps.map(((from, width)) => {
      ForbiddenRange { from: Flow.units(from), to: Flow.units(from + width + 1) }
    }),
  }
}

fn SmallTurbine.settings(self) -> List<Int> {
  var settings: List<Int> = [0]
  for litres in @least..=@least + @extra {
    if not @gaps.any(((from, width)) => from < litres <= from + width) { settings.push(litres) }
  }

  settings
}

test "sharing agrees with trying every setting of three turbines" (small: [SmallTurbine; 3]) {
  // Settings come in rising order, so the last one for a total favors the earlier turbines.
  var best = Map<Int, List<Flow>>()
  for a in small[0].settings() {
    for b in small[1].settings() {
      for c in small[2].settings() {
        best[a + b + c] = [a, b, c].map(litres => Flow.units(litres))
      }
    }
  }

  powerhouse = Powerhouse(small.map(each_one => each_one.turbine()))
  for litres in 0..=37 {
    flow = Flow.units(litres)
    expect powerhouse.flows.any(band => band.low <= flow <= band.high) == best.has(litres)
    if best.get(litres) is some(shares) { expect powerhouse.share(flow) == shares }
  }
}
