import ./planner_files { Point, TestDam, dams_file, turbine_model }
import ./samples { two_dams }
import ./units { Flow, Metres }

fn verdict(text: Str) -> Text {
  _ = parse(text) catch problem { return problem.message }
  "accepted"
}

// Returns what's wrong with the sample after one change.
fn refusal(before: Str, after: Str) -> Text { verdict(two_dams.replace(before, after)) }

test "each field reaches its place" {
  [upper, lower] = parse(two_dams) else panic("there are two dams")
  expect (upper.name, upper.step_seconds, upper.tailwater_level) == ("Upper", 3600, 50)
  expect (upper.min_volume, upper.initial_volume, upper.max_volume) == (36_000, 360_000, 684_000)
  expect (upper.min_flow, upper.ramp_up_per_hour, upper.ramp_down_per_hour) == (10, 30, 35)
  expect upper.max_spill == 200
  expect upper.river == River { delay_seconds: 5400, earlier_flow: 20 }
  expect upper.powerhouse.turbines
    == [Turbine { min_flow: 0, max_flow: 100, forbidden: [ForbiddenRange { from: 40, to: 60 }] }]
  expect (lower.min_volume, lower.max_volume, lower.max_spill) == (0, 360_000, none)
  expect lower.power_tables.size == 2
}

test "a byte-order mark is skipped" { expect parse("\u{feff}{two_dams}").size == 2 }

test "a bad field is refused with its line" {
  expect refusal("max_spill", "max_spil")
    == "dams[0].max_spil: line 15: max_spil isn't allowed here. Did you mean max_spill?"
  expect refusal(`"min_flow": 10`, `"min_flow": -1`)
    == "line 15: dams[0].min_flow: must be 0 to 10000000"
  expect refusal(`"min_flow": 10`, `"min_flow": 0.0001`)
    == "line 15: dams[0].min_flow: must have at most 3 digits after the point"
  expect refusal(`"step_minutes": 60`, `"step_minutes": 0`)
    == "line 2: step_minutes: must be 1 to 1000000"
  expect refusal("Upper", `Up\u001bper`) == "line 11: dams[0].name: can't have control characters"
  expect refusal(`"to": 60`, `"to": 40`)
    == "line 6: turbine_models.francis.forbidden[0]: needs `from` to be below `to`"
}

test "a table that can't be read along its lines is refused" {
  expect refusal("7.2e5", "0") == "line 12: dams[0].levels: must have rising volumes"
  expect refusal(`"level": 120`, `"level": 99`)
    == "line 12: dams[0].levels: can't have a level that falls"
  expect refusal(`"flows": [0, 100]`, `"flows": [100, 0]`)
    == "line 5: turbine_models.francis.power: needs one or more flows, in rising order"
  expect refusal("[[0, 0], [0, 100]]", "[[0, 0]]")
    == "line 5: turbine_models.francis.power: needs a row of megawatts for each head"
  expect refusal("[[0, 0], [0, 100]]", "[[0, 0], [0]]")
    == "line 5: turbine_models.francis.power: needs a number for each flow in each row of megawatts"
  expect refusal("[[0, 0], [0, 100]]", "[[0, 0], [1, 100]]")
    == "line 5: turbine_models.francis.power: can't give power for a flow of 0"
  expect refusal("[[0, 0], [0, 100]]", `[[0, 0], [0, "NaN"]]`)
    == "line 5: turbine_models.francis.power.megawatts[1][1]: must be 0 to 1000000"
}

test "a dam whose parts don't fit together is refused" {
  expect refusal("Lower", "Upper") == "Upper: another dam has the same name"
  expect refusal(`["francis"]`, `["kaplan"]`) == `Upper: there's no turbine model called "kaplan"`
  expect refusal(`"heads": [0, 100]`, `"heads": [0, 68]`)
    == `Upper: the power table of "francis" has to cover heads from 51 to 69 m`
  expect refusal(`"tailwater_level": 20`, `"tailwater_level": 41`)
    == "Lower: the tailwater_level is above the reservoir's lowest level"
  expect refusal("684000", "720001") == "Upper: the levels only cover volumes from 0 to 720000 m³"
  expect refusal("684000", "36003")
    == "Upper: max_volume has to be at least 3.6 m³ above min_volume"
  expect refusal("18000", "360001") == "Lower: initial_volume has to be from 0 to 360000 m³"
  expect parse(`{"step_minutes": 1, "dams": []}`) fails Problem { message: "there are no dams" }
}

// Litres a second above the last flow of francis. There are few, so that ranges often meet.
type Offset = Int where -4 <= it <= 6
data NearRange { from: Offset, to: Offset } where from < to
type NearRanges = List<NearRange> where it.size <= 5

fn flow_at(offset: Int) -> Flow { Flow.units(100_000 + offset) }

fn chain_with(ranges: [NearRange], is_used: Bool = true) -> Text {
  dam = if is_used { TestDam {} } else { TestDam { turbines: [] } }
  forbidden = ranges.map(range => (flow_at(range.from), flow_at(range.to)))
  dams_file([dam], [("francis", turbine_model(10, 100, forbidden))])
}

test "a range is accepted just if vibration is unbroken from below the last flow up to it" (
  ranges: NearRanges,
  is_used: Bool,
) {
  cut_off = ranges.map(range => range.from).filter(start => {
    any offset in -1..start { not ranges.any(range => range.from <= offset < range.to) }
  })

  answer = verdict(chain_with(ranges, is_used))
  if cut_off.min() is some(start) {
    expect answer.starts_with(
      "the turbine model \"francis\" has a forbidden range that begins at {plain(flow_at(start))},"
    )
  } else {
    expect answer == "accepted"
  }
}

test "splitting a range changes neither whether it's refused nor why" (ranges: NearRanges) {
  whole = verdict(chain_with(ranges))
  for at, range in ranges {
    for joint in range.from + 1..range.to {
      var split = copy ranges[..]
      split[at] = NearRange { ..range, from: joint }
      split.push(NearRange { ..range, to: joint })
      expect verdict(chain_with(split)) == whole
    }
  }
}

type Millimetres = Int where -3 <= it <= 3
data SmallSite { levels: [Millimetres; 4], tailwater: Millimetres }

// The reservoir only uses the middle of its table.
fn SmallSite.named(self, name: Str) -> TestDam {
  levels = @levels.sorted().map(level => Metres.units(level))
  TestDam {
    name,
    levels: [0, 1, 2, 3].map(at => Point { volume: Volume(at * 10), level: levels[at] }),
    min_volume: 10,
    max_volume: 20,
    initial_volume: 15,
    initial_release: 0,
    tailwater_level: Metres.units(@tailwater),
    turbines: [],
  }
}

test "a chain is refused just if a dam's whole table is above that of the one before" (
  sites: [SmallSite; 4],
) {
  uphill = [1, 2, 3].first_where(at => {
    sites[at].levels.all(level => sites[at - 1].levels.all(earlier => level > earlier))
  })

  answer = verdict(dams_file([0, 1, 2, 3].map(at => sites[at].named("D{at}"))))
  if uphill is some(at) {
    expect answer.starts_with("D{at} comes after D{at - 1},")
  } else {
    expect answer == "accepted"
  }
}
