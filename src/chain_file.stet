// Reads the JSON file that describes the dams.
import json { Json }
import scan
import ./dam { Dam }
import ./problem { Problem }
import ./river { River }
import ./tables { LevelTable, PowerTable }
import ./turbines { ForbiddenRange, Powerhouse, Turbine, first_start_from }
import ./units { GivenFlow, GivenMetres, GivenVolume, Volume, plain }

type Minutes = Int where 0 <= it <= 1_000_000
type StepMinutes = Int where 1 <= it <= 1_000_000

// A name has to survive a trip through a column heading and a terminal.
type Name = Text
  where not it.is_empty() and it == it.trim(), "can't be blank, or start or end with a space",
    not it.chars.any(c => c.is_unsafe_to_print() or c is '\n' | '\t'),
    "can't have control characters"

data ChainFile is Json {
  step_minutes: StepMinutes,
  turbine_models: Map<Text, TurbineModel> = Map(),
  dams: List<DamEntry>,
}

data TurbineModel { power: PowerTable, forbidden: List<ForbiddenRange> = [] }

data DamEntry {
  name: Name,
  levels: LevelTable,
  min_volume: GivenVolume?,
  max_volume: GivenVolume?,
  initial_volume: GivenVolume,
  initial_release: GivenFlow,
  tailwater_level: GivenMetres,
  turbines: List<Text>,
  min_flow: GivenFlow,
  ramp_up_per_hour: GivenFlow?,
  ramp_down_per_hour: GivenFlow?,
  max_spill: GivenFlow?,
  delay_minutes: Minutes,
}

// Water can get from one reservoir to the other without rising, at some levels in their tables.
spec fn can_feed(above: Dam, below: Dam) -> Bool {
  any from in above.levels {
    any to in below.levels { from.level >= to.level }
  }
}

spec fn runs_downhill(dams: [Dam]) -> Bool {
  every at in 1..dams.size { can_feed(dams[at - 1], dams[at]) }
}

pub fn parse(text: Str) -> List<Dam> {
  claim if succeeds { runs_downhill(result) }

  source = text.trim_prefix("\u{feff}")
  file = json.decode_strict<ChainFile>(source) catch e { fail located(e, source) }
  if file.dams.is_empty() { fail Problem { message: "there are no dams" } }
  var dams = List<Dam>(), names = Set<Text>()
  for entry in file.dams {
    if names.has(entry.name) { fail entry.problem("another dam has the same name") }
    names.add(entry.name)
    dams.push(entry.dam(file))
  }

  for name, model in file.turbine_models { model.check_ranges(name) }
  check_order(dams)

  dams
}

// Some of the library's messages give their line already.
fn located(error: json.Error, source: Str) -> Problem {
  message = if error.path.is_empty() { "{error.reason}" } else { "{error.path}: {error.reason}" }
  line = scan.position(source, error.offset else return Problem { message }).line
  if message.contains("line {line}") { Problem { message } } else { Problem.on_line(line, message) }
}

// A range that no turbine could reach was probably meant for a whole dam.
fn TurbineModel.check_ranges(self, name: Str) {
  last_flow = @power.flows[@power.flows.size - 1]
  start = first_start_from(@forbidden, last_flow) else return
  fail Problem {
    message: "the turbine model {json.quote(name)} has a forbidden range that begins at "
      + "{plain(start)}, but its last flow is {plain(last_flow)}. "
      + "A range is for one turbine, not for a whole dam",
  }
}

fn check_order(dams: [Dam]) {
  claim succeeds == runs_downhill(dams)

  for at in 1..dams.size {
    above = dams[at - 1]
    below = dams[at]
    highest = above.levels[above.levels.size - 1].level
    lowest = below.levels[0].level
    if lowest > highest {
      fail Problem {
        message: "{below.name} comes after {above.name}, but its lowest level, {plain(lowest)} m, "
          + "is above {above.name}'s highest, {plain(highest)} m. "
          + "Dams go from upstream to downstream",
      }
    }
  }
}

fn DamEntry.problem(self, message: Str) -> Problem { Problem { message: "{@name}: {message}" } }

fn DamEntry.dam(self, file: ChainFile) -> Dam {
  step_seconds = file.step_minutes * 60
  (min_volume, max_volume) = @volume_range(step_seconds)
  lowest_head = tables.level_at(@levels, min_volume) - @tailwater_level
  highest_head = tables.level_at(@levels, max_volume) - @tailwater_level
  if lowest_head < 0 and not @turbines.is_empty() {
    fail @problem("the tailwater_level is above the reservoir's lowest level")
  }

  var turbines = List<Turbine>(), power_tables = List<PowerTable>()
  for name in @turbines {
    model = file.turbine_models.get(name)
      else fail @problem("there's no turbine model called {json.quote(name)}")
    PowerTable { flows, heads, .. } = model.power
    if lowest_head < heads[0] or highest_head > heads[heads.size - 1] {
      needed = "from {plain(lowest_head)} to {plain(highest_head)} m"
      fail @problem("the power table of {json.quote(name)} has to cover heads {needed}")
    }

    turbines.push(Turbine {
      min_flow: flows[0],
      max_flow: flows[flows.size - 1],
      forbidden: model.forbidden,
    })

    power_tables.push(model.power)
  }

  Dam {
    name: @name,
    step_seconds,
    levels: @levels,
    min_volume,
    max_volume,
    initial_volume: @initial_volume,
    tailwater_level: @tailwater_level,
    min_flow: @min_flow,
    ramp_up_per_hour: @ramp_up_per_hour,
    ramp_down_per_hour: @ramp_down_per_hour,
    max_spill: @max_spill,
    powerhouse: Frozen.of(Powerhouse(turbines)),
    power_tables,
    river: River { delay_seconds: @delay_minutes * 60, earlier_flow: @initial_release },
  }
}

fn DamEntry.volume_range(self, step_seconds: Int) -> (Volume, Volume) {
  bottom = @levels[0].volume
  top = @levels[@levels.size - 1].volume
  least = @min_volume else bottom
  most = @max_volume else top
  if least < bottom or most > top {
    fail @problem("the levels only cover volumes from {plain(bottom)} to {plain(top)} m³")
  }

  smallest = Volume.units(step_seconds)
  if most - least < smallest {
    fail @problem("max_volume has to be at least {plain(smallest)} m³ above min_volume")
  }

  if not (least <= @initial_volume <= most) {
    fail @problem("initial_volume has to be from {plain(least)} to {plain(most)} m³")
  }

  (least, most)
}
