// The planner's tables, which are read along straight lines between their points and never beyond
// their ends.
import ./units { Flow, GivenFlow, GivenMetres, GivenVolume, Megawatts, Metres, Volume }

pub data LevelPoint { volume: GivenVolume, level: GivenMetres }

pub type LevelTable = List<LevelPoint>
  where it.size >= 2, "needs at least two points",
    every at in 1..it.size { it[at - 1].volume < it[at].volume }, "must have rising volumes",
    every at in 1..it.size { it[at - 1].level <= it[at].level }, "can't have a level that falls"

// The table covers the volume, and `level` is within half a millimetre of its straight line there.
pub spec fn is_level_of(level: Metres, volume: Volume, points: [LevelPoint]) -> Bool {
  points.size >= 2
    and points[0].volume <= volume <= points[points.size - 1].volume
    and every at in 1..points.size {
      if points[at - 1].volume <= volume <= points[at].volume {
        is_on_line(level, volume, points[at - 1], points[at])
      }
    }
}

spec fn is_on_line(level: Metres, volume: Volume, below: LevelPoint, above: LevelPoint) -> Bool {
  weighted = below.level.units * (above.volume - volume).units
    + above.level.units * (volume - below.volume).units
  width = (above.volume - below.volume).units
  below.level <= level <= above.level and 2 * (level.units * width - weighted).abs() <= width
}

// Returns the water level, to the nearest millimetre.
pub fn level_at(points: LevelTable, volume: Volume) -> Metres {
  require points[0].volume <= volume <= points[points.size - 1].volume
  claim is_level_of(result, volume, points)

  next = 1 + points[1..].partition_point(point => point.volume < volume)
  below = points[next - 1]
  above = points[next]
  rise = above.level - below.level
  below.level
    + (rise.mul_div_decimal(volume - below.volume, above.volume - below.volume, :half_up)
      else panic("a part of the rise is no more than all of it"))
}

// One turbine's power. `megawatts` has a row for each head, with a number for each flow.
pub data PowerTable {
  flows: List<GivenFlow>,
  heads: List<GivenMetres>,
  megawatts: List<List<Megawatts>>,
}
  where flows.size >= 1 and is_rising(flows), "needs one or more flows, in rising order",
    heads.size >= 1 and is_rising(heads) and heads[0] >= 0,
    "needs one or more heads, rising from 0 or more",
    megawatts.size == heads.size, "needs a row of megawatts for each head",
    every row in megawatts { row.size == flows.size },
    "needs a number for each flow in each row of megawatts",
    flows[0] > 0 or every row in megawatts { row[0] == 0 }, "can't give power for a flow of 0"

fn is_rising<T: Ordered>(items: [T]) -> Bool {
  every at in 1..items.size { items[at - 1] < items[at] }
}

// A place on one of a table's axes, which is `fraction` of the way from one entry to another.
data Place { before: Int, after: Int, fraction: F64 }

fn locate(axis: [Int], value: Int) -> Place {
  require axis.size >= 1 and axis[0] <= value <= axis[axis.size - 1]

  after = axis.partition_point(entry => entry < value)
  if after == 0 { return Place { before: 0, after: 0, fraction: 0 } }
  before = after - 1
  Place { before, after, fraction: F64(value - axis[before]) / F64(axis[after] - axis[before]) }
}

fn Place.blend(self, entry: fn(Int) -> F64) -> F64 {
  entry(@before) * (1 - @fraction) + entry(@after) * @fraction
}

// A turbine that's off gives no power, even if the table starts at a higher flow.
pub fn PowerTable.power_at(self, flow: Flow, head: Metres) -> F64 {
  if flow == 0 { return 0 }
  across = locate(@flows.map(entry => entry.units), flow.units)
  down = locate(@heads.map(entry => entry.units), head.units)
  down.blend(row => across.blend(column => @megawatts[row][column]))
}
