// The planner's tables, which are read along straight lines between their points and never beyond
// their ends.
import ./units { Flow, GivenFlow, GivenMetres, GivenVolume, Megawatts, Metres, Volume }

part proofs/tables

pub data LevelPoint { volume: GivenVolume, level: GivenMetres }

pub type LevelTable = List<LevelPoint>
  where it.size >= 2, "needs at least two points",
    every at in 1..it.size { it[at - 1].volume < it[at].volume }, "must have rising volumes",
    every at in 1..it.size { it[at - 1].level <= it[at].level }, "can't have a level that falls"

// The table covers the volume, and `level` is within half a millimetre of its straight line there.
pub spec fn is_level_of(level: Metres, volume: Volume, points: [LevelPoint]) -> Bool {
  points.size >= 2
    and points[0].volume <= volume <= points[points.size - 1].volume
    and every at in 1..points.size {
      if points[at - 1].volume <= volume <= points[at].volume {
        is_on_line(level, volume, points[at - 1], points[at])
      }
    }
}

spec fn is_on_line(level: Metres, volume: Volume, below: LevelPoint, above: LevelPoint) -> Bool {
  weighted = below.level.units * (above.volume - volume).units
    + above.level.units * (volume - below.volume).units
  width = (above.volume - below.volume).units
  below.level <= level <= above.level and 2 * (level.units * width - weighted).abs() <= width
}

// Returns the water level, to the nearest millimetre.
pub fn level_at(points: LevelTable, volume: Volume) -> Metres {
  require points[0].volume <= volume <= points[points.size - 1].volume
  claim is_level_of(result, volume, points)

  next = 1 + points[1..].partition_point(point => point.volume < volume)
  below = points[next - 1]
  above = points[next]
  rise = above.level - below.level
  below.level
    + (rise.mul_div_decimal(volume - below.volume, above.volume - below.volume, :half_up)
      else panic("a part of the rise is no more than all of it"))
}

// One turbine's power. `megawatts` has a row for each head, with a number for each flow.
pub data PowerTable {
  flows: List<GivenFlow>,
  heads: List<GivenMetres>,
  megawatts: List<List<Megawatts>>,
}
  where flows.size >= 1 and is_rising(flows), "needs one or more flows, in rising order",
    heads.size >= 1 and is_rising(heads) and heads[0] >= 0,
    "needs one or more heads, rising from 0 or more",
    megawatts.size == heads.size, "needs a row of megawatts for each head",
    every row in megawatts { row.size == flows.size },
    "needs a number for each flow in each row of megawatts",
    flows[0] > 0 or every row in megawatts { row[0] == 0 }, "can't give power for a flow of 0"

fn is_rising<T: Ordered>(items: [T]) -> Bool {
  every at in 1..items.size { items[at - 1] < items[at] }
}

// `value` is at one entry of an axis, or between two that are next to each other.
spec fn brackets(axis: [Int], before: Int, after: Int, value: Int) -> Bool {
  0 <= before <= after < axis.size
    and after - before <= 1
    and axis[before] <= value <= axis[after]
    and (before == after or axis[before] < axis[after])
}

// How far `value` is along the way from one entry of an axis to another, from 0 to 1.
spec fn fraction_of(axis: [Int], before: Int, after: Int, value: Int) -> F64 {
  start = axis.get(before) else 0
  end = axis.get(after) else 0
  if start >= end { 0 } else { F64(value - start) / F64(end - start) }
}

spec fn along(from: F64, to: F64, fraction: F64) -> F64 { from + (to - from) * fraction }

// Four neighboring entries of a power table, by their columns and rows.
spec data Cell { left: Int, right: Int, top: Int, bottom: Int }

// The cell surrounds the flow and the head, and `megawatts` is within a watt of its straight lines.
spec fn Cell.gives(self, megawatts: F64, flow: Flow, head: Metres, table: PowerTable) -> Bool {
  flows = table.flows.map(entry => entry.units)
  heads = table.heads.map(entry => entry.units)
  if not brackets(flows, @left, @right, flow.units)
      or not brackets(heads, @top, @bottom, head.units) {
    return false
  }

  across = fraction_of(flows, @left, @right, flow.units)
  at_top = along(table.megawatts[@top][@left], table.megawatts[@top][@right], across)
  at_bottom = along(table.megawatts[@bottom][@left], table.megawatts[@bottom][@right], across)
  (megawatts - along(at_top, at_bottom, fraction_of(heads, @top, @bottom, head.units))).abs()
    <= 1e-6
}

pub spec fn is_power_of(megawatts: F64, flow: Flow, head: Metres, table: PowerTable) -> Bool {
  if flow == 0 {
    megawatts == 0
  } else {
    any cell: Cell { cell.gives(megawatts, flow, head, table) }
  }
}

// A place on one of a table's axes, which is `fraction` of the way from one entry to another.
data Place { before: Int, after: Int, fraction: F64 }

fn locate(axis: [Int], value: Int) -> Place {
  require axis.size >= 1 and axis[0] <= value <= axis[axis.size - 1]
  proved require every entry in axis { 0 <= entry <= 10_000_000_000 }
  claim brackets(axis, result.before, result.after, value)
  claim identical(result.fraction, fraction_of(axis, result.before, result.after, value))
  claim 0 <= result.fraction <= 1

  after = axis.partition_point(entry => entry < value)
  if after == 0 { return Place { before: 0, after: 0, fraction: 0 } }
  before = after - 1
  Place { before, after, fraction: F64(value - axis[before]) / F64(axis[after] - axis[before]) }
}

fn Place.blend(self, entry: fn(Int) -> F64) -> F64 {
  entry(@before) * (1 - @fraction) + entry(@after) * @fraction
}

// A turbine that's off gives no power, even if the table starts at a higher flow.
pub fn PowerTable.power_at(self, flow: Flow, head: Metres) -> F64 {
  claim is_power_of(result, flow, head, self)
  claim result >= 0

  if flow == 0 { return 0 }
  across = locate(@flows.map(entry => entry.units), flow.units)
  down = locate(@heads.map(entry => entry.units), head.units)
  megawatts = down.blend(row => across.blend(column => @megawatts[row][column]))
  proof blend_is_on_lines(
    @megawatts[down.before][across.before],
    @megawatts[down.before][across.after],
    @megawatts[down.after][across.before],
    @megawatts[down.after][across.after],
    across.fraction,
    down.fraction,
  )
  prove Cell {
    left: across.before,
    right: across.after,
    top: down.before,
    bottom: down.after,
  }.gives(megawatts, flow, head, self)

  megawatts
}
