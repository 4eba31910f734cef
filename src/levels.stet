// Compares a reservoir's level with a limit, without rounding either.
import ./lines { GivenStep, Side }
import ./tables { LevelPoint, LevelTable }
import ./units { Metres, Volume }

part proofs/levels

// A maximum or minimum level in one step, as an exact fraction of millimetres.
pub data LevelLimit { numerator: Int, denominator: GivenStep }

// A half is rounded up, as it is for a reservoir's own level.
pub spec fn LevelLimit.rounds_to(self, shown: Metres) -> Bool {
  -@denominator < 2 * (shown.units * @denominator - @numerator) <= @denominator
}

pub fn LevelLimit.rounded(self) -> Metres {
  claim @rounds_to(result)

  Metres.units((2 * @numerator + @denominator).floor_div(2 * @denominator))
}

// How many millimetres the straight line between two points is past the limit at a volume, times
// the litres between the points and the limit's denominator.
spec fn LevelLimit.excess(
  self,
  side: Side,
  litres: Int,
  below: LevelPoint,
  above: LevelPoint,
) -> Int {
  weighted = below.level.units * (above.volume.units - litres)
    + above.level.units * (litres - below.volume.units)
  over = weighted * @denominator - @numerator * (above.volume.units - below.volume.units)
  if side is :upper { over } else { -over }
}

// The level at this volume is above an upper limit, or below a lower one.
pub spec fn LevelLimit.is_passed(self, side: Side, litres: Int, points: [LevelPoint]) -> Bool {
  opaque

  any at in 1..points.size {
    points[at - 1].volume.units <= litres <= points[at].volume.units
      and @excess(side, litres, points[at - 1], points[at]) > 0
  }
}

// `by` is how far past the limit that level is, rounded up to the millimetre.
pub spec fn LevelLimit.is_passed_by(
  self,
  by: Metres,
  side: Side,
  litres: Int,
  points: [LevelPoint],
) -> Bool {
  opaque

  any at in 1..points.size {
    scale = (points[at].volume.units - points[at - 1].volume.units) * @denominator
    points[at - 1].volume.units <= litres <= points[at].volume.units
      and 0 <= by.units * scale - @excess(side, litres, points[at - 1], points[at]) < scale
  }
}

// How far the limit is above a point, times its denominator.
fn LevelLimit.height_above(self, point: LevelPoint) -> i128 {
  i128(@numerator) - point.level.units * @denominator
}

fn ceil_div(dividend: i128, divisor: i128) -> i128 { -((-dividend).floor_div(divisor)) }

pub fn LevelLimit.miss(self, side: Side, volume: Volume, points: LevelTable) -> Metres {
  require points[0].volume <= volume <= points[points.size - 1].volume
  claim @is_passed_by(result, side, volume.units, points)

  next = 1 + points[1..].partition_point(point => point.volume < volume)
  (below, above) = (points[next - 1], points[next])
  width = i128((above.volume - below.volume).units)
  rise = i128((above.level - below.level).units) * @denominator
  over = rise * (volume - below.volume).units - @height_above(below) * width
  Metres.units(Int(ceil_div(if side is :upper { over } else { -over }, width * @denominator)))
}

pub spec fn is_past(side: Side, litres: Int, last: Volume) -> Bool {
  if side is :upper { litres > last.units } else { litres < last.units }
}

// Returns the most whole litres that keep an upper limit, or the fewest that keep a lower one.
pub fn LevelLimit.last_volume(self, side: Side, points: LevelTable) -> Volume {
  require @height_above(points[0]) >= 0 >= @height_above(points[points.size - 1])
  claim points[0].volume <= result <= points[points.size - 1].volume
  claim every litres in points[0].volume.units..=points[points.size - 1].volume.units {
    @is_passed(side, litres, points) == is_past(side, litres, result)
  }

  // A table may be flat at the limit, and all of that stretch keeps it.
  next = match side {
    :upper => points.partition_point(point => @height_above(point) >= 0)
    :lower => points.partition_point(point => @height_above(point) > 0)
  }

  if next == 0 { return points[0].volume }
  below = points[next - 1]
  above = points.get(next) else return below.volume
  last = @crossing(side, below, above)
  prove every litres in points[0].volume.units..=points[points.size - 1].volume.units {
    @is_passed(side, litres, points) == is_past(side, litres, last)
  } by {
    one_crossing_decides(self, side, points, next, last, litres)
  }

  last
}

// Returns the last volume that keeps the limit, between two points on either side of it.
fn LevelLimit.crossing(self, side: Side, below: LevelPoint, above: LevelPoint) -> Volume {
  proved require below.volume < above.volume, below.level < above.level
  proved require @height_above(below) >= 0 >= @height_above(above)
  claim @crosses_at(result, side, below, above)

  share = @height_above(below) * (above.volume - below.volume).units
  rise = i128((above.level - below.level).units) * @denominator
  litres = if side is :upper { share.floor_div(rise) } else { ceil_div(share, rise) }
  below.volume + Volume.units(Int(litres))
}
