// Why one volume divides those that keep a level from those that don't.
part of levels

spec fn LevelLimit.crosses_at(
  self,
  last: Volume,
  side: Side,
  below: LevelPoint,
  above: LevelPoint,
) -> Bool {
  below.volume <= last <= above.volume
    and @excess(side, last.units, below, above) <= 0
    and @excess(side, last.units + if side is :upper { 1 } else { -1 }, below, above) > 0
}

// The level never falls as the volume grows.
proof fn excess_grows(
  limit: LevelLimit,
  below: LevelPoint,
  above: LevelPoint,
  less: Int,
  more: Int,
) {
  require below.level <= above.level
  claim if less <= more {
    limit.excess(:upper, less, below, above) <= limit.excess(:upper, more, below, above)
  }
}

// A line whose ends are both on one side of the limit is all on that side.
proof fn ends_decide(limit: LevelLimit, below: LevelPoint, above: LevelPoint, litres: Int) {
  require below.level <= above.level, below.volume < above.volume
  require below.volume.units <= litres <= above.volume.units

  spec over = limit.excess(:upper, litres, below, above)
  claim if limit.height_above(above) >= 0 { over <= 0 }
  claim if limit.height_above(above) > 0 { over < 0 }
  claim if limit.height_above(below) <= 0 { over >= 0 }
  claim if limit.height_above(below) < 0 { over > 0 }
}

proof fn points_rise(points: LevelTable, first: Int, last: Int) {
  require 0 <= first <= last < points.size
  claim points[first].volume <= points[last].volume and points[first].level <= points[last].level
  decreases last - first

  if first < last { points_rise(points, first, last - 1) }
}

proof fn one_crossing_decides(
  limit: LevelLimit,
  side: Side,
  points: LevelTable,
  next: Int,
  last: Volume,
  litres: Int,
) {
  require 1 <= next < points.size, limit.crosses_at(last, side, points[next - 1], points[next])
  require if side is :upper {
    limit.height_above(points[next - 1]) >= 0 > limit.height_above(points[next])
  } else {
    limit.height_above(points[next - 1]) > 0 >= limit.height_above(points[next])
  }

  require points[0].volume.units <= litres <= points[points.size - 1].volume.units
  claim limit.is_passed(side, litres, points) == is_past(side, litres, last)

  ends_decide(limit, points[next - 1], points[next], last.units)
  prove if side is :upper { last < points[next].volume } else { last > points[next - 1].volume }
  prove every at in 1..points.size {
    if points[at - 1].volume.units <= litres <= points[at].volume.units {
      (limit.excess(side, litres, points[at - 1], points[at]) > 0) == is_past(side, litres, last)
    }
  } by {
    // On the line that crosses, compare with the volumes on either side of the crossing.
    if at == next {
      excess_grows(limit, points[at - 1], points[at], litres, last.units)
      excess_grows(limit, points[at - 1], points[at], litres, last.units - 1)
      excess_grows(limit, points[at - 1], points[at], last.units, litres)
      excess_grows(limit, points[at - 1], points[at], last.units + 1, litres)
    } else {
      ends_decide(limit, points[at - 1], points[at], litres)
      if at < next { points_rise(points, at, next - 1) } else { points_rise(points, next, at - 1) }
    }
  }
}

pub proof fn tighter_is_passed(
  loose: LevelLimit,
  tight: LevelLimit,
  side: Side,
  litres: Int,
  points: LevelTable,
) {
  spec gap = loose.numerator * tight.denominator - tight.numerator * loose.denominator

  require if side is :upper { gap >= 0 } else { gap <= 0 }
  require loose.is_passed(side, litres, points)

  claim tight.is_passed(side, litres, points)

  prove every at in 1..points.size {
    if loose.excess(side, litres, points[at - 1], points[at]) > 0 {
      tight.excess(side, litres, points[at - 1], points[at]) > 0
    }
  } by {
    below = points[at - 1]
    above = points[at]
    width = above.volume.units - below.volume.units
    stays_positive(
      tight.excess(side, litres, below, above),
      loose.denominator,
      loose.excess(side, litres, below, above),
      tight.denominator,
      gap.abs(),
      width,
    )
  }
}

proof fn stays_positive(
  scaled: Int,
  scale: Int,
  excess: Int,
  other_scale: Int,
  gap: Int,
  width: Int,
) {
  require scaled * scale == excess * other_scale + gap * width
  require scale > 0, excess > 0, other_scale > 0, gap >= 0, width > 0
  claim scaled > 0
}
