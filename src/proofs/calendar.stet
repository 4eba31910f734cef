// Why no row is overlooked by the limits in force.
part of calendar

pub proof fn every_outage_counts(in_force: InForce, dam: Dam, step: Int) {
  require in_force.is_right_for(dam, step)
  claim every place in 0..dam.powerhouse.turbines.size {
    every outage in dam.limits.outages {
      if outage.place == place and outage.from <= step <= outage.to {
        in_force.turbines_out.has(place)
      }
    }
  }
}

pub proof fn every_level_counts(
  in_force: InForce,
  dam: Dam,
  side: Side,
  step: Int,
  volume: Volume,
) {
  require in_force.is_right_for(dam, step)

  spec held = if side is :upper { in_force.max_level } else { in_force.min_level }
  claim is_level_passed(dam, side, step, volume)
    == (held is some(level) and level.is_passed(side, volume.units, dam.levels))

  all = level_lines(dam, side)
  prove every line in all {
    every tightest in all {
      if line.covers(step)
          and not side.is_tighter(line, tightest, step)
          and level_limit_at(line, step).is_passed(side, volume.units, dam.levels) {
        level_limit_at(tightest, step).is_passed(side, volume.units, dam.levels)
      }
    }
  } by {
    levels.tighter_is_passed(
      level_limit_at(line, step),
      level_limit_at(tightest, step),
      side,
      volume.units,
      dam.levels,
    )
  }
}
