// What a release would do to a reservoir's level in one step.
import ./levels { LevelLimit }
import ./lines { Side }
import ./release { LevelBounds }
import ./tables { LevelTable }
import ./units { Flow, Metres, StepSeconds, Volume, volume_of }

// `water` is what's stored, plus all that comes in during the step, less what's withdrawn.
pub data Gauge {
  points: read LevelTable,
  step_seconds: StepSeconds,
  min_volume: Volume,
  water: Volume,
  max_level: LevelLimit?,
  min_level: LevelLimit?,
}

pub fn Gauge.limit(self, side: Side) -> LevelLimit? {
  if side is :upper { @max_level } else { @min_level }
}

// The least flow that leaves no more than `volume`.
fn Gauge.flow_down_to(self, volume: Volume) -> Flow {
  Flow.units(max(@water - volume, 0).units.ceil_div(@step_seconds))
}

// What's left after this flow in the river. One that there isn't water for leaves `min_volume`.
pub spec fn Gauge.litres_after(self, river: Flow) -> Int {
  max(@water.units - river.units * @step_seconds, @min_volume.units)
}

pub spec fn Gauge.passes(self, side: Side, river: Flow) -> Bool {
  @limit(side) is some(limit) and limit.is_passed(side, @litres_after(river), @points)
}

pub spec fn Gauge.is_bounded_by(self, bounds: LevelBounds) -> Bool {
  opaque

  0 <= bounds.empty.units * @step_seconds - (@water.units - @min_volume.units) < @step_seconds
    and every river: Flow {
      if bounds.full <= river <= bounds.empty {
        @passes(:upper, river) == (river < bounds.floor)
          and @passes(:lower, river) == (river > bounds.ceiling)
      }
    }
}

// `surplus` is the least that leaves the reservoir, by overflowing if it isn't released.
pub fn Gauge.level_bounds(self, surplus: Flow) -> LevelBounds {
  spec top = @points[@points.size - 1].volume
  proved require @points[0].volume <= @min_volume <= @water, @litres_after(surplus) <= top.units
  claim result.full == surplus and @is_bounded_by(result)

  empty = @flow_down_to(@min_volume)
  var bounds = LevelBounds { full: surplus, empty, floor: 0, ceiling: empty }
  if @max_level is some(limit) {
    most = limit.last_volume(:upper, @points)

    // If even `min_volume` is above the limit, every total has to miss it. No total counts as more
    // than `empty`, so the floor goes a litre a second past that. `flow_down_to` could round to
    // `empty` itself, and emptying the reservoir would then seem to keep the level.
    bounds.floor = if most < @min_volume { empty + 0.001 } else { @flow_down_to(most) }
  }

  if @min_level is some(limit) {
    least = limit.last_volume(:lower, @points)
    if least > @min_volume {
      bounds.ceiling = Flow.units((@water - least).units.floor_div(@step_seconds))
    }
  }

  bounds
}

// `shown` is the limit, rounded, and `by` is how far past it this flow in the river leaves the
// level.
pub spec fn Gauge.reads(self, shown: Metres, by: Metres, side: Side, river: Flow) -> Bool {
  limit = @limit(side) else return false
  limit.rounds_to(shown) and limit.is_passed_by(by, side, @litres_after(river), @points)
}

// Returns the limit and the miss.
pub fn Gauge.measure(self, side: Side, river: Flow) -> (Metres, Metres) {
  claim @reads(result.0, result.1, side, river)

  limit = @limit(side) else panic("only a level that has a limit can be missed")
  volume = max(@water - volume_of(river, @step_seconds), @min_volume)
  (limit.rounded(), limit.miss(side, volume, @points))
}
