// Values that several modules' tests share.
import ./bands { Band }
import ./release { Limits }

// One turbine of 100 m³/s, which may not run between 40 and 60.
pub const one_turbine: List<Band> = [Band { low: 0, high: 40 }, Band { low: 60, high: 100 }]

pub const loose = Limits {
  available: 1000,
  surplus: 0,
  max_spill: none,
  min_flow: 0,
  ramp_floor: 0,
  ramp_ceiling: none,
}
