// All that a release is judged by, at one dam in one step.
import ./bands { Band }
import ./gauge { Gauge }
import ./release { Bounds }
import ./turbines { are_turbine_flows }

pub type Constraints {
  pub readonly turbine_flows: [Band],  // the totals that the turbines in service can safely take
  pub readonly bounds: Bounds,
  pub readonly gauge: Gauge,  // says in metres how far a release misses a level
}
  claim are_turbine_flows(@turbine_flows, @bounds.turbine_capacity)

pub fn Constraints.new(turbine_flows: [Band], bounds: Bounds, gauge: Gauge) -> Constraints {
  proved require are_turbine_flows(turbine_flows, bounds.turbine_capacity)

  Constraints { turbine_flows, bounds, gauge }
}
