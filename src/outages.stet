// A dam's powerhouse while some of its turbines are out.
import ./turbines { Powerhouse, Turbine }

// A turbine that's out keeps its place, as one that can only be off.
fn stopped() -> Turbine { Turbine { min_flow: 0, max_flow: 0, forbidden: [] } }

// `out` has places in the list of turbines, counted from 0.
pub spec fn is_without(reduced: Powerhouse, turbines: [Turbine], out: [Int]) -> Bool {
  reduced.turbines.size == turbines.size and every at, turbine in reduced.turbines {
    turbine == if out.has(at) { stopped() } else { turbines[at] }
  }
}

// A powerhouse can be slow to build, so those that were built are kept for when the same turbines
// are out again. One can also be large, so they're all dropped when they have this many bands.
const most_bands_kept = 10_000_000

pub type Powerhouses {
  pub readonly turbines: List<Turbine>,
  built: Map<List<Int>, Powerhouse> = Map(),
  band_count: Int = 0,
}
  claim every out, reduced in @built { is_without(reduced, @turbines, out) }

pub fn Powerhouses.new(turbines: [Turbine]) -> Powerhouses {
  claim result.turbines == turbines

  Powerhouses { turbines: copy turbines }
}

pub fn Powerhouses.prepare(edit self, out: [Int], most_bands: Int = most_bands_kept) {
  claim @turbines == old @turbines

  if @built.has(out) { return }
  if @band_count > most_bands {
    @built = Map()
    @band_count = 0
  }

  reduced = Powerhouse(List.filled_by(@turbines.size, at => if out.has(at) {
    stopped()
  } else {
    @turbines[at]
  }))

  @band_count += reduced.band_count()
  @built[out] = reduced
}

pub fn Powerhouses.without(self, out: [Int]) -> read Powerhouse {
  from self
  claim is_without(result, @turbines, out)

  @built.get(out) else panic("it was the last to be prepared")
}
