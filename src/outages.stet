// When a dam's turbines are out, and its powerhouse while they are.
import ./lines { GivenStep }
import ./turbines { Powerhouse, Turbine }

// A turbine is out from step `from` through step `to`. Its place in the dam's list counts from 0.
pub data Outage { place: Int, from: GivenStep, to: GivenStep } where from <= to

spec fn is_covered(outages: [Outage], step: Int) -> Bool {
  any outage in outages { outage.from <= step <= outage.to }
}

// The steps of a run that one turbine's outages cover.
pub type Downtime {
  pub readonly outages: List<Outage>,
  by_step: List<Bool>,  // empty if there are no outages
}
  claim every at, is_out in @by_step { is_out == is_covered(@outages, at + 1) }

pub fn Downtime.new(take outages: List<Outage>, step_count: Size) -> Downtime {
  claim result.outages == outages

  by_step = covered_steps(outages, if outages.is_empty() { 0 } else { step_count })
  Downtime { outages, by_step }
}

// Marks where each outage begins, and then sweeps once, since many long outages may overlap.
fn covered_steps(outages: [Outage], step_count: Size) -> List<Bool> {
  claim result.size == step_count
  claim every at, is_out in result { is_out == is_covered(outages, at + 1) }

  // For each step, the last step of the longest outage that begins in it, or 0 if none does.
  var ends = List.filled(step_count, 0)
  for done, outage in outages {
    invariant every earlier in outages[..done] {
      if earlier.from <= step_count { earlier.to <= ends[earlier.from - 1] }
    }

    invariant every at, end in ends {
      end == 0 or any earlier in outages { earlier.from == at + 1 and earlier.to == end }
    }

    if outage.from <= step_count {
      ends[outage.from - 1] = max(ends[outage.from - 1], outage.to)
    }
  }

  var covered = List<Bool>(), out_through = 0
  for at, end in ends {
    invariant every outage in outages {
      if outage.from <= at { outage.to <= out_through }
    }

    invariant out_through == 0
      or any outage in outages { outage.from <= at and outage.to == out_through }

    out_through = max(out_through, end)
    covered.push(at + 1 <= out_through)
  }

  covered
}

pub fn Downtime.covers(self, step: Int) -> Bool {
  claim result == is_covered(@outages, step)

  not @outages.is_empty() and @by_step[step - 1]
}

// A turbine that's out keeps its place, as one that can only be off.
fn stopped() -> Turbine { Turbine { min_flow: 0, max_flow: 0, forbidden: [] } }

// `out` has places in the list of turbines, counted from 0.
pub spec fn is_without(reduced: Powerhouse, turbines: [Turbine], out: [Int]) -> Bool {
  reduced.turbines.size == turbines.size and every at, turbine in reduced.turbines {
    turbine == if out.has(at) { stopped() } else { turbines[at] }
  }
}

// A powerhouse can be slow to build, so those that were built are kept for when the same turbines
// are out again. One can also be large, so they're all dropped when they have this many bands.
const most_bands_kept = 10_000_000

pub type Powerhouses {
  pub readonly whole: Frozen<Powerhouse>,
  built: Map<List<Int>, Frozen<Powerhouse>> = Map(),
  band_count: Int = 0,
}
  claim every out, reduced in @built { is_without(reduced, @whole.turbines, out) }

pub fn Powerhouses.new(take whole: Frozen<Powerhouse>) -> Powerhouses {
  claim result.whole.turbines == whole.turbines

  Powerhouses { whole }
}

pub fn Powerhouses.without(
  edit self,
  out: [Int],
  most_bands: Int = most_bands_kept,
) -> Frozen<Powerhouse> {
  claim @whole.turbines == old @whole.turbines
  claim is_without(result, @whole.turbines, out)

  if out.is_empty() { return @whole }
  if @built.get(out) is some(kept) { return kept }
  if @band_count > most_bands {
    @built = Map()
    @band_count = 0
  }

  turbines = @whole.turbines
  in_service =
    List.filled_by(turbines.size, at => if out.has(at) { stopped() } else { turbines[at] })
  reduced = Frozen.of(Powerhouse(in_service))
  @band_count += reduced.band_count()
  @built[out] = reduced
  reduced
}
