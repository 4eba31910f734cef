// Which flows a dam's turbines can take together, and how they share one.
import ./bands { Band, are_rising, covers, is_sum }
import ./units { Flow, GivenFlow }

// A turbine may run at either end of a forbidden range, but not in between. Ranges that touch count
// as one.
pub data ForbiddenRange { from: GivenFlow, to: GivenFlow }
  where from < to, "needs `from` to be below `to`"

pub data Turbine { min_flow: Flow, max_flow: Flow, forbidden: List<ForbiddenRange> }
  where 0 <= min_flow <= max_flow

// There's harmful vibration just below this flow and just above it, from one range or from two.
spec fn is_forbidden(ranges: [ForbiddenRange], flow: Flow) -> Bool {
  (any below in ranges { below.from < flow <= below.to })
    and any above in ranges { above.from <= flow < above.to }
}

pub spec fn is_safe(turbine: Turbine, flow: Flow) -> Bool {
  (flow == 0 or turbine.min_flow <= flow <= turbine.max_flow)
    and not is_forbidden(turbine.forbidden, flow)
}

// Splitting a range into two that touch leaves a turbine's safe flows as they were, in whatever
// order the ranges are listed.
pub proof fn splitting_keeps_safe_flows(
  whole: Turbine,
  split: Turbine,
  others: [ForbiddenRange],
  lower: ForbiddenRange,
  upper: ForbiddenRange,
) {
  require lower.to == upper.from
  require split.min_flow == whole.min_flow, split.max_flow == whole.max_flow
  require is_permutation(whole.forbidden, others + [ForbiddenRange { ..lower, to: upper.to }])
  require is_permutation(split.forbidden, others + [lower, upper])
  claim every flow: Flow { is_safe(split, flow) == is_safe(whole, flow) }
}

// A range begins at this flow, when those that touch or overlap count as one.
spec fn is_start(ranges: [ForbiddenRange], flow: Flow) -> Bool {
  (any range in ranges { range.from == flow }) and not is_forbidden(ranges, flow)
}

// Returns the lowest flow, from `limit` up, at which a range begins. Ranges that touch or overlap
// count as one.
pub fn first_start_from(ranges: [ForbiddenRange], limit: GivenFlow) -> Flow? {
  claim if result is some(start) { start >= limit and is_start(ranges, start) }
  claim every flow: Flow {
    if flow >= limit and is_start(ranges, flow) { result is some(start) and start <= flow }
  }

  rising = ranges.sorted_by(range => range.from)
  var reach: Flow = limit - 0.001
  for at, range in rising {
    invariant every done in rising[..at] { done.to <= reach }

    // A range that begins from `limit` through `reach` only carries on from a lower one.
    invariant every flow: Flow {
      if limit <= flow <= reach {
        any below in ranges { below.from < flow <= below.to }
      }
    }

    if range.from > reach { return range.from }
    reach = max(reach, range.to)
  }

  none
}

// Splitting a range into two that touch leaves that answer as it was, in whatever order the ranges
// are listed.
pub proof fn splitting_keeps_first_start(
  whole: [ForbiddenRange],
  split: [ForbiddenRange],
  others: [ForbiddenRange],
  lower: ForbiddenRange,
  upper: ForbiddenRange,
  limit: GivenFlow,
) {
  require lower.to == upper.from
  require is_permutation(whole, others + [ForbiddenRange { ..lower, to: upper.to }])
  require is_permutation(split, others + [lower, upper])
  claim first_start_from(split, limit) == first_start_from(whole, limit)

  prove every flow: Flow { is_forbidden(split, flow) == is_forbidden(whole, flow) }
}

fn safe_flows(turbine: Turbine) -> List<Band> {
  claim every flow: Flow { covers(result, flow) == is_safe(turbine, flow) }

  starts = Set.of(turbine.forbidden.map(range => range.from))
  var safe = bands.without([Band { low: 0, high: turbine.max_flow }], 0, turbine.min_flow)
  for at, range in turbine.forbidden {
    invariant every flow: Flow {
      covers(safe, flow)
        == ((flow == 0 or turbine.min_flow <= flow <= turbine.max_flow)
          and every done in turbine.forbidden[..at] {
            not (done.from < flow < done.to or (flow == done.to and starts.has(flow)))
          })
    }

    // If another range begins where this one ends, the flow where they meet is removed too.
    to: Flow = if starts.has(range.to) { range.to + 0.001 } else { range.to }
    safe = bands.without(safe, range.from, to)
  }

  safe
}

// Turbines can always be off, and can never take more than their capacity.
pub spec fn are_turbine_flows(flows: [Band], capacity: Flow) -> Bool {
  are_rising(flows) and covers(flows, 0) and every flow: Flow {
    if covers(flows, flow) { flow <= capacity }
  }
}

// The flows that one turbine can take, and that the turbines after it can take together.
data Options { own: List<Band>, later: List<Band> }

// Returns the most that a turbine can take of `flow`, and still leave a flow for the later ones.
fn Options.largest_share(self, flow: Flow) -> Flow {
  proved require is_sum(@own, @later, flow), are_rising(@later)
  claim covers(@own, result) and covers(@later, flow - result)

  var largest: Flow? = none
  for own in @own {
    rest = bands.lowest_from(@later, flow - own.high) else continue
    share = flow - rest
    if share >= own.low { largest = max(largest else share, share) }
  }

  largest else panic("the flow is one that these turbines can take")
}

pub type Powerhouse {
  pub readonly turbines: List<Turbine>,
  pub readonly capacity: Flow,     // the flow that they're built for, which may be a forbidden one
  pub readonly flows: List<Band>,  // the flows that the turbines can take together
  options: List<Options>,          // one for each turbine
}
  claim is_laid_out(@turbines, @flows, @options)
  claim @capacity.units == @turbines.sum(turbine => turbine.max_flow.units)
  claim are_turbine_flows(@flows, @capacity)
  claim every each_one in @options { are_rising(each_one.later) }

// The flows that the turbines from `first` on can take together.
spec fn flows_from(flows: [Band], options: [Options], first: Int) -> [Band] {
  if 0 < first <= options.size { options[first - 1].later } else { flows }
}

spec fn is_laid_out(turbines: [Turbine], flows: [Band], options: [Options]) -> Bool {
  options.size == turbines.size
    and (every flow: Flow {
      covers(flows_from(flows, options, options.size), flow) == (flow == 0)
    })
    and every at in 0..options.size {
      every flow: Flow {
        covers(options[at].own, flow) == is_safe(turbines[at], flow)
          and covers(flows_from(flows, options, at), flow)
            == is_sum(options[at].own, options[at].later, flow)
      }
    }
}

pub fn Powerhouse.new(turbines: [Turbine]) -> Powerhouse {
  claim result.turbines == turbines

  var flows: List<Band> = [Band { low: 0, high: 0 }], options = List<Options>()
  var capacity: Flow = 0
  for turbine in reverse turbines {
    own = safe_flows(turbine)
    together = bands.sums(own, flows)
    proof bands.sums_are_bounded(own, turbine.max_flow, flows, capacity)
    options.insert(0, Options { own, later: flows })
    flows = together
    capacity += turbine.max_flow
  }

  Powerhouse { turbines: copy turbines, capacity, flows, options }
}

// A measure of the memory that it takes.
pub fn Powerhouse.band_count(self) -> Int {
  @flows.size + @options.sum(options => options.own.size + options.later.size)
}

// Each turbine, in the order listed, takes as much as it can without leaving the others a flow that
// they can't take.
pub fn Powerhouse.share(self, flow: Flow) -> List<Flow> {
  proved require covers(@flows, flow)
  claim @is_safe_sharing(result) and result.sum() == flow
  claim if flow == 0 { result.all(share => share == 0) }

  var shares = List<Flow>(), left = flow
  for at, options in @options {
    invariant shares.size == at and shares.sum() + left == flow
    invariant covers(flows_from(@flows, @options, at), left)

    share = options.largest_share(left)
    shares.push(share)
    left -= share
  }

  shares
}

pub spec fn Powerhouse.is_safe_sharing(self, shares: [Flow]) -> Bool {
  shares.size == @turbines.size
    and every at in 0..shares.size { is_safe(@turbines[at], shares[at]) }
}

// `flows` leaves out no flow that the turbines could safely share.
pub proof fn no_safe_flow_is_missed(powerhouse: Powerhouse, shares: [Flow], total: Flow) {
  require powerhouse.is_safe_sharing(shares), total == shares.sum()
  claim covers(powerhouse.flows, total)

  later_flows_are_complete(powerhouse, shares, 0, total)
}

proof fn later_flows_are_complete(powerhouse: Powerhouse, shares: [Flow], first: Int, total: Flow) {
  require powerhouse.is_safe_sharing(shares), 0 <= first <= shares.size
  require total == shares[first..].sum()
  claim covers(flows_from(powerhouse.flows, powerhouse.options, first), total)
  decreases shares.size - first

  if first < shares.size {
    later_flows_are_complete(powerhouse, shares, first + 1, total - shares[first])
  }
}
