// Sets of flows, each held as a list of bands.
import ./units { Flow }

// The flows from `low` to `high`, including both.
pub data Band { low: Flow, high: Flow } where 0 <= low <= high

pub spec fn covers(bands: [Band], flow: Flow) -> Bool {
  any band in bands { band.low <= flow <= band.high }
}

// Each band ends before the next begins, so they can be searched by halves.
pub spec fn are_rising(bands: [Band]) -> Bool {
  every later in 0..bands.size {
    every earlier in 0..later { bands[earlier].high < bands[later].low }
  }
}

// Returns the highest flow in the bands that's no more than `limit`.
pub fn highest_up_to(bands: [Band], limit: Flow) -> Flow {
  proved require are_rising(bands), covers(bands, 0), limit >= 0
  claim covers(bands, result) and result <= limit
  claim every flow: Flow {
    if covers(bands, flow) and flow <= limit { flow <= result }
  }

  begun = bands.partition_point(band => band.low <= limit)
  min(bands[begun - 1].high, limit)
}

// Returns the lowest flow in the bands that's no less than `limit`, if there is one.
pub fn lowest_from(bands: [Band], limit: Flow) -> Flow? {
  proved require are_rising(bands)
  claim if result is some(lowest) { covers(bands, lowest) and lowest >= limit }
  claim every flow: Flow {
    if covers(bands, flow) and flow >= limit { result is some(lowest) and lowest <= flow }
  }

  next = try bands.get(bands.partition_point(band => band.high < limit))
  max(next.low, limit)
}

// Removes the flows that are strictly between `from` and `to`.
pub fn without(bands: [Band], from: Flow, to: Flow) -> List<Band> {
  claim every flow: Flow {
    covers(result, flow) == (covers(bands, flow) and not (from < flow < to))
  }

  var kept = List<Band>()
  for band in bands {
    if band.low <= from {
      kept.push(Band { low: band.low, high: min(band.high, from) })
    }

    if band.high >= to { kept.push(Band { low: max(band.low, to), high: band.high }) }
  }

  kept
}

// Returns the same flows in rising order, with bands that overlap or touch joined into one. Flows
// are whole litres a second, so there's none between bands that are one litre apart.
fn merged(bands: [Band]) -> List<Band> {
  claim every flow: Flow { covers(result, flow) == covers(bands, flow) }
  claim are_rising(result)

  rising = bands.sorted_by(band => band.low)
  var joined = List<Band>()
  for at, band in rising {
    invariant every flow: Flow { covers(joined, flow) == covers(rising[..at], flow) }
    invariant if joined.last() is some(last) { at > 0 and last.low <= rising[at - 1].low }

    if joined.last() is some(last) and band.low <= last.high + 0.001 {
      joined[joined.size - 1] = Band { low: last.low, high: max(last.high, band.high) }
    } else {
      joined.push(band)
    }
  }

  joined
}

pub spec fn is_sum(first: [Band], second: [Band], flow: Flow) -> Bool {
  any a in first {
    any b in second { a.low + b.low <= flow <= a.high + b.high }
  }
}

// Returns every total of a flow from `first` and a flow from `second`.
pub fn sums(first: [Band], second: [Band]) -> List<Band> {
  claim every flow: Flow { covers(result, flow) == is_sum(first, second, flow) }
  claim are_rising(result)

  var totals = List<Band>()
  for a in first {
    totals.append(second.map(b => Band { low: a.low + b.low, high: a.high + b.high }))
  }

  merged(totals)
}

// No total is more than the most that's in `first` plus the most that's in `second`.
pub proof fn sums_are_bounded(first: [Band], first_most: Flow, second: [Band], second_most: Flow) {
  require every flow: Flow {
    if covers(first, flow) { flow <= first_most }
  }

  require every flow: Flow {
    if covers(second, flow) { flow <= second_most }
  }

  claim every flow: Flow {
    if is_sum(first, second, flow) { flow.units <= first_most.units + second_most.units }
  }

  prove every band in first { covers(first, band.high) and band.high <= first_most }
  prove every band in second { covers(second, band.high) and band.high <= second_most }
}
