// Sets of flows, each held as a list of bands.
import ./units { Flow }

// The flows from `low` to `high`, including both.
pub data Band { low: Flow, high: Flow } where 0 <= low <= high

pub spec fn covers(bands: [Band], flow: Flow) -> Bool {
  any band in bands { band.low <= flow <= band.high }
}

// Removes the flows that are strictly between `from` and `to`.
pub fn without(bands: [Band], from: Flow, to: Flow) -> List<Band> {
  claim every flow: Flow {
    covers(result, flow) == (covers(bands, flow) and not (from < flow < to))
  }

  var kept = List<Band>()
  for band in bands {
    if band.low <= from {
      kept.push(Band { low: band.low, high: min(band.high, from) })
    }

    if band.high >= to { kept.push(Band { low: max(band.low, to), high: band.high }) }
  }

  kept
}

// Returns the same flows in rising order, with bands that overlap or touch joined into one. Flows
// are whole litres a second, so there's none between bands that are one litre apart.
fn merged(bands: [Band]) -> List<Band> {
  claim every flow: Flow { covers(result, flow) == covers(bands, flow) }

  rising = bands.sorted_by(band => band.low)
  var joined = List<Band>()
  for at, band in rising {
    invariant every flow: Flow { covers(joined, flow) == covers(rising[..at], flow) }

    if joined.last() is some(last) and last.low <= band.low <= last.high + 0.001 {
      joined[joined.size - 1] = Band { low: last.low, high: max(last.high, band.high) }
    } else {
      joined.push(band)
    }
  }

  joined
}

pub spec fn is_sum(first: [Band], second: [Band], flow: Flow) -> Bool {
  any a in first {
    any b in second { a.low + b.low <= flow <= a.high + b.high }
  }
}

// Returns every total of a flow from `first` and a flow from `second`.
pub fn sums(first: [Band], second: [Band]) -> List<Band> {
  claim every flow: Flow { covers(result, flow) == is_sum(first, second, flow) }

  var totals = List<Band>()
  for a in first {
    totals.append(second.map(b => Band { low: a.low + b.low, high: a.high + b.high }))
  }

  merged(totals)
}

pub proof fn sums_are_bounded(first: [Band], first_most: Flow, second: [Band], second_most: Flow) {
  require every flow: Flow {
    if covers(first, flow) { flow <= first_most }
  }

  require every flow: Flow {
    if covers(second, flow) { flow <= second_most }
  }

  claim every flow: Flow {
    if is_sum(first, second, flow) { flow.units <= first_most.units + second_most.units }
  }

  prove every band in first { covers(first, band.high) and band.high <= first_most }
  prove every band in second { covers(second, band.high) and band.high <= second_most }
}
