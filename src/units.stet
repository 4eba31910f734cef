// Water is counted exactly, in whole litres, so that rounding can neither lose nor invent any.

pub type Flow = Decimal(3)    // m³/s
pub type Volume = Decimal(3)  // m³
pub type StepSeconds = Int where it >= 1

pub fn volume_of(flow: Flow, seconds: Int) -> Volume {
  claim result.units == flow.units * seconds

  Volume.units(flow.units * seconds)
}

// Writes a number as a person would, such as 12.5 for 12.500.
pub fn plain<D: Decimal>(number: D) -> Text { number.text().without_trailing_zeros() }

expect plain(Flow.units(12_500)) == "12.5"
expect plain(Flow(100)) == "100"
