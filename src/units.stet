// Water is counted exactly, in whole litres, so that rounding can neither lose nor invent any.

pub type Flow = Decimal(3)    // m³/s
pub type Volume = Decimal(3)  // m³
pub type Metres = Decimal(3)
pub type Amount = Decimal(3)  // m³/s or m, as its rule says
pub type StepSeconds = Int where it >= 1

pub const seconds_per_hour = 3600

// What an input may hold. The limits are far beyond any river, and keep the arithmetic in range.
pub const max_flow = 10_000_000
pub const max_volume = 1_000_000_000_000_000
pub type GivenFlow = Flow where 0 <= it <= max_flow
pub type GivenVolume = Volume where 0 <= it <= max_volume
pub type GivenMetres = Metres where -100_000 <= it <= 100_000
pub type Megawatts = F64 where 0 <= it <= 1_000_000

pub fn volume_of(flow: Flow, seconds: Int) -> Volume {
  claim result.units == flow.units * seconds

  Volume.units(flow.units * seconds)
}

// Writes a number as a person would, such as 12.5 for 12.500. A long report has millions of
// these, and trimming in place is faster than `without_trailing_zeros`.
pub fn plain<D: Decimal>(number: D) -> Text {
  var text = number.text()
  for _ in 0..D.places {
    if text[text.size - 1] != '0' { return text }
    text.truncate(text.size - 1)
  }

  if D.places > 0 { text.truncate(text.size - 1) }
  text
}

expect plain(Flow.units(12_500)) == "12.5"
expect plain(Flow(100)) == "100"
expect [0, 1, -1050].map(n => plain(Metres.units(n))) == ["0", "0.001", "-1.05"]
