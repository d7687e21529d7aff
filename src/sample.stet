// One reading of the receiver. Strengths are whole thousandths, so that their sums are exact.

// A strength as the receiver reports it, in decibels or any other unit.
pub type Reported = F64 where -1_000_000.0 <= it <= 1_000_000.0

// A strength in thousandths of the receiver's unit.
pub type Strength = Int where -1_000_000_000 <= it <= 1_000_000_000

pub data Sample { at: Moment, strength: Strength }

pub fn to_thousandths(reported: Reported) -> Strength {
  (reported * 1000.0).round().to_int() else panic("a reported strength is finite")
}

expect to_thousandths(-71.2346) == -71_235
expect to_thousandths(1_000_000.0) == 1_000_000_000
