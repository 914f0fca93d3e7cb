// Ranges of values, and where a value falls along one.
import ./number { Number, at_most }

pub table Scale | title: Str {
  linear        | "linear"
  log           | "logarithmic"
}

pub data Range { low: Number, high: Number } where low.compare(high) <= 0

// The range from the first of these ticks to the last.
pub fn Range.of_ticks(ticks: [Number]) -> Range {
  Range { low: ticks[0], high: ticks[ticks.size - 1] }
}

pub fn Range.is_flat(self) -> Bool { @low.compare(@high) == 0 }

pub fn Range.span(self) -> Number { @high.minus(@low) }

// Ticks that cut the data into more intervals than this aren't worth proposing.
pub const max_intervals = 15

// One way to mark an axis. The rounder its ticks are, the lower the cost.
pub data Proposal { ticks: List<Number>, roundness_cost: F64 }

// Whether an axis with these ticks has a length, and reaches both ends of the data.
pub spec fn includes(ticks: [Number], data: Range) -> Bool {
  ticks.size >= 2 and at_most(ticks[0], data.low) and at_most(data.high, ticks[ticks.size - 1])
}

// The logarithm of a number, which may be beyond any float. It's exact for a power of ten, and
// infinitely low for zero or a negative number.
pub fn log10(value: Number) -> F64 {
  if not value.is_positive() { return -F64.infinity() }
  magnitude = value.magnitude()
  leading = value.ratio(Number(1, magnitude)) else panic("this is between 1 and 10")
  leading.log10() + F64(magnitude)
}

// Whether a logarithmic scale bends too little over this range to move a tick. Floats can't tell
// the logarithms of such a range's ends apart well enough to use them.
fn Range.is_nearly_straight(self) -> Bool { @span().magnitude() < @low.magnitude() - 6 }

// Returns where a value is on an axis, from 0 at its low end to 1 at its high end. A value that's
// off the axis is beyond those, and may be infinitely far. This is for layout, and never gives a
// tick its value.
pub fn Scale.position(self, axis: Range, value: Number) -> F64 {
  require not axis.is_flat()

  if self is :log and not axis.is_nearly_straight() {
    start = log10(axis.low)
    return (log10(value) - start) / (log10(axis.high) - start)
  }

  offset = value.minus(axis.low)
  offset.ratio(axis.span()) else if offset.is_positive() { F64.infinity() } else { -F64.infinity() }
}
