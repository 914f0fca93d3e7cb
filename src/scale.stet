// Ranges of values, and where a value falls along one.
import ./legacy { Width }
import ./number { Number, at_most }

pub table Scale | title: Str {
  linear        | "linear"
  log           | "logarithmic"
}

pub data Range { low: Number, high: Number } where low.compare(high) <= 0

// The range from the first of these ticks to the last.
pub fn Range.of_ticks(ticks: [Number]) -> Range {
  Range { low: ticks[0], high: ticks[ticks.size - 1] }
}

pub spec fn Range.has(self, value: Number) -> Bool {
  opaque
  at_most(@low, value) and at_most(value, @high)
}

pub spec fn Range.covers(self, inner: Range) -> Bool {
  opaque
  at_most(@low, inner.low) and at_most(inner.high, @high)
}

pub proof fn covers_is_transitive(outer: Range, middle: Range, inner: Range) {
  claim if outer.covers(middle) and middle.covers(inner) { outer.covers(inner) }

  // The low ends are in order, and so are the high ones.
  number.at_most_is_transitive(outer.low, middle.low, inner.low)
  number.at_most_is_transitive(inner.high, middle.high, outer.high)
}

// The shortest range that covers all of these. Taking them by halves keeps a number with very many
// digits from being compared with every other one.
pub fn Range.covering(ranges: [Range]) -> Range {
  require ranges.size > 0
  claim every range in ranges { result.covers(range) }
  claim any range in ranges { range.low == result.low }
  claim any range in ranges { range.high == result.high }

  if ranges.size == 1 { return ranges[0] }
  middle = ranges.size / 2
  (a, b) = (Range.covering(ranges[..middle]), Range.covering(ranges[middle..]))
  both = a.stretched_to(b)

  // Each range is inside the cover of its half.
  prove every i in 0..ranges.size { both.covers(ranges[i]) } by {
    prove if i < middle {
      a.covers(ranges[..middle][i])
    } else {
      b.covers(ranges[middle..][i - middle])
    }

    covers_is_transitive(both, if i < middle { a } else { b }, ranges[i])
  }

  both
}

pub fn Range.stretched_to(self, other: Range) -> Range {
  claim result.covers(self) and result.covers(other)

  Range {
    low: if @low.compare(other.low) <= 0 { @low } else { other.low },
    high: if @high.compare(other.high) >= 0 { @high } else { other.high },
  }
}

pub fn Range.is_flat(self) -> Bool { @low.compare(@high) == 0 }

pub fn Range.span(self) -> Number { @high.minus(@low) }

// Returns -1, 0 or 1 as this range is shorter than, as long as or longer than the other on a
// logarithmic scale. Both have to be positive. It's exact, since floats can't tell 1e30 + 1 from
// 1e30 + 2.
pub fn Range.compare_decades(self, other: Range) -> Int {
  @high.product(other.low).compare(other.high.product(@low))
}

// Ticks that cut the data into more intervals than this aren't worth proposing.
pub const max_intervals = 15

// One way to mark an axis. The rounder its ticks are, the lower the cost.
pub data Proposal { ticks: List<Number>, roundness_cost: F64 }

// Whether an axis with these ticks has a length, and reaches both ends of the data.
pub spec fn encloses(ticks: [Number], data: Range) -> Bool {
  ticks.size >= 2 and at_most(ticks[0], data.low) and at_most(data.high, ticks[ticks.size - 1])
}

pub proof fn encloses_what_is_covered(ticks: [Number], outer: Range, inner: Range) {
  require encloses(ticks, outer), outer.covers(inner)
  claim encloses(ticks, inner)

  // Each end of the outer range lies between a tick and that end of the inner one.
  number.at_most_is_transitive(ticks[0], outer.low, inner.low)
  number.at_most_is_transitive(inner.high, outer.high, ticks[ticks.size - 1])
}

// The logarithm of upper / lower, which may be beyond any float. It's exact if that's a power of
// ten. Zero and negative numbers are infinitely far below the others.
fn decades_above(upper: Number, lower: Number) -> F64 {
  if not upper.is_positive() { return -F64.infinity() }
  if not lower.is_positive() { return F64.infinity() }
  whole = upper.magnitude() - lower.magnitude()
  shifted = Number { ..lower, exponent: lower.exponent + whole }
  rest = upper.ratio(shifted) else panic("this is between 0.1 and 10")
  rest.log10() + F64(whole)
}

// Whether a logarithmic scale bends too little over this range to move a tick. Floats can't tell
// the logarithms of such a range's ends apart well enough to use them.
fn Range.is_nearly_straight(self) -> Bool { @span().magnitude() < @low.magnitude() - 6 }

// Returns where a value is on an axis, from 0 at its low end to 1 at its high end. A value that's
// off the axis is beyond those, and may be infinitely far. It's rounded, so to test a distance
// against a limit, use `is_above_by`.
pub fn Scale.position(self, axis: Range, value: Number) -> F64 {
  require not axis.is_flat()

  if self is :log and not axis.is_nearly_straight() {
    return decades_above(value, axis.low) / decades_above(axis.high, axis.low)
  }

  offset = value.minus(axis.low)
  offset.ratio(axis.span()) else if offset.is_positive() { F64.infinity() } else { -F64.infinity() }
}

// An exact fraction of an axis's length.
pub data Share { parts: Int, out_of: Int }

pub fn Share.half_pixels(count: Int, width: Width) -> Share {
  Share { parts: count, out_of: 2 * width }
}

pub spec fn lowest_exponent(a: Number, b: Number, ends: Range) -> Int {
  min(min(a.exponent, b.exponent), min(ends.low.exponent, ends.high.exponent))
}

// Whether `upper` is drawn at least this share of the axis above `lower`. A distance that's exactly
// at the limit isn't rounded away, if the axis is linear or it's a whole number of decades.
pub fn Scale.is_above_by(self, axis: Range, upper: Number, lower: Number, share: Share) -> Bool {
  spec unit = lowest_exponent(upper, lower, axis)
  claim if self is :linear {
    result
      == (share.out_of * (upper.lined_up(unit) - lower.lined_up(unit))
        >= share.parts * (axis.high.lined_up(unit) - axis.low.lined_up(unit)))
  }

  (low, high) = (axis.low, axis.high)
  if self is :log and not axis.is_nearly_straight() {
    return decades_above(upper, lower) * F64(share.out_of)
      >= decades_above(high, low) * F64(share.parts)
  }

  exponent = min(min(upper.exponent, lower.exponent), min(low.exponent, high.exponent))
  distance = upper.line_up(exponent).sub(lower.line_up(exponent))
  length = high.line_up(exponent).sub(low.line_up(exponent))
  distance.mul_int(share.out_of).compare(length.mul_int(share.parts)) >= 0
}
