// What the C module draws for a chart today, and what's wrong with it.
import ./charts { Chart, rounds_to }
import ./legacy { FloatTicks }
import ./number { Number, at_most }
import ./numerals { denotes }
import ./scale { Range, Share, lowest_exponent }

// Today's chart only has floats, so `data` is rounded in the same way as the ticks.
pub data OldAxis { ticks: List<Number>, labels: List<Text>, ends: Range, data: Range }

// Whether each tick has a label, and the scale runs up from the first tick to the last.
pub spec fn OldAxis.has_a_scale(self) -> Bool {
  @labels.size == @ticks.size
    and @ticks.size > 0
    and @ends.low == @ticks[0]
    and @ends.high == @ticks[@ticks.size - 1]
    and not at_most(@ends.high, @ends.low)
}

pub table Fault   | description: Str {
  no_axis         | "no usable axis"
  repeated_labels | "repeated labels"
  negative_zero   | "negative zero"
  wrong_label     | "label doesn't match its tick"
  off_top         | "data runs off the top"
  off_bottom      | "data runs off the bottom"
}

// Whether a linear axis with these ends draws `upper` at least half a pixel above `lower`.
pub spec fn is_half_a_pixel_above(upper: Number, lower: Number, ends: Range, width: Int) -> Bool {
  unit = lowest_exponent(upper, lower, ends)
  2 * width * (upper.lined_up(unit) - lower.lined_up(unit))
    >= ends.high.lined_up(unit) - ends.low.lined_up(unit)
}

pub spec fn is_half_a_pixel_apart(a: Number, b: Number, ends: Range, width: Int) -> Bool {
  is_half_a_pixel_above(a, b, ends, width) or is_half_a_pixel_above(b, a, ends, width)
}

// How far a value is from a tick doesn't depend on how the value is written.
pub proof fn equal_values_are_as_far(a: Number, b: Number, tick: Number, ends: Range, width: Int) {
  require at_most(a, b), at_most(b, a)
  claim is_half_a_pixel_apart(a, tick, ends, width) == is_half_a_pixel_apart(b, tick, ends, width)

  unit = min(lowest_exponent(a, tick, ends), b.exponent)
  number.at_most_when_lined_up(a, b, unit)
  number.at_most_when_lined_up(b, a, unit)
  any_unit_will_do(a, tick, ends, width, unit)
  any_unit_will_do(b, tick, ends, width, unit)
  any_unit_will_do(tick, a, ends, width, unit)
  any_unit_will_do(tick, b, ends, width, unit)
}

// Moving two values away from each other can't bring them within half a pixel.
pub proof fn wider_is_still_apart(
  bottom: Number,
  lower: Number,
  upper: Number,
  top: Number,
  ends: Range,
  width: Int,
) {
  require at_most(bottom, lower), at_most(upper, top), width > 0
  claim if is_half_a_pixel_above(upper, lower, ends, width) {
    is_half_a_pixel_above(top, bottom, ends, width)
  }

  unit = min(lowest_exponent(upper, lower, ends), lowest_exponent(top, bottom, ends))
  number.at_most_when_lined_up(bottom, lower, unit)
  number.at_most_when_lined_up(upper, top, unit)
  any_unit_will_do(upper, lower, ends, width, unit)
  any_unit_will_do(top, bottom, ends, width, unit)
}

proof fn any_unit_will_do(upper: Number, lower: Number, ends: Range, width: Int, unit: Int) {
  require unit <= lowest_exponent(upper, lower, ends)
  claim is_half_a_pixel_above(upper, lower, ends, width)
    == (2 * width * (upper.lined_up(unit) - lower.lined_up(unit))
      >= ends.high.lined_up(unit) - ends.low.lined_up(unit))

  lowest = lowest_exponent(upper, lower, ends)
  upper.lines_up_further(lowest, unit)
  lower.lines_up_further(lowest, unit)
  ends.low.lines_up_further(lowest, unit)
  ends.high.lines_up_further(lowest, unit)
}

// Returns the shortest decimal that gives this float, or none if it isn't finite.
fn decimal_of(float: F64) -> Number? { Number.read("{float}") }

// Whether the old bar's ends are the chart's own min and max, each rounded to a float and back.
pub spec fn OldAxis.has_the_data_of(self, chart: Chart) -> Bool {
  (low, high) = chart.floats
  rounds_to(chart.data.low, low)
    and decimal_of(low) == some(@data.low)
    and rounds_to(chart.data.high, high)
    and decimal_of(high) == some(@data.high)
}

// Returns none if the C module's ticks don't make a scale: there are too few, they're all at one
// value, or a float overflowed or vanished.
pub fn OldAxis.of(chart: Chart) -> OldAxis? {
  claim if result is some(axis) { axis.has_a_scale() }
  claim if result is some(axis) { axis.has_the_data_of(chart) }

  (low, high) = chart.floats
  found = match chart.scale {
    :linear => FloatTicks.linear(low, high, chart.width)
    :log => FloatTicks.logarithmic(low, high, chart.width)
  }

  var ticks = List<Number>()
  for tick in found { ticks.push(try decimal_of(tick.value)) }
  (first, last) = (try ticks.first(), try ticks.last())
  if first.compare(last) >= 0 or (chart.scale is :log and not first.is_positive()) { return none }

  (some(bottom), some(top)) = (decimal_of(low), decimal_of(high)) else panic("data is finite")
  OldAxis {
    ticks,
    labels: found.map(tick => tick.label),
    ends: Range { low: first, high: last },
    data: Range { low: bottom, high: top },
  }
}

// The numbers that a reader sees, which may not be where the ticks are.
pub fn OldAxis.printed_values(self) -> List<Number> {
  claim result.size == @labels.size
  claim every i in 0..@labels.size { Number.read(@labels[i]) == some(result[i]) }
  claim every i in 0..@labels.size { denotes(@labels[i], result[i]) }

  @labels.map(label => Number.read(label) else panic("C prints a finite float as a number"))
}

// Whether one value is drawn at least half a pixel above another. A smaller error doesn't show on
// the chart.
fn OldAxis.is_visibly_above(self, chart: Chart, upper: Number, lower: Number) -> Bool {
  claim if chart.scale is :linear {
    result == is_half_a_pixel_above(upper, lower, @ends, chart.width)
  }

  chart.scale.is_above_by(@ends, upper, lower, Share.half_pixels(1, chart.width))
}

fn OldAxis.has_wrong_label(self, chart: Chart) -> Bool {
  proved require @has_a_scale()
  claim if chart.scale is :linear {
    result == any i in 0..@ticks.size {
      is_half_a_pixel_apart(@printed_values()[i], @ticks[i], @ends, chart.width)
    }
  }

  for i, printed in @printed_values() {
    if @is_visibly_above(chart, printed, @ticks[i]) { return true }
    if @is_visibly_above(chart, @ticks[i], printed) { return true }
  }

  false
}

fn has_repeat(labels: [Text]) -> Bool {
  claim result == any i in 0..labels.size {
    any j in 0..i { labels[i] == labels[j] }
  }

  for i in 0..labels.size {
    for j in 0..i {
      if labels[i] == labels[j] { return true }
    }
  }

  false
}

fn is_negative_zero(label: Str) -> Bool {
  claim if Number.read(label) is not none { result == numerals.is_negative_zero(label) }

  label.starts_with("-") and Number.read(label) is some(value) and value.is_zero()
}

pub fn OldAxis.faults(self, chart: Chart) -> List<Fault> {
  proved require @has_a_scale()
  claim result.has(:repeated_labels) == any i in 0..@labels.size {
    any j in 0..i { @labels[i] == @labels[j] }
  }

  claim result.has(:negative_zero) == any label in @labels { numerals.is_negative_zero(label) }
  claim if chart.scale is :linear {
    result.has(:wrong_label) == any i in 0..@ticks.size {
      is_half_a_pixel_apart(@printed_values()[i], @ticks[i], @ends, chart.width)
    }
  }

  claim if chart.scale is :linear {
    result.has(:off_top) == is_half_a_pixel_above(@data.high, @ends.high, @ends, chart.width)
      and result.has(:off_bottom) == is_half_a_pixel_above(@ends.low, @data.low, @ends, chart.width)
  }

  claim not result.has(:no_axis)
  claim @printed_values() returns _

  var faults = List<Fault>()
  if has_repeat(@labels) { faults.push(:repeated_labels) }
  if @labels.any(label => is_negative_zero(label)) { faults.push(:negative_zero) }
  if @has_wrong_label(chart) { faults.push(:wrong_label) }
  if @is_visibly_above(chart, @data.high, @ends.high) { faults.push(:off_top) }
  if @is_visibly_above(chart, @ends.low, @data.low) { faults.push(:off_bottom) }
  faults
}
