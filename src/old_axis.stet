// What the C module draws for a chart today, and what's wrong with it.
import ./charts { Chart }
import ./labels
import ./legacy { FloatTicks }
import ./number { Number }
import ./scale { Range, log10 }

pub data OldAxis { ticks: List<Number>, labels: List<Text>, ends: Range }

pub table Fault   | description: Str {
  no_axis         | "no usable axis"
  repeated_labels | "repeated labels"
  negative_zero   | "negative zero"
  wrong_label     | "label doesn't match its tick"
  off_top         | "data runs off the top"
  off_bottom      | "data runs off the bottom"
}

// Returns none if the C module's ticks don't make a scale: there are too few, they're all at one
// value, or a float overflowed or vanished.
pub fn OldAxis.of(chart: Chart) -> OldAxis? {
  (low, high) = chart.floats
  found = match chart.scale {
    :linear => FloatTicks.linear(low, high, chart.width)
    :log => FloatTicks.logarithmic(low, high, chart.width)
  }

  var ticks = List<Number>()
  for tick in found { ticks.push(try Number.read("{tick.value}")) }
  (first, last) = (try ticks.first(), try ticks.last())
  if first.compare(last) >= 0 or (chart.scale is :log and not first.is_positive()) { return none }
  OldAxis { ticks, labels: found.map(tick => tick.label), ends: Range { low: first, high: last } }
}

// The numbers that a reader sees, which may not be where the ticks are.
pub fn OldAxis.printed_values(self) -> List<Number> {
  @labels.map(label => Number.read(label) else panic("C prints a finite float as a number"))
}

// Whether one value is drawn at least half a pixel above another. A smaller error doesn't show on
// the chart. Nothing here divides, so a distance of exactly half a pixel isn't rounded away.
fn OldAxis.is_visibly_above(self, chart: Chart, upper: Number, lower: Number) -> Bool {
  (low, high) = (@ends.low, @ends.high)
  half_pixels = 2 * chart.width
  if chart.scale is :log {
    return (log10(upper) - log10(lower)) * F64(half_pixels) >= log10(high) - log10(low)
  }

  exponent = min(min(upper.exponent, lower.exponent), min(low.exponent, high.exponent))
  distance = upper.line_up(exponent).sub(lower.line_up(exponent))
  length = high.line_up(exponent).sub(low.line_up(exponent))
  distance.mul_int(half_pixels).compare(length) >= 0
}

fn OldAxis.has_wrong_label(self, chart: Chart) -> Bool {
  for i, printed in @printed_values() {
    if @is_visibly_above(chart, printed, @ticks[i]) { return true }
    if @is_visibly_above(chart, @ticks[i], printed) { return true }
  }

  false
}

pub fn OldAxis.faults(self, chart: Chart) -> List<Fault> {
  var faults = List<Fault>()
  if labels.has_repeat(@labels) { faults.push(:repeated_labels) }
  if @labels.any(label => labels.is_negative_zero(label)) { faults.push(:negative_zero) }
  if @has_wrong_label(chart) { faults.push(:wrong_label) }
  if @is_visibly_above(chart, chart.data.high, @ends.high) { faults.push(:off_top) }
  if @is_visibly_above(chart, @ends.low, chart.data.low) { faults.push(:off_bottom) }
  faults
}
