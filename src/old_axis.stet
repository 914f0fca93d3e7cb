// What the C module draws for a chart today, and what's wrong with it.
import ./charts { Chart }
import ./labels
import ./legacy { FloatTicks }
import ./number { Number }
import ./scale { Range }

// An error smaller than this doesn't show on the chart.
const visible_pixels = 0.5

pub data OldAxis { ticks: List<Number>, labels: List<Text>, ends: Range }

pub table Fault   | description: Str {
  no_axis         | "no usable axis"
  repeated_labels | "repeated labels"
  negative_zero   | "negative zero"
  wrong_label     | "label doesn't match its tick"
  off_top         | "data runs off the top"
  off_bottom      | "data runs off the bottom"
}

// Returns none if the C module's ticks don't make a scale: there are too few, they're all at one
// value, or a float overflowed or vanished.
pub fn OldAxis.of(chart: Chart) -> OldAxis? {
  (low, high) = chart.floats
  found = match chart.scale {
    :linear => FloatTicks.linear(low, high, chart.width)
    :log => FloatTicks.logarithmic(low, high, chart.width)
  }

  var ticks = List<Number>()
  for tick in found { ticks.push(try Number.read("{tick.value}")) }
  (first, last) = (try ticks.first(), try ticks.last())
  if first.compare(last) >= 0 or (chart.scale is :log and not first.is_positive()) { return none }
  OldAxis { ticks, labels: found.map(tick => tick.label), ends: Range { low: first, high: last } }
}

// The numbers that a reader sees, which may not be where the ticks are.
pub fn OldAxis.printed_values(self) -> List<Number> {
  @labels.map(label => Number.read(label) else panic("C prints a finite float as a number"))
}

fn OldAxis.pixel(self, chart: Chart, value: Number) -> F64 {
  chart.scale.position(@ends, value) * F64(chart.width)
}

fn OldAxis.has_wrong_label(self, chart: Chart) -> Bool {
  for i, printed in @printed_values() {
    if (@pixel(chart, printed) - @pixel(chart, @ticks[i])).abs() >= visible_pixels { return true }
  }

  false
}

pub fn OldAxis.faults(self, chart: Chart) -> List<Fault> {
  var faults = List<Fault>()
  if labels.has_repeat(@labels) { faults.push(:repeated_labels) }
  if @labels.any(label => labels.is_negative_zero(label)) { faults.push(:negative_zero) }
  if @has_wrong_label(chart) { faults.push(:wrong_label) }
  if @pixel(chart, chart.data.high) - F64(chart.width) >= visible_pixels { faults.push(:off_top) }
  if -@pixel(chart, chart.data.low) >= visible_pixels { faults.push(:off_bottom) }
  faults
}
