// What a chart is, and what its axis has to reach.
import ./legacy { Width }
import ./number { Number, at_most }
import ./numerals { denotes }
import ./scale { Range, Scale, encloses }

// Whether this float is what a numeral for this value is read as.
pub spec fn rounds_to(value: Number, float: F64) -> Bool {
  opaque
  any text: Text {
    denotes(text, value) and identical(text.to_float(), some(float))
  }
}

// A value that a chart's axis has to reach.
pub data Included { written: Text, value: Number }

pub type GroupName = Text where it.size > 0

pub type Chart {
  pub readonly line: Int,
  pub readonly name: Text,
  pub readonly scale: Scale,
  pub readonly data: Range,
  pub readonly floats: (F64, F64),  // The ends of the data, as the C module gets them.
  pub readonly width: Width,
  pub readonly is_whole: Bool,
  pub readonly included: List<Included>,
  pub readonly group: GroupName?,
}
  claim rounds_to(@data.low, @floats.0) and rounds_to(@data.high, @floats.1)
  claim if @scale is :log {
    every point in @included { point.value.is_positive() }
  }

pub fn Chart.new(
  line: Int,
  take name: Text,
  scale: Scale,
  take data: Range,
  floats: (F64, F64),
  width: Width,
  is_whole: Bool,
  take included: List<Included>,
  take group: GroupName?,
) -> Chart {
  proved require rounds_to(data.low, floats.0) and rounds_to(data.high, floats.1)
  proved require if scale is :log {
    every point in included { point.value.is_positive() }
  }

  Chart { line, name, scale, data, floats, width, is_whole, included, group }
}

pub fn Chart.is_refused(self) -> Bool { @scale is :log and not @data.low.is_positive() }

// Returns the group that the chart is a member of. A refused chart may name one, but isn't in it.
pub fn Chart.membership(self) -> GroupName? {
  // The claims about groups share this function with the code, so it has one of its own.
  claim result == if @scale is :linear or @data.low.coefficient.value() > 0 { @group } else { none }

  if @is_refused() { none } else { @group }
}

// Whether a range holds all of the chart's data and included values.
pub spec fn Chart.is_within(self, range: Range) -> Bool {
  range.covers(@data) and every point in @included { range.has(point.value) }
}

// The data, stretched to take in the included values.
pub fn Chart.reach(self) -> Range {
  claim @is_within(result)
  claim if @scale is :log { result.low.is_positive() == @data.low.is_positive() }

  if @included.is_empty() { return @data }
  points = @included.map(point => Range { low: point.value, high: point.value })
  around = Range.covering(points)
  reach = @data.stretched_to(around)
  prove every i in 0..points.size { reach.has(@included[i].value) } by {
    scale.covers_is_transitive(reach, around, points[i])
  }

  reach
}

// Whether an axis with these ticks reaches all of the chart's data and included values.
pub spec fn Chart.is_reached_by(self, ticks: [Number]) -> Bool {
  opaque
  encloses(ticks, @data) and every point in @included {
    at_most(ticks[0], point.value) and at_most(point.value, ticks[ticks.size - 1])
  }
}

pub proof fn Chart.is_reached_through(self, range: Range, ticks: [Number]) {
  require @is_within(range), encloses(ticks, range)
  claim @is_reached_by(ticks)

  // Each value is inside the range, which is between the first tick and the last.
  (first, last) = (ticks[0], ticks[ticks.size - 1])
  scale.encloses_what_is_covered(ticks, range, @data)
  prove every point in @included { at_most(first, point.value) and at_most(point.value, last) } by {
    number.at_most_is_transitive(first, range.low, point.value)
    number.at_most_is_transitive(point.value, range.high, last)
  }
}
