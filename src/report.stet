// Words the report.
import printf
import ./changes { Change, Comparison }
import ./charts { Chart }
import ./drawing
import ./labels
import ./reading { BadRow }

// Says why a row was set aside.
pub fn complaint(row: BadRow) -> Text {
  group = row.group else return "line {row.line}: {row.mistake.message}"
  "line {row.line}: group {printf.replace_control_chars(group)}: {row.mistake.message}"
}

// One line that says how a chart changes.
pub fn headline(chart: Chart, comparison: Comparison) -> Text {
  change = comparison.change
  reason: Text = if change is :fixed {
    comparison.faults.map(fault => fault.description).join(", ")
  } else {
    change.description
  }

  is_crowded = comparison.after is some(axis) and axis.is_crowded
  warning = if is_crowded { "; the new labels are crowded" } else { "" }
  "{printf.replace_control_chars(chart.name)}: {change.name} ({reason}{warning})\n"
}

// What a chart asks of its axis, for the end of its data line.
fn requests(chart: Chart) -> Text {
  var text = ""
  if chart.is_whole { text.add(", whole") }
  if not chart.included.is_empty() {
    text.add(", including {chart.included.map(point => point.written).join(" ")}")
  }

  if chart.group is some(name) { text.add(", group {printf.replace_control_chars(name)}") }
  text
}

// The chart's data, and both of its axes.
pub fn details(chart: Chart, comparison: Comparison) -> Text {
  (scale, data) = (chart.scale, chart.data)
  ends = labels.usual_labels([data.low, data.high]).join(" to ")
  before: Text = if comparison.before is some(axis) {
    drawing.draw("old", scale, axis.data, axis.ticks, axis.labels, comparison.faults)
  } else {
    "  old     no usable axis\n"
  }

  after: Text = if comparison.after is some(axis) {
    drawing.draw("new", scale, data, axis.ticks, axis.labels)
  } else {
    "  new     refused\n"
  }

  "  data    {ends}, {scale.title}, {chart.width} px{requests(chart)}\n{before}{after}\n"
}

pub fn summary(changes: [Change], bad_rows: Size) -> Text {
  different = changes.count(change => change is not :same).with_commas()
  var text = "{different} of {changes.size.with_noun("chart", "charts")} would look different"

  var counts = List<Text>()
  for kind in Change.all {
    count = changes.count(change => change == kind)
    if count > 0 and kind is not :same { counts.push("{count.with_commas()} {kind.name}") }
  }

  if not counts.is_empty() { text.add(": {counts.join(", ")}") }
  if bad_rows > 0 {
    text.add("; {bad_rows.with_noun("row", "rows")} couldn't be read")
  }

  text + "\n"
}
