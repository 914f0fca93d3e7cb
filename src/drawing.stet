// Draws an axis as text: a bar for the data, a rule with its ticks, and their labels.
import ./number { Number }
import ./old_axis { Fault }
import ./scale { Range, Scale }

// Every axis is drawn at one length, which most counts of intervals divide evenly.
const rule_columns = 60
const left_margin = 10

// Writes text at a column, which has to be at or after the end of the line.
fn put(edit line: Text, column: Int, text: Str) {
  line.add(" ".repeat(column - line.size))
  line.add(text)
}

// A value that's off the axis is drawn at its end.
fn column_of(scale: Scale, ends: Range, value: Number) -> Int {
  (scale.position(ends, value) * F64(rule_columns)).round().to_int_clamped(0, rule_columns)
}

fn bar(title: Str, first: Int, last: Int, faults: [Fault]) -> Text {
  var line = "  {title}"
  before = if faults.has(:off_bottom) { "<<" } else { "" }
  after = if faults.has(:off_top) { ">>" } else { "" }
  put(edit line, left_margin + first - before.size, "{before}{"#".repeat(last - first + 1)}{after}")
  line
}

fn rule(columns: [Int]) -> Text {
  var line = " ".repeat(left_margin)
  for column in 0..=rule_columns {
    line.push(if columns.has(column) { '+' } else { '-' })
  }

  line
}

// Centers each label under its tick, on the first line that has room for it.
fn label_lines(columns: [Int], labels: [Text]) -> List<Text> {
  var lines = List<Text>()
  for i, label in labels {
    start = max(left_margin + columns[i] - label.size / 2, 2)
    row = lines.find_where(line => line.size < start) else lines.size
    if row == lines.size { lines.push("") }
    put(edit lines[row], start, label)
  }

  lines
}

pub fn draw(
  title: Str,
  scale: Scale,
  data: Range,
  ticks: [Number],
  labels: [Text],
  faults: [Fault] = [],
) -> Text {
  ends = Range.of_ticks(ticks)
  columns = ticks.map(tick => column_of(scale, ends, tick))
  (first, last) = (column_of(scale, ends, data.low), column_of(scale, ends, data.high))
  var lines: List<Text> = [bar(title, first, last, faults), rule(columns)]
  lines.append(label_lines(columns, labels))
  lines.join("\n") + "\n"
}
