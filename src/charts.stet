// Reads saved charts from CSV.
import csv
import ./legacy { Width }
import ./number { Number }
import ./numerals { denotes }
import ./scale { Range, Scale }

const default_width: Width = 400
const required_columns: List<Text> = ["name", "scale", "min", "max"]

// `floats` has the ends of the data as the C module gets them.
pub data Chart { name: Text, scale: Scale, data: Range, floats: (F64, F64), width: Width }

pub table Mistake | message: LogLine {
  bad_scale       | "the scale has to be linear or log"
  bad_min         | "min has to be a decimal number that's within the range of a double"
  bad_max         | "max has to be a decimal number that's within the range of a double"
  reversed        | "min is above max"
  bad_width       | "the width has to be a whole number of pixels, from 1 to 2147483647"
}

pub data BadRow { line: Int, mistake: Mistake }
pub data Saved { charts: List<Chart>, bad_rows: List<BadRow> }
pub data MissingColumn { name: Text }

// A number that overflows a double, or vanishes in one, can't be in a chart that the C module drew.
// Refusing it also keeps a few bytes such as 1e999999999 from standing for a billion digits.
fn read_value(text: Str) -> (Number, F64)? {
  (exact, float) = (try Number.read(text), try text.to_float())
  if not float.is_finite() or (float == 0.0 and not exact.is_zero()) { return none }
  (exact, float)
}

fn read_width(text: Str) -> Width? {
  if text.is_empty() { default_width } else { Width.of(try text.to_int()) }
}

fn cell(row: csv.Reader, column: Str) -> Text {
  (row.get(column) else panic("the header has the required columns")).trim()
}

fn read_chart(row: csv.Reader) -> Chart {
  claim if succeeds { denotes(cell(row, "min"), result.data.low) }
  claim if succeeds { denotes(cell(row, "max"), result.data.high) }

  scale = Scale.from_name(cell(row, "scale").lower_ascii()) else fail Mistake.bad_scale
  (low, low_float) = read_value(cell(row, "min")) else fail Mistake.bad_min
  (high, high_float) = read_value(cell(row, "max")) else fail Mistake.bad_max
  if low.compare(high) > 0 { fail Mistake.reversed }
  width = read_width((row.get("width") else "").trim()) else fail Mistake.bad_width
  Chart {
    name: cell(row, "name"),
    scale,
    data: Range { low, high },
    floats: (low_float, high_float),
    width,
  }
}

// A row with a wrong value is set aside, but text that isn't a table of charts is a failure.
pub fn read(text: Str) -> Saved {
  var rows = csv.named_reader(text, ',')
  rows.rename_columns(name => name.trim().lower_ascii())
  for name in required_columns {
    if not rows.names.has(name) { fail MissingColumn { name } }
  }

  var saved = Saved { charts: [], bad_rows: [] }
  while rows.next() {
    chart = read_chart(rows) catch mistake {
      saved.bad_rows.push(BadRow { line: rows.line, mistake })
      continue
    }

    saved.charts.push(chart)
  }

  saved
}
