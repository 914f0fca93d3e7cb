// Reads saved charts from CSV, and sets aside the rows that have a mistake.
import csv
import ./cells { Columns, MissingColumn, cell }
import ./charts { Chart, GroupName, Included, rounds_to }
import ./legacy { Width }
import ./number { Number }
import ./numerals { denotes }
import ./scale { Range, Scale }

const default_width: Width = 400

pub table Mistake      | message: Str {
  bad_scale            | "the scale has to be linear or log"
  bad_min              | "min has to be a decimal number that's within the range of a double"
  bad_max              | "max has to be a decimal number that's within the range of a double"
  reversed             | "min is above max"
  bad_width            | "the width has to be a whole number of pixels, from 1 to 2147483647"
  bad_include          | "include has to be decimal numbers within the range of a double, with spaces between"
  include_not_positive | "a logarithmic axis can't include zero or a negative value"
  bad_whole            | "whole has to be yes or no"
  whole_below_one      | "a logarithmic axis of whole numbers can't reach below 1"
  mixed_group          | "its charts differ in scale or in being whole"
}

// `group` is only there if the mistake is the group's.
pub data BadRow { line: Int, mistake: Mistake, group: GroupName? = none }
pub data Saved { charts: List<Chart>, bad_rows: List<BadRow> }

// A number that overflows a double, or vanishes in one, can't be in a chart that the C module drew.
// Refusing it also keeps a few bytes such as 1e999999999 from standing for a billion digits.
fn read_value(text: Str) -> (Number, F64)? {
  claim if result is some((value, rounded)) { denotes(text, value) and rounds_to(value, rounded) }

  (exact, float) = (try Number.read(text), try text.to_float())
  if not float.is_finite() or (float == 0.0 and not exact.is_zero()) { return none }
  (exact, float)
}

fn read_width(text: Str) -> Width? {
  if text.is_empty() { return default_width }
  (exact, _) = try read_value(text)

  // Reading drops trailing zeros, so only a fraction has decimal places left.
  if exact.exponent < 0 { return none }
  Width.of(try exact.line_up(0).to_int())
}

table read_whole(lower_case: Str) -> Bool? {
  "yes"      => true
  "no" or "" => false
  else       => none
}

// Whether there's one value for each word, which is exactly what that word stands for.
spec fn lists(words: [Str], included: [Included]) -> Bool {
  included.size == words.size and every i in 0..words.size { denotes(words[i], included[i].value) }
}

fn read_included(text: Str, scale: Scale) -> List<Included> {
  claim if succeeds { lists(text.words().list(), result) }
  claim if succeeds and scale is :log {
    every point in result { point.value.is_positive() }
  }

  var included = List<Included>()
  for written in text.words().list() {
    (value, _) = read_value(written) else fail Mistake.bad_include
    if scale is :log and not value.is_positive() { fail Mistake.include_not_positive }
    included.push(Included { written, value })
  }

  included
}

fn read_chart(row: [Text], columns: Columns, line: Int) -> Chart {
  claim if succeeds { denotes(cell(row, columns.min), result.data.low) }
  claim if succeeds { denotes(cell(row, columns.max), result.data.high) }
  claim if succeeds {
    lists(cell(row, columns.include).words().list(), result.included)
  }

  scale = Scale.from_name(cell(row, columns.scale).lower_ascii()) else fail Mistake.bad_scale
  (low, low_float) = read_value(cell(row, columns.min)) else fail Mistake.bad_min
  (high, high_float) = read_value(cell(row, columns.max)) else fail Mistake.bad_max
  if low.compare(high) > 0 { fail Mistake.reversed }
  chart = Chart(
    line,
    name: cell(row, columns.name),
    scale: scale,
    data: Range { low, high },
    floats: (low_float, high_float),
    width: read_width(cell(row, columns.width)) else fail Mistake.bad_width,
    is_whole: read_whole(cell(row, columns.whole).lower_ascii()) else fail Mistake.bad_whole,
    included: read_included(cell(row, columns.include), scale),
    group: GroupName.of(cell(row, columns.group)),
  )

  if chart.is_whole and scale is :log {
    lowest = chart.reach().low
    if lowest.is_positive() and lowest.is_below_one() { fail Mistake.whole_below_one }
  }

  chart
}

// A row with a wrong value is set aside, but text that isn't a table of charts is a failure.
pub fn read(text: Str) -> Saved {
  strict = cells.to_strict_csv(text)
  var rows = csv.reader(strict, ',')
  if not rows.next() { fail MissingColumn { name: "name" } }
  (columns, column_count) = (Columns.of(rows), rows.row.size)

  var saved = Saved { charts: [], bad_rows: [] }
  while rows.next() {
    if rows.row.size != column_count {
      fail csv.ParseError { line: rows.line, kind: :wrong_cell_count }
    }

    chart = read_chart(rows.row, columns, rows.line) catch mistake {
      saved.bad_rows.push(BadRow { line: rows.line, mistake })
      continue
    }

    saved.charts.push(chart)
  }

  saved
}
