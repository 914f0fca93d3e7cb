// Finds a chart's cells in CSV text, without the white space around them.
import csv
import unicode
import ./padding

// Rewrites the CSV that people paste and export as the strict CSV that the csv library reads. The
// line numbers stay the same.
pub fn to_strict_csv(text: Str) -> Text {
  // This has to come first. A CR beside a comma is dropped as white space, so lines that end in
  // just a CR could run together unnoticed.
  if ends_lines_with_cr(text) { fail csv.ParseError { line: 1, kind: :bare_cr } }

  // White space before an opening quote would keep that cell from being seen as quoted.
  unpadded = padding.remove(text)

  // Strict CSV has no quote inside an unquoted cell, as in 12" pipe, so this quotes such cells.
  csv.repair(unpadded, ',', csv.Leniency { quotes: :allow_bare })
}

fn ends_lines_with_cr(text: Str) -> Bool { text.has('\r') and not text.has('\n') }

// Returns a row's cell in a column, or an empty one if the file has no such column.
//
// White space is dropped twice. What's outside a cell's quotes has to go before the text is split
// into cells, and what's just inside them can only go here, once the quotes are off.
pub fn cell(row: [Text], column: Size?) -> Str {
  claim result == if column is some(at) { unicode.trim(row[at]) } else { "" }

  at = column else return ""
  unicode.trim(row[at])
}

// Where each of a chart's cells is in a row.
pub data Columns {
  name: Size,
  scale: Size,
  min: Size,
  max: Size,
  width: Size?,
  whole: Size?,
  include: Size?,
  group: Size?,
}

pub data MissingColumn { name: Text }

// Only a column that's looked for has to have a name of its own.
fn find_column(header: csv.Reader, name: Str) -> Size? {
  names = List.filled_by(header.row.size, at => cell(header.row, at).lower_ascii())
  if names.count(other => other == name) > 1 {
    fail csv.ParseError { line: header.line, kind: :duplicate_column }
  }

  names.find(name)
}

fn required_column(header: csv.Reader, name: Str) -> Size {
  find_column(header, name) else fail MissingColumn { name }
}

pub fn Columns.of(header: csv.Reader) -> Columns {
  Columns {
    name: required_column(header, "name"),
    scale: required_column(header, "scale"),
    min: required_column(header, "min"),
    max: required_column(header, "max"),
    width: find_column(header, "width"),
    whole: find_column(header, "whole"),
    include: find_column(header, "include"),
    group: find_column(header, "group"),
  }
}
