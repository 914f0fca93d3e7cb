import ./samples { range }

fn mistake_in(row: Str, last_columns: Str = "width") -> Mistake? {
  read("name,scale,min,max,{last_columns}\n{row}").bad_rows.first()?.mistake
}

test "columns are found by name, and the width is optional" {
  saved = read("Max, Min, Owner, Name, Scale\r\n2.50, 1e-3, ann,\"a, b\", LOG\r\n")
  expect saved.bad_rows.is_empty()
  expect saved.charts == [
    Chart(
      line: 2,
      name: "a, b",
      scale: :log,
      data: range("0.001", "2.5"),
      floats: (0.001, 2.5),
      width: 400,
      is_whole: false,
      included: [],
      group: "",
    ),
  ]
}

test "a wrong value is a mistake" {
  expect mistake_in("a,pie,0,1,") == :bad_scale
  expect mistake_in("a,log,{each("", "nan", "-inf", "1e-400", "-2e308")},1,") == :bad_min
  expect mistake_in("a,log,1,{each("ten", "1e309", "1e999999999")},") == :bad_max
  expect mistake_in("a,linear,1.00000000000000000001,1,") == :reversed
  expect mistake_in("a,linear,0,1,{each("0", "-4", "1.5", "2147483648")}") == :bad_width
}

type Places = Int where 0 <= it <= 30

// Writes count × 10^-places with the point moved left, and an exponent that makes up for it.
fn spelling(count: Str, places: Int, shift: Places) -> Text {
  digits = count.pad_start(places + shift, '0')
  point = digits.size - places - shift
  "{digits[..point]}.{digits[point..]}{if shift == 0 { "" } else { "e{shift}" }}"
}

test "a width goes by its exact value, however it's written" (
  pixels: u32,
  places: Places,
  shift: Places,
) {
  digits = "{pixels}{"0".repeat(places)}"
  whole = "{each("", "+", "00")}{spelling(digits, places, shift)}"
  if 1 <= pixels <= 2_147_483_647 {
    expect samples.chart("linear,0,1,{whole}").width == Int(pixels)
  } else {
    expect mistake_in("a,linear,0,1,{whole}") == :bad_width
  }

  expect mistake_in("a,linear,0,1,-{spelling(digits, places, shift)}") == :bad_width
  expect mistake_in("a,linear,0,1,{spelling("{digits}1", places + 1, shift)}") == :bad_width
}

test "the limits on a width are exact" {
  expect samples.chart("linear,0,1,{each("1.0", "0.1e1", "10E-1")}").width == 1
  expect samples.chart("linear,0,1,2.147483647e9").width == 2_147_483_647
  width = each("0.99999999999999999999", "2147483647.00000000001", "1e19", "1e308", "1e-999999999")
  expect mistake_in("a,linear,0,1,{width}") == :bad_width
}

test "the extremes of a double are allowed" {
  expect mistake_in("a,linear,-1.7976931348623157e308,5e-324,2147483647") is none
  expect mistake_in("a,linear,-0,0e999,1") is none
}

test "the rows after a bad one are still read" {
  saved = read("name,scale,min,max\n\na,log,2,1\nb,log,1,2\n")
  expect saved.bad_rows == [BadRow { line: 3, mistake: :reversed }]
  expect saved.charts.map(chart => chart.name) == ["b"]
}

test "text that isn't a table of charts is a failure" {
  expect read("name,scale,min\n") fails MissingColumn { name: "max" }
  expect read("") fails MissingColumn { name: "name" }
  expect read("name,scale,min,max\na,log,1\n") fails csv.ParseError { line: 2, .. }
}

test "columns that aren't used may share a name" {
  saved = read("name,note,scale,min,max,{each("note", " Note")}\na,x,log,1,2,y\n")
  expect saved == read("name,scale,min,max\na,log,1,2\n")
}

type OtherName = note | owner | minimum
data OtherColumn { name: OtherName?, is_upper_case: Bool, place: u8, value: i8 }

test "other columns make no difference, wherever they are" (others: List<OtherColumn>) {
  var names: List<Text> = ["name", "scale", "min", "max", "width"]
  var cells: List<Text> = ["a", "log", "1", "2", "300"]
  plain = read("{names.join(",")}\n{cells.join(",")}")
  for other in others {
    name = other.name?.name else ""
    at = Int(other.place) % (names.size + 1)
    names.insert(at, if other.is_upper_case { name.upper_ascii() } else { name })
    cells.insert(at, "{other.value}")
  }

  expect plain.charts.size == 1
  expect read("{names.join(",")}\n{cells.join(",")}") == plain
}

test "a column that's used can't be there twice" {
  expect read(
    "name,scale,min,max,width,{each("name", "scale", "min", " Max", "WIDTH")}\n"
  ) fails csv.ParseError { line: 1, kind: :duplicate_column }
}

test "a row needs a cell for each column, and no more" {
  expect read(
    "name,scale,min,max,note\n{each("a,log,1,2", "a,log,1,2,000,x")}\n"
  ) fails csv.ParseError { line: 2, kind: :wrong_cell_count }
}

test "spaces around a quoted cell are dropped too" {
  (start, before, after) = (each("", "\u{feff}"), each("", " ", "\t"), each("", "  "))
  header = "{start}{before}\"name\"{after},scale,min,max"
  row = "{before}\"a, b\"{after},log,1,{before}\"2\"{after}"
  expect read("{header}\n{row}{each("", "\n", "\r\n")}")
    == read("name,scale,min,max\n\"a, b\",log,1,2")
}

// Unicode's White_Space characters, apart from the line feed, which ends a row.
const spaces = "\t\u{b}\u{c}\r \u{85}\u{a0}\u{1680}\u{2000}\u{2001}\u{2002}\u{2003}\u{2004}\u{2005}"
  + "\u{2006}\u{2007}\u{2008}\u{2009}\u{200a}\u{2028}\u{2029}\u{202f}\u{205f}\u{3000}"

// The cells of a header and a row, with every column that's used.
fn full_table() -> List<Text> {
  [
    "name", "scale", "min", "max", "width", "whole", "include", "group", "a b", "log", "1", "2",
    "300", "yes", "3 4", "G",
  ]
}

fn read_table(cells: [Text]) -> Saved { read("{cells[..8].join(",")}\n{cells[8..].join(",")}") }

test "each kind of space is dropped from each cell, inside or outside any quotes" {
  var cells = full_table()
  (at, space) = (each(0..cells.size), each(spaces.char_list()))
  padded = "{space}{cells[at]}{space}"
  cells[at] = each(padded, "\"{padded}\"", "{space}\"{cells[at]}\"{space}")
  expect read_table(cells).charts.size == 1
  expect read_table(cells) == read_table(full_table())
}

type SpaceIndex = Int where 0 <= it < 24
type CellIndex = Int where 0 <= it < 16
type Padding = before(SpaceIndex) | after(SpaceIndex) | quotes

test "spaces at the ends of cells make no difference, in any mix" (
  steps: List<(CellIndex, Padding)>,
) {
  var cells = full_table()
  for (at, padding) in steps {
    cell = cells[at]
    cells[at] = match padding {
      :before(i) => "{spaces.char_list()[i]}{cell}"
      :after(i) => "{cell}{spaces.char_list()[i]}"
      :quotes => if cell.has('"') { cell } else { "\"{cell}\"" }
    }
  }

  expect read_table(cells) == read_table(full_table())
}

test "a line of only spaces isn't skipped as an empty one is" {
  space = each(spaces.char_list())
  text = "name,scale,min,max\n{space} {each("", "\n", "\r\n")}"
  if space == '\r' {
    expect read(text) fails csv.ParseError { line: 2, kind: :bare_cr }
  } else {
    expect read(text) fails csv.ParseError { line: 2, kind: :wrong_cell_count }
  }
}

test "a CR doesn't end a line by itself" {
  last = each("", ",")
  expect read("name,scale,min,max{last}\ra,log,1,2{last}\r") fails csv.ParseError {
    line: 1,
    kind: :bare_cr,
  }

  expect read("name,scale,min,max\na,log,1,2\rb,log,1,2\n") fails csv.ParseError {
    line: 2,
    kind: :bare_cr,
  }
}

table Piece      | text: Str {
  letter         | "a"
  quote          | "\""
  space          | " "
  no_break_space | "\u{a0}"
  comma          | ","
  line_break     | "\n"
}

// Only puts quotes around a cell that couldn't be read without them.
fn as_cell(text: Str) -> Text {
  needs_quotes = unicode.trim(text).starts_with("\"") or text.has(',') or text.has('\n')
  if needs_quotes { "\"{text.replace("\"", "\"\"")}\"" } else { text }
}

test "names are read as they're written, wherever they have quotes" (drawn: List<List<Piece>>) {
  names = drawn.map(pieces => pieces.map(piece => piece.text).join(""))
  rows = names.map(name => "{as_cell(name)},log,1,2,\u{a0}{as_cell(name)}\u{a0}\n")
  saved = read("name,scale,min,max,group\n{rows.join("")}")
  expect saved.charts.size == names.size
  for i, chart in saved.charts {
    expect chart.name == unicode.trim(names[i]) and chart.group == chart.name
  }
}

test "a quote in a number makes a bad row" {
  cell = each(`1"`, `1""`, `1"2"`)
  expect mistake_in("a,linear,{cell},99,") == :bad_min
  expect mistake_in("a,linear,0,{cell},") == :bad_max
  expect mistake_in("a,linear,0,1,{cell}") == :bad_width
  expect mistake_in("a,linear,0,1,0 {cell}", "include") == :bad_include
}

test "text after a closing quote is malformed, and lines are counted as written" {
  expect read(
    "name,scale,min,max\n \"a\nb\" ,log,1,2\n{each(`"a" b`, `"a" "b"`, "\u{a0}\"a\"\u{a0}b")},log,1,2\n"
  ) fails csv.ParseError { line: 4, .. }
}

test "an included value is read as min is" {
  cell = each("ten", "0 ten", "nan", "1e309", "1 1e-400", "\"1,2\"", "- 1")
  expect mistake_in("a,linear,0,1,{cell}", "include") == :bad_include
}

test "a logarithmic chart can't include zero or less, even if its data would be refused" {
  expect mistake_in("a,log,{each("1", "0", "-1")},5,{each("0", "-0", "2 -1e-9")}", "include")
    == :include_not_positive
}

test "whole is yes or no, in either case" {
  expect samples.chart("linear,0,1,,{each("yes", " YES ", "Yes")}", ["Whole "]).is_whole
  expect not samples.chart("linear,0,1,,{each("", " ", "no", "NO")}", ["whole"]).is_whole
  expect mistake_in("a,log,{each("0", "1")},1,{each("y", "true", "1", "yes no")}", "whole")
    == :bad_whole
}

test "a whole logarithmic chart can't start between 0 and 1" {
  row = each("0.5,80,yes,", "0.99999999999999999999,1,yes,", "2,80,yes,5 0.1")
  expect mistake_in("a,log,{row}", "whole,include") == :whole_below_one
  expect mistake_in("a,linear,{row}", "whole,include") is none
}

test "one that starts at zero or less is left to be refused" {
  expect mistake_in("a,log,{each("0", "-1")},0.5,yes,{each("", "0.1")}", "whole,include") is none
}
