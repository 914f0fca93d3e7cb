// These tests read whole files, since a cell is found in several steps.
import ./charts { GroupName }
import ./reading { Saved, read }

test "columns that aren't used may share a name" {
  saved = read("name,note,scale,min,max,{each("note", " Note")}\na,x,log,1,2,y\n")
  expect saved == read("name,scale,min,max\na,log,1,2\n")
}

type OtherName = note | owner | minimum
data OtherColumn { name: OtherName?, is_upper_case: Bool, place: u8, value: i8 }

test "other columns make no difference, wherever they are" (others: List<OtherColumn>) {
  var names: List<Text> = ["name", "scale", "min", "max", "width"]
  var cells: List<Text> = ["a", "log", "1", "2", "300"]
  plain = read("{names.join(",")}\n{cells.join(",")}")
  for other in others {
    name = other.name?.name else ""
    at = Int(other.place) % (names.size + 1)
    names.insert(at, if other.is_upper_case { name.upper_ascii() } else { name })
    cells.insert(at, "{other.value}")
  }

  expect plain.charts.size == 1
  expect read("{names.join(",")}\n{cells.join(",")}") == plain
}

test "a column that's used can't be there twice" {
  expect read(
    "name,scale,min,max,width,{each("name", "scale", "min", " Max", "WIDTH")}\n"
  ) fails csv.ParseError { line: 1, kind: :duplicate_column }
}

test "spaces around a quoted cell are dropped" {
  (start, before, after) = (each("", "\u{feff}"), each("", " ", "\t"), each("", "  "))
  header = "{start}{before}\"name\"{after},scale,min,max"
  row = "{before}\"a, b\"{after},log,1,{before}\"2\"{after}"
  expect read("{header}\n{row}{each("", "\n", "\r\n")}")
    == read("name,scale,min,max\n\"a, b\",log,1,2")
}

// Unicode's White_Space characters, apart from the line feed, which ends a row.
const spaces = "\t\u{b}\u{c}\r \u{85}\u{a0}\u{1680}\u{2000}\u{2001}\u{2002}\u{2003}\u{2004}\u{2005}"
  + "\u{2006}\u{2007}\u{2008}\u{2009}\u{200a}\u{2028}\u{2029}\u{202f}\u{205f}\u{3000}"

// The cells of a header and a row, with every column that's used.
fn full_table() -> List<Text> {
  [
    "name", "scale", "min", "max", "width", "whole", "include", "group", "a b", "log", "1", "2",
    "300", "yes", "3 4", "G",
  ]
}

fn read_table(cells: [Text]) -> Saved { read("{cells[..8].join(",")}\n{cells[8..].join(",")}") }

test "each kind of space is dropped from each cell, inside or outside any quotes" {
  var cells = full_table()
  (at, space) = (each(0..cells.size), each(spaces.char_list()))
  padded = "{space}{cells[at]}{space}"
  cells[at] = each(padded, "\"{padded}\"", "{space}\"{cells[at]}\"{space}")
  expect read_table(cells).charts.size == 1
  expect read_table(cells) == read_table(full_table())
}

type SpaceIndex = Int where 0 <= it < 24
type CellIndex = Int where 0 <= it < 16
type Padding = before(SpaceIndex) | after(SpaceIndex) | quotes

test "spaces at the ends of cells make no difference, in any mix" (
  steps: List<(CellIndex, Padding)>,
) {
  var cells = full_table()
  for (at, padding) in steps {
    cell = cells[at]
    cells[at] = match padding {
      :before(i) => "{spaces.char_list()[i]}{cell}"
      :after(i) => "{cell}{spaces.char_list()[i]}"
      :quotes => if cell.has('"') { cell } else { "\"{cell}\"" }
    }
  }

  expect read_table(cells) == read_table(full_table())
}

test "a line of only spaces isn't skipped as an empty one is" {
  space = each(spaces.char_list())
  text = "name,scale,min,max\n{space} {each("", "\n", "\r\n")}"
  if space == '\r' {
    expect read(text) fails csv.ParseError { line: 2, kind: :bare_cr }
  } else {
    expect read(text) fails csv.ParseError { line: 2, kind: :wrong_cell_count }
  }
}

test "a CR doesn't end a line by itself" {
  last = each("", ",")
  expect read("name,scale,min,max{last}\ra,log,1,2{last}\r") fails csv.ParseError {
    line: 1,
    kind: :bare_cr,
  }

  expect read("name,scale,min,max\na,log,1,2\rb,log,1,2\n") fails csv.ParseError {
    line: 2,
    kind: :bare_cr,
  }
}

table Piece      | text: Str {
  letter         | "a"
  quote          | "\""
  space          | " "
  no_break_space | "\u{a0}"
  comma          | ","
  line_break     | "\n"
}

// Only puts quotes around a cell that couldn't be read without them.
fn as_cell(text: Str) -> Text {
  needs_quotes = unicode.trim(text).starts_with("\"") or text.has(',') or text.has('\n')
  if needs_quotes { "\"{text.replace("\"", "\"\"")}\"" } else { text }
}

test "names are read as they're written, wherever they have quotes" (drawn: List<List<Piece>>) {
  names = drawn.map(pieces => pieces.map(piece => piece.text).join(""))
  rows = names.map(name => "{as_cell(name)},log,1,2,\u{a0}{as_cell(name)}\u{a0}\n")
  saved = read("name,scale,min,max,group\n{rows.join("")}")
  expect saved.charts.size == names.size
  for i, chart in saved.charts {
    expect chart.name == unicode.trim(names[i]) and chart.group == GroupName.of(chart.name)
  }
}

test "text after a closing quote is malformed, and lines are counted as written" {
  expect read(
    "name,scale,min,max\n \"a\nb\" ,log,1,2\n{each(`"a" b`, `"a" "b"`, "\u{a0}\"a\"\u{a0}b")},log,1,2\n"
  ) fails csv.ParseError { line: 4, .. }
}
