// Drops the white space around the cells of CSV text. The csv library can only drop spaces and tabs
// from around a quoted cell, and Unicode has many other kinds.
import unicode

const byte_order_mark = "\u{feff}"
const cell_ends = ascii_set(",\n")

// Returns the size of the cell that this text starts with, including its spaces and quotes.
fn cell_size(text: Str) -> Size {
  unquoted_size = text.bytes.find_in(cell_ends) else return text.size
  if not unicode.trim(text[..unquoted_size]).starts_with("\"") { return unquoted_size }

  var is_in_quotes = false
  for i, c in text.bytes {
    if c == '"' { is_in_quotes = not is_in_quotes }
    if cell_ends.has(c) and not is_in_quotes { return i }
  }

  text.size
}

// What's between a cell's quotes stays as it is, and so do the line numbers.
pub fn remove(text: Str) -> Text {
  var rest = text.trim_prefix(byte_order_mark), is_first_cell = true
  var trimmed: Text = text[..text.size - rest.size]
  while not rest.is_empty() {
    size = cell_size(rest)
    (cell, end) = (unicode.trim(rest[..size]), rest[size..].first_bytes(1))
    is_last_cell = end != ","

    // A line of only spaces is a row, and mustn't become an empty line, which would be skipped.
    trimmed.add(
      if is_first_cell and is_last_cell and cell.is_empty() { rest[..size] } else { cell }
    )
    trimmed.add(end)
    rest = rest[size + end.size..]
    is_first_cell = is_last_cell
  }

  trimmed
}
