// Helpers for writing numbers, ranges and charts in tests.
import ./changes { Comparison }
import ./charts { Chart }
import ./groups { Grouped }
import ./number { Number }
import ./reading
import ./scale { Range }

pub fn exact(text: Str) -> Number { Number.read(text) else panic("a sample is a number") }

pub fn range(low: Str, high: Str) -> Range { Range { low: exact(low), high: exact(high) } }

// Generated data. The offset makes ranges that are narrow for their size.
pub data Sample { a: i16, a_exponent: i8, b: i16, b_exponent: i8, offset: Int? }

pub fn Sample.range(self) -> Range {
  (a, b) = if @offset is some(offset) {
    start = Number(offset, @a_exponent)
    (start, start.minus(Number(@b, @a_exponent)))
  } else {
    (Number(@a, @a_exponent), Number(@b, @b_exponent))
  }

  if a.compare(b) <= 0 { Range { low: a, high: b } } else { Range { low: b, high: a } }
}

// Reads a row such as "linear,0,97,400", which goes on with a cell for each of `more_columns`.
pub fn chart(row: Str, more_columns: [Str] = []) -> Chart {
  var header = "name,scale,min,max,width"
  for column in more_columns { header.add(",{column}") }
  saved = reading.read("{header}\nsample,{row}") catch _ { panic("a sample is CSV") }
  saved.charts[0]
}

// Compares a chart's axes, as if it were alone in its file.
pub fn compared(alone: Chart) -> Comparison {
  changes.compare(alone, Grouped.of(reading.Saved { charts: [alone], bad_rows: [] }).axis_of(0))
}
