import ./samples { range }

fn mistake_in(row: Str, last_columns: Str = "width") -> Mistake? {
  read("name,scale,min,max,{last_columns}\n{row}").bad_rows.first()?.mistake
}

test "columns are found by name, and the width is optional" {
  saved = read("Max, Min, Owner, Name, Scale\r\n2.50, 1e-3, ann,\"a, b\", LOG\r\n")
  expect saved.bad_rows.is_empty()
  expect saved.charts == [
    Chart(
      line: 2,
      name: "a, b",
      scale: :log,
      data: range("0.001", "2.5"),
      floats: (0.001, 2.5),
      width: 400,
      is_whole: false,
      included: [],
      group: none,
    ),
  ]
}

test "a wrong value is a mistake" {
  expect mistake_in("a,pie,0,1,") == :bad_scale
  expect mistake_in("a,log,{each("", "nan", "-inf", "1e-400", "-2e308")},1,") == :bad_min
  expect mistake_in("a,log,1,{each("ten", "1e309", "1e999999999")},") == :bad_max
  expect mistake_in("a,linear,1.00000000000000000001,1,") == :reversed
  expect mistake_in("a,linear,0,1,{each("0", "-4", "1.5", "2147483648")}") == :bad_width
}

type Places = Int where 0 <= it <= 30

// Writes count × 10^-places with the point moved left, and an exponent that makes up for it.
fn spelling(count: Str, places: Int, shift: Places) -> Text {
  digits = count.pad_start(places + shift, '0')
  point = digits.size - places - shift
  "{digits[..point]}.{digits[point..]}{if shift == 0 { "" } else { "e{shift}" }}"
}

test "a width goes by its exact value, however it's written" (
  pixels: u32,
  places: Places,
  shift: Places,
) {
  digits = "{pixels}{"0".repeat(places)}"
  whole = "{each("", "+", "00")}{spelling(digits, places, shift)}"
  if 1 <= pixels <= 2_147_483_647 {
    expect samples.chart("linear,0,1,{whole}").width == Int(pixels)
  } else {
    expect mistake_in("a,linear,0,1,{whole}") == :bad_width
  }

  expect mistake_in("a,linear,0,1,-{spelling(digits, places, shift)}") == :bad_width
  expect mistake_in("a,linear,0,1,{spelling("{digits}1", places + 1, shift)}") == :bad_width
}

test "the limits on a width are exact" {
  expect samples.chart("linear,0,1,{each("1.0", "0.1e1", "10E-1")}").width == 1
  expect samples.chart("linear,0,1,2.147483647e9").width == 2_147_483_647
  width = each("0.99999999999999999999", "2147483647.00000000001", "1e19", "1e308", "1e-999999999")
  expect mistake_in("a,linear,0,1,{width}") == :bad_width
}

test "the extremes of a double are allowed" {
  expect mistake_in("a,linear,-1.7976931348623157e308,5e-324,2147483647") is none
  expect mistake_in("a,linear,-0,0e999,1") is none
}

test "the rows after a bad one are still read" {
  saved = read("name,scale,min,max\n\na,log,2,1\nb,log,1,2\n")
  expect saved.bad_rows == [BadRow { line: 3, mistake: :reversed }]
  expect saved.charts.map(chart => chart.name) == ["b"]
}

test "text that isn't a table of charts is a failure" {
  expect read("name,scale,min\n") fails MissingColumn { name: "max" }
  expect read("") fails MissingColumn { name: "name" }
  expect read("name,scale,min,max\na,log,1\n") fails csv.ParseError { line: 2, .. }
}

test "a row needs a cell for each column, and no more" {
  expect read(
    "name,scale,min,max,note\n{each("a,log,1,2", "a,log,1,2,000,x")}\n"
  ) fails csv.ParseError { line: 2, kind: :wrong_cell_count }
}

test "a quote in a number makes a bad row" {
  cell = each(`1"`, `1""`, `1"2"`)
  expect mistake_in("a,linear,{cell},99,") == :bad_min
  expect mistake_in("a,linear,0,{cell},") == :bad_max
  expect mistake_in("a,linear,0,1,{cell}") == :bad_width
  expect mistake_in("a,linear,0,1,0 {cell}", "include") == :bad_include
}

test "an included value is read as min is" {
  cell = each("ten", "0 ten", "nan", "1e309", "1 1e-400", "\"1,2\"", "- 1")
  expect mistake_in("a,linear,0,1,{cell}", "include") == :bad_include
}

test "a logarithmic chart can't include zero or less, even if its data would be refused" {
  expect mistake_in("a,log,{each("1", "0", "-1")},5,{each("0", "-0", "2 -1e-9")}", "include")
    == :include_not_positive
}

test "whole is yes or no, in either case" {
  expect samples.chart("linear,0,1,,{each("yes", " YES ", "Yes")}", ["Whole "]).is_whole
  expect not samples.chart("linear,0,1,,{each("", " ", "no", "NO")}", ["whole"]).is_whole
  expect mistake_in("a,log,{each("0", "1")},1,{each("y", "true", "1", "yes no")}", "whole")
    == :bad_whole
}

test "a whole logarithmic chart can't start between 0 and 1" {
  row = each("0.5,80,yes,", "0.99999999999999999999,1,yes,", "2,80,yes,5 0.1")
  expect mistake_in("a,log,{row}", "whole,include") == :whole_below_one
  expect mistake_in("a,linear,{row}", "whole,include") is none
}

test "one that starts at zero or less is left to be refused" {
  expect mistake_in("a,log,{each("0", "-1")},0.5,yes,{each("", "0.1")}", "whole,include") is none
}
