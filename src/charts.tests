import ./samples { range }

fn reach_with(cell: Str) -> Range { samples.chart("linear,35,97,,{cell}", [" Include"]).reach() }

test "the data is stretched to take in the included values, in any order" {
  expect reach_with(each("", "  ", "50", "97.0 35")) == range("35", "97")
  expect reach_with(each("0", "-0")) == range("0", "97")
  expect reach_with(each("-5 50 120", " 1.2e2   -5\t50 ")) == range("-5", "120")
}
