// These tests call the real C code, and record the faults that the team sees in its charts.

fn labels(ticks: [FloatTick]) -> Text { ticks.map(tick => tick.label).join(" ") }

test "a label is as wide as its glyphs" {
  expect Font.label_widths(["", "200", "-1.5e+06"]) == [0, 18, 43]
}

test "ordinary ranges get round ticks" {
  expect labels(FloatTicks.linear(0.0, 97.0, 400)) == "0 20 40 60 80 100"
  expect labels(FloatTicks.logarithmic(3.0, 900.0, 400)) == "1 10 100 1000"
}

test "ticks are thinned out when their labels don't fit" {
  expect labels(FloatTicks.linear(0.0, 40000.0, 100)) == "0 20000 40000"
  expect labels(FloatTicks.linear(0.0, 40000.0, 60)) == "0 50000"
}

test "labels repeat when they need more than six digits" {
  expect labels(FloatTicks.linear(2000000.0, 2000002.0, 160)) == "2e+06 2e+06 2e+06"
}

test "rounding errors add up to a negative zero" {
  expect labels(FloatTicks.linear(-1.0, 0.0, 800)).contains("-0.0")
}

test "the top tick can be lost" {
  expect labels(FloatTicks.linear(1.0, 1.5, 400)) == "1.0 1.1 1.2 1.3 1.4"
  expect labels(FloatTicks.logarithmic(1.0, 90000.0, 100)) == "1 100 10000"
}

test "a logarithmic axis leaves out zero without saying so" {
  expect labels(FloatTicks.logarithmic(0.0, 1000.0, 400)) == "1 10 100 1000"
}

test "no floats crash it" (min: F64, max: F64, width: Width) {
  expect FloatTicks.linear(min, max, width).size <= 32
  expect FloatTicks.logarithmic(min, max, width).size <= 32
}
