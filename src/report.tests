import ./samples { chart, compared }

fn headline_of(row: Str) -> Text { headline(chart(row), compared(chart(row))) }

test "a headline names the faults that are fixed" {
  expect headline_of("linear,2000000,2000002,160")
    == "sample: fixed (repeated labels, label doesn't match its tick)\n"
}

test "a headline warns of crowded labels" {
  expect headline_of("linear,0,1,5").ends_with("; the new labels are crowded)\n")
}

test "a name can't add lines to the report" {
  odd = reading.read("name,scale,min,max\n\"a\nb\u{1b}\",linear,0,97").charts[0]
  expect headline(odd, compared(odd)) == "a\u{fffd}b\u{fffd}: same (nothing changes)\n"
}

test "the summary counts each kind of change" {
  expect summary([], 0) == "0 of 0 charts would look different\n"
  expect summary(List.filled(1000, Change.fixed), 0)
    == "1,000 of 1,000 charts would look different: 1,000 fixed\n"
  expect summary([:same], 1) == "0 of 1 chart would look different; 1 row couldn't be read\n"
  expect summary([:rescaled, :same, :fixed, :rescaled], 0)
    == "3 of 4 charts would look different: 1 fixed, 2 rescaled\n"
}

test "an axis that can't be drawn gets a word in its place" {
  negative = chart("log,-2,-1,400")
  expect details(negative, compared(negative))
    == "  data    -2 to -1, logarithmic, 400 px\n  old     no usable axis\n  new     refused\n\n"
}
