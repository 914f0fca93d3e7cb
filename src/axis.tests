// These tests measure labels with the real C code.
import ./samples { Sample, range }

fn chosen(
  scale: Scale,
  low: Str,
  high: Str,
  width: Width,
  is_whole: Bool = false,
  style: Style = :usual,
) -> Text {
  choose(scale, range(low, high), width, is_whole, style).labels.join(" ")
}

test "round steps are preferred, unless they waste too much room" {
  expect chosen(:linear, "0", "97", 400) == "0 20 40 60 80 100"
  expect chosen(:linear, "0", "101", 400) == "0 20 40 60 80 100 120"
  expect chosen(:linear, "0", "125", 400) == "0 25 50 75 100 125"
}

test "a longer axis has more ticks, up to about ten" {
  expect chosen(:linear, "0", "100", 160) == "0 50 100"
  expect chosen(:linear, "0", "100", each(800, 2_147_483_647)) == "0 10 20 30 40 50 60 70 80 90 100"
}

test "the ranges that floats got wrong" {
  expect chosen(:linear, "1", "1.5", 400) == "1.0 1.1 1.2 1.3 1.4 1.5"
  expect chosen(:linear, "-1", "0", 400) == "-1.0 -0.8 -0.6 -0.4 -0.2 0.0"
  expect chosen(:linear, "2000000", "2000002", 160) == "2000000 2000001 2000002"
  expect chosen(:linear, "0", "0.30000000000000004", 240) == "0.0 0.1 0.2 0.3 0.4"
  expect chosen(:linear, "-1.7e308", "1.7e308", 320) == "-2e308 -1e308 0 1e308 2e308"
}

test "wide labels get fewer ticks" {
  expect chosen(:linear, "0", "4", 320) == "0 1 2 3 4"
  expect chosen(:linear, "20000000000000000", "20000000000000004", 320)
    == "20000000000000000 20000000000000002 20000000000000004"
}

test "an axis with no room still includes the data, and says that it's crowded" {
  cramped = choose(:linear, range("1000", "2000"), 10)
  expect cramped.labels == ["1000", "2000"] and cramped.is_crowded
  expect not choose(:linear, range("1000", "2000"), 40).is_crowded
}

test "a step that's longer than the data is used if that lets the labels fit" {
  expect chosen(:linear, "6", "14", 28) == "0 20"
  expect chosen(:linear, "14", "23", 24) == "0 25"
  expect chosen(:log, "107", "115", 45) == "100 120"
  expect chosen(:log, "5e6", "5e15", 53) == "1 1e20"
}

test "labels may be exactly 8 pixels apart, but no closer" {
  // The label 0 is 6 pixels wide, and 20 is 12.
  expect not choose(:linear, range("0", "20"), 17).is_crowded
  expect choose(:linear, range("0", "20"), 16).is_crowded
}

test "labels that are exactly 8 pixels apart fit on an axis of ten intervals" {
  // Most of these labels are 60 pixels wide.
  data = range("2000000000", "2000000010")
  expect choose(:linear, data, 680).ticks.size == 11
  expect choose(:linear, data, 679).ticks.size == 6
}

test "exactly three quarters of an axis may be unused, if that lets the labels fit" {
  expect chosen(:linear, "9", "14", 18) == "0 20"
  expect chosen(:log, "7e39", "7e64", 45) == "1 1e100"
  expect choose(:log, range("7.1e39", "7e64"), 45).is_crowded
}

test "the data isn't squeezed to make room for labels" {
  expect chosen(:log, "1.000000001", "1.000000002", 30) == "1.000000001 1.000000002"
}

test "logarithmic axes" {
  expect chosen(:log, "1", "90000", 400) == "1 10 100 1000 10000 100000"
  expect chosen(:log, "2", "90", 400) == "2 5 10 20 50 100"
  expect chosen(:log, "41", "47", 400) == "41 42 43 44 45 46 47"
  expect chosen(:log, "1e-9", "1e9", 480) == "1e-9 1e-6 1e-3 1 1e3 1e6 1e9"
}

test "a logarithmic axis is refused for zero or a negative value" {
  expect choose(
    :log,
    range(each("0", "-0", "-1e-300", "-5"), each("0", "10")),
    400,
  ) fails NotPositive {}
}

test "any other data gets an axis" (scale: Scale, sample: Sample, width: Width) {
  data = sample.range()
  if scale is :log and not data.low.is_positive() { return }
  ticks = choose(scale, data, width).ticks
  expect 2 <= ticks.size <= 20
  for i in 1..ticks.size { expect ticks[i - 1].compare(ticks[i]) < 0 }
}

test "a whole chart gets the best axis of whole numbers" {
  expect chosen(:linear, "0", "3", 400, is_whole: true) == "0 1 2 3"
  expect chosen(:linear, "0", "125", 400, is_whole: true) == "0 25 50 75 100 125"
  expect chosen(:linear, "0.2", "2.7", 400, is_whole: true) == "0 1 2 3"
  expect chosen(:linear, "5.301", "5.302", 400, is_whole: true) == "5 6"
  expect chosen(:linear, "-1e-300", "1e-300", 400, is_whole: true) == "-1 0 1"
  expect chosen(:linear, "4.99", "5.01", 400, is_whole: true) == "4 5 6"
  expect chosen(:linear, "4.9", "5.1", 20, is_whole: true) == "4 6"
  expect chosen(:linear, "1000.3", "1000.4", 20, is_whole: true) == "1000 1001"
  expect chosen(:log, "1", "3", 400, is_whole: true) == "1 2 3"
  expect chosen(:log, "41.2", "41.7", 400, is_whole: true) == "41 42"
}

test "flat data on a whole axis" {
  expect chosen(:linear, "5.37", "5.37", each(1, 400), is_whole: true) == "5 6"
  expect chosen(:linear, "-0.5", "-0.5", 400, is_whole: true) == "-1 0"
  expect chosen(:linear, "5.00", "5.00", 400, is_whole: true) == "4 5 6"
  expect chosen(:linear, "100", "100", 400, is_whole: true) == "0 100 200"
  expect chosen(:log, "1", "1.0", each(1, 14, 400), is_whole: true) == "1 10"
  expect chosen(:log, "10", "10", 400, is_whole: true) == "1 10 100"
}

test "a crowded axis that's already whole stays, though 5 and 6 would fit" {
  expect chosen(:log, "5.37", "5.37", 14) == "1 10"
  expect chosen(:log, "5.37", "5.37", 14, is_whole: true) == "1 10"
}

test "among whole axes that are mostly unused, the fewest overlaps come before the shortest" {
  expect chosen(:log, "40.4", "40.5", 20, is_whole: true) == "40 41"
  expect chosen(:log, "40.4", "40.5", 19, is_whole: true) == "1 100"
  expect chosen(:log, "40.4", "40.5", 1, is_whole: true) == "40 41"
}

test "those that leave as much unused are weighed as usual" {
  expect chosen(:log, "40.95", "41.05", 400, is_whole: true) == "40 41 42"
  expect chosen(:log, "40.95", "41.05", 25, is_whole: true) == "40 42"
}

type Zeros = Int where 0 <= it <= 40
type Hundredths = Int where 0 <= it <= 99

// The data starts within 1 of a round number, where a longer axis would be rounder.
test "with room for labels, very narrow whole data gets the nearest whole numbers" (
  scale_up: Zeros,
  round: u8,
  start: Hundredths,
  narrowing: Zeros,
) {
  whole = Number(Int(round) + 2, scale_up).minus(Number(each(0, 1), 0))
  low = whole.minus(Number(-start, -2))
  data = Range { low, high: low.minus(Number(-1, -2 - narrowing)) }
  ticks = choose(:log, data, 2_147_483_647, is_whole: true).ticks
  expect ticks.size == 2 and ticks[0].compare(whole) == 0
  expect ticks[1].minus(whole).compare(Number(1, 0)) == 0
}

fn has_no_fraction(value: Number) -> Bool {
  value.steps_below(Number(1, 0)) == value.steps_above(Number(1, 0))
}

test "a whole axis has whole ticks, and one that's already whole stays" (
  scale: Scale,
  sample: Sample,
  width: Width,
) {
  data = sample.range()
  if scale is :log and data.low.is_below_one() { return }
  (plain, whole) = (choose(scale, data, width), choose(scale, data, width, is_whole: true))
  expect whole.ticks.all(has_no_fraction)
  if plain.ticks.all(has_no_fraction) { expect whole == plain }
}

test "the chosen axis has short labels where they apply" {
  expect chosen(:linear, "25000", "25000", 400, style: :short) == "24k 25k 26k"
  expect chosen(:linear, "9000", "9000", 400, style: :short) == "8k 9k 10k"
  expect chosen(:linear, "100000", "112500", 400, style: :short)
    == "100k 102.5k 105k 107.5k 110k 112.5k"
  expect chosen(:linear, "2000000", "2000002", 160, style: :short) == "2000000 2000001 2000002"
  expect chosen(:linear, "0", "9.9e14", 400, style: :short) == "0 2e14 4e14 6e14 8e14 1e15"
  expect chosen(:log, "41000", "47000", 400, style: :short) == "41k 42k 43k 44k 45k 46k 47k"
}

test "short labels may be exactly 8 pixels apart, but no closer" {
  // The labels 20k and 30k are 18 pixels wide.
  data = range("20000", "30000")
  expect not choose(:linear, data, 26, style: :short).is_crowded
  expect choose(:linear, data, 25, style: :short).is_crowded
}

test "an axis that keeps its usual labels is only crowded if those are" {
  kept = choose(:linear, range("25001", "25001"), 80, style: :short)
  expect kept.labels == ["25000", "25001", "25002"] and not kept.is_crowded
}
