fn usual(coefficients: [Int], exponent: Int) -> Text {
  usual_labels(coefficients.map(coefficient => Number(coefficient, exponent))).join(" ")
}

test usual {
  [-5, 0, 5, 10], -1                 => "-0.5 0.0 0.5 1.0"
  [0, 25, 50], -4                    => "0.0000 0.0025 0.0050"
  [0, 5, 10], 5                      => "0 500000 1000000"
  [0, 5, 10], 6                      => "0 5e6 1e7"
  [-15, 0, 15], -12                  => "-1.5e-11 0 1.5e-11"
  [999_999_998, 1_000_000_000], 0    => "999999998 1000000000"
  [170_000, 170_002], 4              => "1700000000 1700020000"
  [1_000_000_001, 1_000_000_002], -9 => "1.000000001 1.000000002"
}

// Whether a usual label is exactly this value, and isn't a negative zero. It uses the reader for
// the input, which has no letters, so it's false for a short label such as 25k.
fn reads_back(label: Str, value: Number) -> Bool {
  read = Number.read(label) else return false
  read.compare(value) == 0 and not (read.is_zero() and label.starts_with("-"))
}

test "a usual label reads back as its value" (coefficients: List<Int>, exponent: i8) {
  values = coefficients.map(coefficient => Number(coefficient, exponent))
  for i, label in usual_labels(values) { expect reads_back(label, values[i]) }
}

fn shortened(coefficients: [Int], exponent: Int) -> Text {
  for_axis(coefficients.map(coefficient => Number(coefficient, exponent)), :short).join(" ")
}

test shortened {
  [0, 5, 10, 25, 100], 2             => "0 500 1k 2.5k 10k"
  [-15, -10, -5, 0, 1250], 5         => "-1.5M -1M -500k 0 125M"
  [999, 1000, 999_000, 1_000_000], 0 => "999 1k 999k 1M"
  [999, 1000, 999_000, 1_000_000], 6 => "999M 1B 999B 1T"
  [0, 999], 12                       => "0 999T"
  [-1, 0, 10, 2500, 10_000_000], -3  => "-0.001 0 0.01 2.5 10k"
  [0, 1_000_000_000], -5             => "0 10k"
  [-10, -5], 3                       => "-10k -5k"
}

test "a label isn't rounded to three digits, and keeps its letter if the axis's are no longer" {
  expect shortened([1000, 1025, 1050], 2) == "100k 102.5k 105k"
  expect shortened([-1025, -1000], 2) == "-102.5k -100k"
  expect shortened([1000, 1002], 3) == "1M 1.002M"
  expect shortened([100_001, 100_002], 7) == "1.00001T 1.00002T"
  expect shortened([9975, 10_000], 0) == "9975 10000"
  expect shortened([1000, 1025], 1) == "10000 10250"
  expect shortened([2_000_000, 2_000_001, 2_000_002], 0) == "2000000 2000001 2000002"
  expect shortened([9_999_995, 10_000_000], -1) == "999.9995k 1M"
  expect shortened([999_999_999_999_999], 0) == "999999999999999"
}

test "it's the longest labels that are compared, and not each tick's two" {
  expect shortened([9975, 100_000], 0) == "9.975k 100k"
}

test "labels of up to three digits before a letter may be longer than the usual ones" {
  decades = [Number(1, each(0, -3)), Number(1, 8), Number(1, 9)]
  expect usual_labels(decades)[1..] == ["1e8", "1e9"]
  expect for_axis(decades, :short)[1..] == ["100M", "1B"]
}

test "small, huge and tiny ticks keep their usual labels" {
  sign = each(1, -1)
  (low, high, exponent) =
    each((2015, 2025, 0), (0, 99_999, -1), (0, 0, 6), (5, 10, 14), (9, 100_000_000, -4))

  ticks = [sign * low, sign * high]
  expect shortened(ticks, exponent) == usual(ticks, exponent)
}

test "a rounded label or a negative zero doesn't say its value" {
  expect not reads_back("1.23457e+06", Number(1_234_567, 0))
  expect not reads_back("-0.0", Number(0, 0))
  expect not reads_back("nan", Number(0, 0))
}
