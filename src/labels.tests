fn written(coefficients: [Int], exponent: Int) -> Text {
  write(coefficients.map(coefficient => Number(coefficient, exponent))).join(" ")
}

test written {
  [-5, 0, 5, 10], -1                 => "-0.5 0.0 0.5 1.0"
  [0, 25, 50], -4                    => "0.0000 0.0025 0.0050"
  [0, 5, 10], 5                      => "0 500000 1000000"
  [0, 5, 10], 6                      => "0 5e6 1e7"
  [-15, 0, 15], -12                  => "-1.5e-11 0 1.5e-11"
  [999_999_998, 1_000_000_000], 0    => "999999998 1000000000"
  [170_000, 170_002], 4              => "1700000000 1700020000"
  [1_000_000_001, 1_000_000_002], -9 => "1.000000001 1.000000002"
}

// What the claims call `says_exactly`, but by the program's own reader.
fn reads_back(label: Str, value: Number) -> Bool {
  Number.read(label) is some(read) and read.compare(value) == 0 and not is_negative_zero(label)
}

test "a label reads back as its value" (coefficients: List<Int>, exponent: i8) {
  values = coefficients.map(coefficient => Number(coefficient, exponent))
  for i, label in write(values) { expect reads_back(label, values[i]) }
}

test "a rounded label or a negative zero doesn't say its value" {
  expect not reads_back("1.23457e+06", Number(1_234_567, 0))
  expect not reads_back("-0.0", Number(0, 0))
  expect not reads_back("nan", Number(0, 0))
}

test is_negative_zero {
  "-0"     => true
  "-0.000" => true
  "0.0"    => false
  "-0.001" => false
}

test "a repeat is found wherever it is" {
  expect has_repeat(["1", "2", "1"])
  expect not has_repeat(["1", "2", "3"])
}
