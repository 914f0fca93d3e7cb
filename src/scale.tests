import ./samples { exact, range }

fn percent(scale: Scale, low: Str, high: Str, value: Str) -> Text {
  (scale.position(range(low, high), exact(value)) * 100.0).to_fixed(1)
}

test percent {
  :linear, "-10", "30", "0"                                 => "25.0"
  :linear, "0", "10", "12"                                  => "120.0"
  :linear, "-1e308", "1e308", "0"                           => "50.0"
  :log, "1", "10000", "10"                                  => "25.0"
  :log, "1", "10", "2"                                      => "30.1"
  :log, "1e-400", "1e400", "1"                              => "50.0"
  :log, "1e300", "1.000004e300", "1.000001e300"             => "25.0"
  :log, "1", "1.000000000000000004", "1.000000000000000001" => "25.0"
}

test "a value can be infinitely far off an axis" {
  expect Scale.log.position(range("1", "10"), exact("0")) == -F64.infinity()
  expect Scale.linear.position(range("0", "1e-300"), exact("1e300")) == F64.infinity()
}
