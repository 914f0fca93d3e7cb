import ./samples { chart, exact, range }

fn faults_of(row: Str) -> Text {
  drawn = OldAxis.of(chart(row)) else return "none drawn"
  drawn.faults(chart(row)).map(fault => fault.name).join(" ")
}

test faults_of {
  "linear,0,97,400"            => ""
  "log,3,900,400"              => ""
  "linear,2000000,2000002,160" => "repeated_labels wrong_label"
  "linear,0,0.0000005,400"     => "repeated_labels wrong_label"
  "linear,1234500,1234515,240" => "repeated_labels wrong_label"
  "linear,-1,0,800"            => "negative_zero"
  "linear,-0,5,400"            => "negative_zero"
  "linear,1,1.5,400"           => "off_top"
  "log,1,90000,100"            => "off_top"
  "log,0,1000,400"             => "off_bottom"
}

test "an error of less than half a pixel isn't a fault" {
  expect faults_of("linear,0,0.8,800") == ""
  expect faults_of("linear,0,1.00000000000000000001,400") == ""
}

test "data that ends at the last tick doesn't run off the scale, however it's written" {
  // These are all one float, which is also the last tick.
  high = each("1700000000000004096", "1.700000000000004e18", "1700000000000004200")
  expect faults_of("linear,1700000000000002048,{high},400") == "repeated_labels wrong_label"
  expect faults_of("linear,-{high},-1700000000000002048,400") == "repeated_labels wrong_label"
}

// The faults of an axis from 0 to 10, whose middle tick is at 5, at one pixel to a hundredth.
fn faults_with(low: Str, high: Str, middle_label: Str) -> List<Fault> {
  drawn = OldAxis {
    ticks: [exact("0"), exact("5"), exact("10")],
    labels: ["0", middle_label, "10"],
    ends: range("0", "10"),
    data: range(low, high),
  }

  drawn.faults(chart("linear,{low},{high},1000"))
}

test "an error of exactly half a pixel is a fault" {
  expect faults_with("-0.00499", "10.00499", each("4.99501", "5.00499")) == []
  expect faults_with("0", "10.005", "5") == [:off_top]
  expect faults_with("-0.005", "10", "5") == [:off_bottom]
  expect faults_with("0", "10", each("4.995", "5.005")) == [:wrong_label]
  expect faults_of("log,1e19,1e22,1") == "off_top"  // The old axis ends at 1e21.
}

test "floats can fail to make a scale at all" {
  expect faults_of("linear,-1.7e308,1.7e308,400") == "none drawn"
  expect faults_of("linear,1e20,100000000000000000001,400") == "none drawn"
  expect faults_of("log,5e-324,1,400") == "none drawn"
  expect faults_of("log,1e307,1.7e308,400") == "none drawn"
  expect faults_of("log,-5,-1,400") == "none drawn"
}
