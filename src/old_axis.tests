import ./samples { chart, exact, range }
import ./labels

fn faults_of(row: Str) -> Text {
  drawn = OldAxis.of(chart(row)) else return "none drawn"
  drawn.faults(chart(row)).map(fault => fault.name).join(" ")
}

test faults_of {
  "linear,0,97,400"            => ""
  "log,3,900,400"              => ""
  "linear,2000000,2000002,160" => "repeated_labels wrong_label"
  "linear,0,0.0000005,400"     => "repeated_labels wrong_label"
  "linear,1234500,1234515,240" => "repeated_labels wrong_label"
  "linear,-1,0,800"            => "negative_zero"
  "linear,-0,5,400"            => "negative_zero"
  "linear,1,1.5,400"           => "off_top"
  "log,1,90000,100"            => "off_top"
  "log,0,1000,400"             => "off_bottom"
}

test is_negative_zero {
  "-0"     => true
  "-0.000" => true
  "0.0"    => false
  "-0.001" => false
}

test "a repeat is found wherever it is" {
  expect has_repeat(["1", "2", "1"])
  expect not has_repeat(["1", "2", "3"])
}

test "an error of less than half a pixel isn't a fault" {
  expect faults_of("linear,0,0.8,800") == ""
  expect faults_of("linear,0,1.00000000000000000001,400") == ""
}

test "data that ends at the last tick doesn't run off the scale, however it's written" {
  // These are all one float, which is also the last tick.
  high = each("1700000000000004096", "1.700000000000004e18", "1700000000000004200")
  expect faults_of("linear,1700000000000002048,{high},400") == "repeated_labels wrong_label"
  expect faults_of("linear,-{high},-1700000000000002048,400") == "repeated_labels wrong_label"
}

// The faults of an axis from 0 to 10, whose middle tick is at 5, at one pixel to a hundredth.
fn faults_with(low: Str, high: Str, middle_label: Str) -> List<Fault> {
  drawn = OldAxis {
    ticks: [exact("0"), exact("5"), exact("10")],
    labels: ["0", middle_label, "10"],
    ends: range("0", "10"),
    data: range(low, high),
  }

  drawn.faults(chart("linear,{low},{high},1000"))
}

test "an error of exactly half a pixel is a fault" {
  expect faults_with("-0.00499", "10.00499", each("4.99501", "5.00499")) == []
  expect faults_with("0", "10.005", "5") == [:off_top]
  expect faults_with("-0.005", "10", "5") == [:off_bottom]
  expect faults_with("0", "10", each("4.995", "5.005")) == [:wrong_label]
  expect faults_of("log,1e19,1e22,1") == "off_top"  // The old axis ends at 1e21.
}

test "floats can fail to make a scale at all" {
  expect faults_of("linear,-1.7e308,1.7e308,400") == "none drawn"
  expect faults_of("linear,1e20,100000000000000000001,400") == "none drawn"
  expect faults_of("log,5e-324,1,400") == "none drawn"
  expect faults_of("log,1e307,1.7e308,400") == "none drawn"
  expect faults_of("log,-5,-1,400") == "none drawn"
}

// The claims leave this rounding to tests.
fn rounded(text: Str) -> Number? { decimal_of(try text.to_float()) }

test "a value is rounded to the shortest decimal that gives its nearest float" {
  expect rounded("0.1") == exact("0.1")
  expect rounded("-0") == exact("0")
  expect rounded("0.30000000000000004") == exact("0.30000000000000004")
  expect rounded("-1.00000000000000000001") == exact("-1")
  expect rounded("9007199254740993") == exact("9007199254740992")
  expect rounded("1700000000000004200") == exact("1.700000000000004e18")
  expect rounded("3e-324") == exact("5e-324")
  expect rounded("1.7976931348623158e308") == exact("1.7976931348623157e308")
}

test "rounding leaves a value of few digits alone" (coefficient: i32, exponent: i8) {
  text = "{coefficient}e{exponent}"
  expect rounded(text) == exact(text)
}

test "a float's decimal gives that float again" (float: F64) {
  again = decimal_of(float).map(value => labels.usual_labels([value])[0])
  expect if again is some(text) { text.to_float() == float } else { not float.is_finite() }
}
