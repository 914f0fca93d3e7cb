// Writes the labels of ticks. Nothing here rounds, so different numbers get different labels.
import ./number { Number }
import ./numerals { Reading, is_digits, reading, says_exactly }

// Scientific notation is harder to read, so it has to shorten the longest label by this much.
const characters_worth_saving = 5

// Leaves out the point if there's no fraction, and the power of ten if it's 0.
fn numeral(has_minus: Bool, whole: Str, fraction: Str, power: Int) -> Text {
  proved require whole.size > 0 and is_digits(whole) and is_digits(fraction)
  claim reading(result) == some(Reading {
    has_minus,
    digits: value_of_digits(whole.bytes + fraction.bytes, 10),
    exponent: power - fraction.size,
  })

  var text = if has_minus { "-{whole}" } else { "{whole}" }
  if not fraction.is_empty() { text.add(".{fraction}") }
  if power != 0 { text.add("e{power}") }
  proof numerals.parts_read_back(text, has_minus, whole, fraction, power)
  text
}

// Writes as many decimal places as the number's exponent gives it, so 10 × 10^-1 is 1.0.
fn plain_label(value: Number) -> Text {
  claim says_exactly(result, value)

  digits = value.coefficient.magnitude.decimal()
  proof decimal_back(value.coefficient.magnitude.value())
  if value.exponent >= 0 {
    if value.is_zero() { return numeral(false, "0", "", 0) }
    whole = digits + "0".repeat(value.exponent)
    proof numerals.trailing_zeros_scale(whole, digits.size)
    prove whole.bytes[..digits.size] == digits.bytes
    return numeral(value.coefficient.negative, whole, "", 0)
  }

  places = -value.exponent
  padded = digits.pad_start(places + 1, '0')
  proof numerals.leading_zeros_add_nothing(places + 1 - digits.char_count(), digits)
  point = padded.size - places
  prove padded.bytes[..point] + padded.bytes[point..] == padded.bytes
  numeral(value.coefficient.negative, padded[..point], padded[point..], 0)
}

fn scientific_label(value: Number) -> Text {
  claim says_exactly(result, value)

  digits = value.coefficient.magnitude.decimal()
  last = digits.bytes.find_last_where(digit => digit != '0') else return numeral(false, "0", "", 0)

  proof numerals.trailing_zeros_scale(digits, last + 1)
  numeral(value.coefficient.negative, digits[..1], digits[1..last + 1], value.magnitude())
}

fn longest(labels: [Text]) -> Int { labels.map(label => label.size).max() else 0 }

// Returns a label for each value, all in the same notation.
pub fn write(values: [Number]) -> List<Text> {
  claim result.size == values.size
  claim every i in 0..values.size { says_exactly(result[i], values[i]) }

  plain = values.map(value => plain_label(value))
  scientific = values.map(value => scientific_label(value))
  if longest(plain) - longest(scientific) >= characters_worth_saving { scientific } else { plain }
}

pub fn has_repeat(labels: [Text]) -> Bool {
  claim result == any i in 0..labels.size {
    any j in 0..i { labels[i] == labels[j] }
  }

  for i in 0..labels.size {
    for j in 0..i {
      if labels[i] == labels[j] { return true }
    }
  }

  false
}

pub fn is_negative_zero(label: Str) -> Bool {
  claim if Number.read(label) is not none { result == numerals.is_negative_zero(label) }

  label.starts_with("-") and Number.read(label) is some(value) and value.is_zero()
}
