// Writes the labels of ticks. Nothing here rounds, so different numbers get different labels.
import ./number { Number }

// Scientific notation is harder to read, so it has to shorten the longest label by this much.
const characters_worth_saving = 5

// Writes as many decimal places as the number's exponent gives it, so 10 × 10^-1 is 1.0.
fn plain_digits(value: Number) -> Text {
  digits = value.coefficient.magnitude.decimal()
  if value.exponent >= 0 {
    return if value.is_zero() { "0" } else { digits + "0".repeat(value.exponent) }
  }

  places = -value.exponent
  padded = digits.pad_start(places + 1, '0')
  "{padded.first_bytes(padded.size - places)}.{padded.last_bytes(places)}"
}

fn scientific_digits(value: Number) -> Text {
  digits = value.coefficient.magnitude.decimal()
  last = digits.bytes.find_last_where(digit => digit != '0') else return "0"
  fraction = if last == 0 { "" } else { ".{digits[1..last + 1]}" }
  magnitude = value.magnitude()
  power = if magnitude == 0 { "" } else { "e{magnitude}" }
  "{digits[..1]}{fraction}{power}"
}

fn with_sign(value: Number, digits: Str) -> Text {
  if value.coefficient.sign() < 0 { "-{digits}" } else { digits }
}

fn longest(labels: [Text]) -> Int { labels.map(label => label.size).max() else 0 }

// Returns a label for each value, all in the same notation.
pub fn write(values: [Number]) -> List<Text> {
  claim result.size == values.size

  plain = values.map(value => with_sign(value, plain_digits(value)))
  scientific = values.map(value => with_sign(value, scientific_digits(value)))
  if longest(plain) - longest(scientific) >= characters_worth_saving { scientific } else { plain }
}

pub fn has_repeat(labels: [Text]) -> Bool {
  claim result == any i in 0..labels.size {
    any j in 0..i { labels[i] == labels[j] }
  }

  for i in 0..labels.size {
    for j in 0..i {
      if labels[i] == labels[j] { return true }
    }
  }

  false
}

pub fn is_negative_zero(label: Str) -> Bool {
  label.starts_with("-") and Number.read(label) is some(value) and value.is_zero()
}

pub fn says_exactly(label: Str, value: Number) -> Bool {
  Number.read(label) is some(read) and read.compare(value) == 0 and not is_negative_zero(label)
}
