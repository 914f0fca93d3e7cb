// Writes the labels of ticks. Nothing here rounds, so different numbers get different labels.
import big
import ./number { Number }
import ./numerals { Reading, is_digits, power_of_letter, reading, says_exactly }

// Scientific notation is harder to read, so it has to shorten the longest label by this much.
const characters_worth_saving = 5

// `short` asks for labels such as 25k and 1.5M, on the axes that suit them.
pub type Style = usual | short

// A short label counts in the largest of these that its tick reaches.
table Unit  | letter: Str | power: Int {
  ones      | ""          | 0
  thousands | "k"         | 3
  millions  | "M"         | 6
  billions  | "B"         | 9
  trillions | "T"         | 12
}

// Whether these ticks are of the sizes that may get short labels.
spec fn is_in_short_range(ticks: [Number]) -> Bool {
  (any tick in ticks { tick.reaches(4) }) and every tick in ticks {
    not tick.reaches(15) and (tick.is_zero() or tick.reaches(-3))
  }
}

// Whether a label has the largest letter that its tick reaches, or none if that's below 1,000. This
// doesn't use the table of units, so that a mistake there can't pass.
spec fn has_largest_letter(label: [u8], tick: Number) -> Bool {
  power = power_of_letter(label)
  (power == 0 or tick.reaches(power)) and (power == 12 or not tick.reaches(power + 3))
}

// Whether a label has a letter, and more than three digits before it.
spec fn is_over_three_digits(label: [u8]) -> Bool {
  power_of_letter(label) != 0 and label.count(c => '0' <= c <= '9') > 3
}

// If one of these short labels needs more than three digits, none may be longer than the longest
// usual one.
spec fn earn_their_digits(short: [Text], usual: [Text]) -> Bool {
  if any label in short { is_over_three_digits(label) } {
    every label in short {
      any other in usual { label.size <= other.size }
    }
  }
}

// Whether these labels have the letters that the style asks for, and no others.
pub spec fn have_the_letters_of(labels: [Text], ticks: [Number], style: Style) -> Bool {
  opaque
  labels.size == ticks.size
    and if style is :short
        and is_in_short_range(ticks)
        and earn_their_digits(short_labels(ticks), usual_labels(ticks)) {
          every i in 0..ticks.size { has_largest_letter(labels[i], ticks[i]) }
        } else {
          every label in labels { power_of_letter(label) == 0 }
        }
}

// Leaves out the point if there's no fraction, and the power of ten if it's 0.
fn numeral(has_minus: Bool, whole: Str, fraction: Str, power: Int) -> Text {
  proved require whole.size > 0 and is_digits(whole) and is_digits(fraction)
  claim reading(result) == some(Reading {
    has_minus,
    digits: value_of_digits(whole.bytes + fraction.bytes, 10),
    exponent: power - fraction.size,
  })

  claim power_of_letter(result) == 0

  var text = if has_minus { "-{whole}" } else { "{whole}" }
  if not fraction.is_empty() { text.add(".{fraction}") }
  if power != 0 { text.add("e{power}") }
  proof numerals.parts_read_back(text, has_minus, whole, fraction, power)
  text
}

// Writes digits × 10^exponent with no power of ten, and as many places as the exponent gives it.
fn in_full(has_minus: Bool, digits: Str, exponent: Int) -> Text {
  proved require digits.size > 0 and is_digits(digits)
  claim reading(result) == some(Reading {
    has_minus,
    digits: value_of_digits(digits, 10) * big.power(10, exponent),
    exponent: min(exponent, 0),
  })

  claim power_of_letter(result) == 0

  if exponent >= 0 {
    whole = digits + "0".repeat(exponent)
    proof numerals.trailing_zeros_scale(whole, digits.size)
    return numeral(has_minus, whole, "", 0)
  }

  places = -exponent
  padded = digits.pad_start(places + 1, '0')
  proof numerals.leading_zeros_add_nothing(places + 1 - digits.char_count(), digits)
  point = padded.size - places
  numeral(has_minus, padded[..point], padded[point..], 0)
}

// Writes as many decimal places as the number's exponent gives it, so 10 × 10^-1 is 1.0.
fn plain_label(value: Number) -> Text {
  claim says_exactly(result, value) and power_of_letter(result) == 0

  if value.is_zero() and value.exponent >= 0 { return numeral(false, "0", "", 0) }
  proof decimal_back(value.coefficient.magnitude.value())
  in_full(value.coefficient.negative, value.coefficient.magnitude.decimal(), value.exponent)
}

fn scientific_label(value: Number) -> Text {
  claim says_exactly(result, value) and power_of_letter(result) == 0

  digits = value.coefficient.magnitude.decimal()
  last = digits.bytes.find_last_where(digit => digit != '0') else return numeral(false, "0", "", 0)

  proof numerals.trailing_zeros_scale(digits, last + 1)
  numeral(value.coefficient.negative, digits[..1], digits[1..last + 1], value.magnitude())
}

fn longest(labels: [Text]) -> Int { labels.map(label => label.size).max() else 0 }

// Returns the labels without --short, which are either all in full or all in scientific notation.
pub fn usual_labels(values: [Number]) -> List<Text> {
  claim result.size == values.size
  claim every i in 0..values.size { says_exactly(result[i], values[i]) }
  claim every label in result { power_of_letter(label) == 0 }

  plain = values.map(value => plain_label(value))
  scientific = values.map(value => scientific_label(value))
  if longest(plain) - longest(scientific) >= characters_worth_saving { scientific } else { plain }
}

// A tick that needs more than three digits keeps them all, as in 102.5k. Rounding would make its
// label wrong, and could repeat its neighbor's.
fn short_label(value: Number) -> Text {
  claim says_exactly(result, value)
  claim has_largest_letter(result, value)

  digits = value.coefficient.magnitude.decimal()
  last = digits.bytes.find_last_where(digit => digit != '0') else return numeral(false, "0", "", 0)

  magnitude = value.magnitude()
  unit = Unit.all.last_where(unit => unit.power <= magnitude) else Unit.ones
  exponent = magnitude - last - unit.power
  count = in_full(value.coefficient.negative, digits[..last + 1], exponent)
  label = count + unit.letter

  // The letter reads back as the unit, and what's before it as the count.
  prove power_of_letter(label) == unit.power
  prove label.bytes[..count.size] == count.bytes
  spec kept = value_of_digits(digits.bytes[..last + 1], 10)
  prove numerals.label_reading(label) == some(Reading {
    has_minus: value.coefficient.negative,
    digits: kept * big.power(10, exponent),
    exponent: min(exponent, 0) + unit.power,
  })

  // Only zeros were dropped or added, so that's the same number.
  proof decimal_back(value.coefficient.magnitude.value())
  proof numerals.trailing_zeros_scale(digits, last + 1)
  proof numerals.zeros_move(value, kept, digits.size - 1 - last, max(exponent, 0))

  // The value reaches this unit, and not the next.
  proof value.reaches_its_magnitude(unit.power)
  proof value.reaches_its_magnitude(unit.power + 3)
  label
}

fn short_labels(ticks: [Number]) -> List<Text> { ticks.map(tick => short_label(tick)) }

// Whether a short label has more than three digits before a letter, so 0.001 doesn't count.
fn has_extra_digits(label: Str) -> Bool {
  label.bytes.count(c => c.is_digit()) > 3
    and Unit.all.any(unit => unit is not :ones and label.ends_with(unit.letter))
}

// The first of the two tests for short labels. An axis needs a tick of 10,000 or more, so that
// years are left alone. There's no letter for 1e15, and a tick below 0.001 would be long in full.
fn are_sized_for_letters(ticks: [Number]) -> Bool {
  claim result == is_in_short_range(ticks)

  // A tick's magnitude says which side of each limit it's on.
  prove every tick in ticks {
    if tick.magnitude() returns magnitude {
      tick.reaches(4) == (not tick.is_zero() and magnitude >= 4)
        and tick.reaches(15) == (not tick.is_zero() and magnitude >= 15)
        and tick.reaches(-3) == (not tick.is_zero() and magnitude >= -3)
    }
  } by {
    tick.reaches_its_magnitude(4)
    tick.reaches_its_magnitude(15)
    tick.reaches_its_magnitude(-3)
  }

  magnitudes = ticks.filter(tick => not tick.is_zero()).map(tick => tick.magnitude())
  magnitudes.any(magnitude => magnitude >= 4) and magnitudes.all(magnitude => -3 <= magnitude < 15)
}

// Returns the labels that an axis with these ticks shows.
pub fn for_axis(ticks: [Number], style: Style) -> List<Text> {
  claim result.size == ticks.size
  claim every i in 0..ticks.size { says_exactly(result[i], ticks[i]) }
  claim have_the_letters_of(result, ticks, style)
  claim earn_their_digits(result, usual_labels(ticks))

  if style is :usual or not are_sized_for_letters(ticks) { return usual_labels(ticks) }

  // The second test is that extra digits don't make the longest label longer.
  short = short_labels(ticks)
  if not short.any(label => has_extra_digits(label)) { return short }

  usual = usual_labels(ticks)
  if longest(short) <= longest(usual) { short } else { usual }
}
