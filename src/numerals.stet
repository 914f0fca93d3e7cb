// What a written number means to a reader. Only claims use this, and it shares no code with the
// functions that read and write numbers.
import big
import ./number { Number, at_most }

// The number is digits × 10^exponent. Its sign is kept apart, so that -0 isn't the same as 0.
pub spec data Reading { has_minus: Bool, digits: Int, exponent: Int }

pub spec fn is_digits(text: [u8]) -> Bool {
  every c in text { '0' <= c <= '9' }
}

// Reads a numeral such as 12, -0.50 or 1.5E+06, and returns none for any other text.
pub spec fn reading(text: [u8]) -> Reading? {
  (mantissa, suffix) = text.map(c => c.lower_ascii()).cut('e')
  shift = if suffix is some(power) { try parsed_int(power) } else { 0 }
  has_minus = mantissa.starts_with("-")
  unsigned = if has_minus or mantissa.starts_with("+") { mantissa[1..] } else { mantissa }
  (whole, after_point) = unsigned.cut('.')
  fraction = after_point else []
  digits = whole + fraction
  if digits.size == 0 or not is_digits(digits) { return none }
  Reading { has_minus, digits: value_of_digits(digits, 10), exponent: shift - fraction.size }
}

spec fn Reading.equals(self, value: Number) -> Bool {
  coefficient = if @has_minus { -@digits } else { @digits }
  coefficient * big.power(10, @exponent - value.exponent) == value.lined_up(@exponent)
}

// Whether a numeral stands for exactly this number.
pub spec fn denotes(text: [u8], value: Number) -> Bool {
  read = reading(text) else return false
  read.equals(value)
}

pub spec fn is_negative_zero(text: [u8]) -> Bool {
  reading(text) is some(read) and read.has_minus and read.digits == 0
}

// The power of ten that a label's letter stands for, or 0 if it has none.
pub spec fn power_of_letter(label: [u8]) -> Int {
  last = label.last() else return 0
  match last {
    'k' => 3
    'M' => 6
    'B' => 9
    'T' => 12
    else => 0
  }
}

// A label is a numeral that may have a letter after it, as in 25k. The input can't have one.
pub spec fn label_reading(label: [u8]) -> Reading? {
  power = power_of_letter(label)
  if power == 0 { return reading(label) }
  read = try reading(label[..label.size - 1])
  Reading { ..read, exponent: read.exponent + power }
}

// Whether a label stands for exactly this number.
pub spec fn stands_for(label: [u8], value: Number) -> Bool {
  read = label_reading(label) else return false
  read.equals(value)
}

// The same, but a negative zero won't do.
pub spec fn says_exactly(label: [u8], value: Number) -> Bool {
  read = label_reading(label) else return false
  read.equals(value) and not (read.has_minus and read.digits == 0)
}

// A numeral never ends in a letter, so it means the same when it's read as a label.
pub proof fn a_numeral_has_no_letter(text: [u8]) {
  require reading(text) is not none
  claim power_of_letter(text) == 0
}

// One label can't stand for two different numbers.
pub proof fn has_one_meaning(label: [u8], a: Number, b: Number) {
  require stands_for(label, a), stands_for(label, b)
  claim at_most(a, b)

  if label_reading(label) is some(read) {
    coefficient = if read.has_minus { -read.digits } else { read.digits }
    low = min(read.exponent, min(a.exponent, b.exponent))
    number.order_is_kept(a.coefficient.value(), a.exponent, coefficient, read.exponent, low)
    number.order_is_kept(coefficient, read.exponent, b.coefficient.value(), b.exponent, low)
    number.at_most_when_lined_up(a, b, low)
  }
}

// The digits from `kept` on are zeros, so each just multiplies the value by ten.
pub proof fn trailing_zeros_scale(digits: [u8], kept: Int) {
  require 0 <= kept <= digits.size, every i in kept..digits.size { digits[i] == '0' }
  decreases digits.size
  claim value_of_digits(digits, 10)
    == value_of_digits(digits[..kept], 10) * big.power(10, digits.size - kept)

  if kept < digits.size { trailing_zeros_scale(digits[..digits.size - 1], kept) }
}

// A number's digits may lose some zeros from their end, and gain others, if its exponent follows.
pub proof fn zeros_move(value: Number, kept: Int, lost: Int, gained: Int) {
  require lost >= 0, gained >= 0, value.coefficient.magnitude.value() == kept * big.power(10, lost)
  claim Reading {
    has_minus: value.coefficient.negative,
    digits: kept * big.power(10, gained),
    exponent: value.exponent + lost - gained,
  }.equals(value)

  if lost >= gained {
    big.exponents_add(10, gained, lost - gained)
  } else {
    big.exponents_add(10, lost, gained - lost)
  }
}

pub proof fn leading_zeros_add_nothing(count: Int, digits: [u8]) {
  decreases digits.size
  claim value_of_digits(repeated_byte('0', count) + digits, 10) == value_of_digits(digits, 10)

  if digits.size == 0 {
    trailing_zeros_scale(repeated_byte('0', count), 0)
  } else {
    leading_zeros_add_nothing(count, digits[..digits.size - 1])
  }
}

// A number with at most this many digits is less than ten to that power.
pub proof fn is_below_power(digits: [u8], count: Int) {
  require is_digits(digits)
  decreases digits.size
  claim if digits.size <= count { value_of_digits(digits, 10) < big.power(10, count) }

  if digits.size > 0 { is_below_power(digits[..digits.size - 1], count - 1) }
}

// A positive number has more than this many digits exactly when it reaches ten to that power.
pub proof fn has_more_digits(n: Int, count: Int) {
  require n >= 0
  decreases n
  claim (n >= big.power(10, count)) == (n > 0 and decimal(n).size > count)

  if n >= 10 { has_more_digits(n / 10, count - 1) }
}

spec fn mantissa_of(has_minus: Bool, whole: [u8], fraction: [u8]) -> [u8] {
  sign: [u8] = if has_minus { ['-'] } else { [] }
  if fraction.size == 0 { sign + whole } else { sign + whole + ['.'] + fraction }
}

spec fn suffix_of(power: Int) -> [u8] {
  if power == 0 { [] } else { ['e'] + signed_decimal(power) }
}

// A numeral that's put together from these parts is taken apart in the same places.
pub proof fn parts_read_back(text: [u8], has_minus: Bool, whole: [u8], fraction: [u8], power: Int) {
  require whole.size > 0, is_digits(whole), is_digits(fraction)
  require text == mantissa_of(has_minus, whole, fraction) + suffix_of(power)
  claim reading(text) == some(Reading {
    has_minus,
    digits: value_of_digits(whole + fraction, 10),
    exponent: power - fraction.size,
  })

  // The only `e` is the one before the power, and the only point is the one before the fraction.
  unsigned = mantissa_of(false, whole, fraction)
  mantissa = mantissa_of(has_minus, whole, fraction)
  prove every c in signed_decimal(power) { c == '-' or '0' <= c <= '9' }
  prove every c in mantissa { c == '-' or c == '.' or '0' <= c <= '9' }
  prove text.find('e') == if power == 0 { none } else { some(mantissa.size) }
  prove text.cut('e').0 == mantissa
  prove text.cut('e').1 == if power == 0 { none } else { some(signed_decimal(power)[..]) }
  prove mantissa.starts_with("-") == has_minus and not mantissa.starts_with("+")
  prove mantissa[Int(has_minus)..] == unsigned
  prove unsigned.cut('.').0 == whole
  prove (unsigned.cut('.').1 else []) == fraction
}
