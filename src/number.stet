// Exact decimals with any number of digits.
import big { Integer }
import system
import ./numerals { denotes, reading }

// The number is coefficient × 10^exponent. So 1.50 and 1.5 are equal but not `==`, and can be
// written differently.
pub data Number { coefficient: Integer, exponent: Int }

// The coefficient that this number would have with the given exponent, if that's the lower one.
pub spec fn Number.lined_up(self, exponent: Int) -> Int {
  @coefficient.value() * big.power(10, @exponent - exponent)
}

// What `a <= b` means in claims.
pub spec fn at_most(a: Number, b: Number) -> Bool {
  a.lined_up(b.exponent) <= b.lined_up(a.exponent)
}

// Whether each of these is greater than the one before it.
pub spec fn rises(values: [Number]) -> Bool {
  every i in 1..values.size { not at_most(values[i], values[i - 1]) }
}

pub spec fn Number.is_at_least_one(self) -> Bool { @lined_up(0) >= big.power(10, -@exponent) }

pub spec fn Number.is_above_one(self) -> Bool { @lined_up(0) > big.power(10, -@exponent) }

// Whether this is at least 10^power, ignoring its sign.
pub spec fn Number.reaches(self, power: Int) -> Bool {
  @coefficient.magnitude.value() * big.power(10, @exponent - power)
    >= big.power(10, power - @exponent)
}

// Whether each of these is a whole number, with no decimal places.
pub spec fn are_whole(values: [Number]) -> Bool {
  every value in values { value.exponent >= 0 }
}

// Two decimals compare the same way at any exponent that's low enough for both.
pub proof fn order_is_kept(a: Int, a_exponent: Int, b: Int, b_exponent: Int, low: Int) {
  require low <= a_exponent, low <= b_exponent
  claim (a * big.power(10, a_exponent - b_exponent) <= b * big.power(10, b_exponent - a_exponent))
    == (a * big.power(10, a_exponent - low) <= b * big.power(10, b_exponent - low))

  if a_exponent <= b_exponent {
    big.exponents_add(10, b_exponent - a_exponent, a_exponent - low)
  } else {
    big.exponents_add(10, a_exponent - b_exponent, b_exponent - low)
  }
}

pub proof fn Number.lines_up_further(self, exponent: Int, low: Int) {
  require low <= exponent <= @exponent
  claim @lined_up(low) == @lined_up(exponent) * big.power(10, exponent - low)

  big.exponents_add(10, @exponent - exponent, exponent - low)
}

pub proof fn at_most_when_lined_up(a: Number, b: Number, low: Int) {
  require low <= a.exponent, low <= b.exponent
  claim at_most(a, b) == (a.lined_up(low) <= b.lined_up(low))

  order_is_kept(a.coefficient.value(), a.exponent, b.coefficient.value(), b.exponent, low)
}

pub proof fn at_most_is_transitive(a: Number, b: Number, c: Number) {
  claim if at_most(a, b) and at_most(b, c) { at_most(a, c) }

  // At one exponent the three are whole numbers.
  low = min(a.exponent, min(b.exponent, c.exponent))
  at_most_when_lined_up(a, b, low)
  at_most_when_lined_up(b, c, low)
  at_most_when_lined_up(a, c, low)
}

// Each of some rising values is greater than all of those before it, and not just its neighbor.
pub proof fn later_is_greater(values: [Number], earlier: Int, later: Int) {
  require rises(values), 0 <= earlier < later < values.size
  decreases later
  claim not at_most(values[later], values[earlier])

  if earlier < later - 1 {
    later_is_greater(values, earlier, later - 1)
    (a, b, c) = (values[earlier], values[later - 1], values[later])
    low = min(a.exponent, min(b.exponent, c.exponent))

    // At one exponent the three are whole numbers, where a < b < c gives a < c.
    at_most_when_lined_up(b, a, low)
    at_most_when_lined_up(c, b, low)
    at_most_when_lined_up(c, a, low)
  }
}

pub fn Number.new(coefficient: Int, exponent: Int) -> Number {
  Number { coefficient: Integer.from_int(coefficient), exponent }
}

// Reads a number such as 12, -0.50 or 1.5e+06, and drops its trailing zeros. Returns none for
// anything else, or if the exponent is beyond an i32.
pub fn Number.read(text: Str) -> Number? {
  claim if result is some(value) { denotes(text, value) }
  claim if reading(text) is some(read) and read.exponent.abs() + text.size <= 0x7fff_ffff {
    result is not none
  }

  lower = text.lower_ascii()
  (mantissa, suffix) = lower.cut('e')
  shift = if suffix is some(power) { try i32.of(try power.to_int()) } else { 0 }

  unsigned = mantissa.strip_prefix("-") else mantissa.trim_prefix("+")
  (whole, after_point) = unsigned.cut('.')
  fraction = after_point else ""
  digits = whole + fraction
  if digits.is_empty() { return none }

  last = digits.bytes.find_last_where(digit => digit != '0') else {
    proof numerals.trailing_zeros_scale(digits, 0)
    return Number(0, 0)
  }

  kept = try big.Nat.parse_decimal(digits.first_bytes(last + 1), system.no_limit)
  prove digits.is_boundary(last + 1)
  prove numerals.is_digits(digits)
  proof numerals.trailing_zeros_scale(digits, last + 1)
  Number {
    coefficient: Integer.from_sign_and_magnitude(mantissa.starts_with("-"), kept),
    exponent: Int(shift) + whole.size - (last + 1),
  }
}

pub fn Number.is_zero(self) -> Bool { @coefficient.is_zero() }

pub fn Number.is_positive(self) -> Bool {
  claim result == (@coefficient.value() > 0)

  @coefficient.sign() > 0
}

pub fn Number.is_below_one(self) -> Bool { @compare(Number(1, 0)) < 0 }

// The power of ten of the first digit: 2 for 350, and -2 for 0.035.
pub fn Number.magnitude(self) -> Int {
  claim if @is_at_least_one() { result >= 0 }

  digits = @coefficient.magnitude.decimal()
  proof numerals.is_below_power(digits, -@exponent)
  @exponent + digits.size - 1
}

// A number that isn't zero reaches the power of ten of its first digit, and no higher one.
pub proof fn Number.reaches_its_magnitude(self, power: Int) {
  claim if @magnitude() returns magnitude {
    @reaches(power) == (not @is_zero() and magnitude >= power)
  }

  numerals.has_more_digits(@coefficient.magnitude.value(), power - @exponent)
}

pub fn Number.line_up(self, exponent: Int) -> Integer {
  claim result.value() == @lined_up(exponent)

  if @exponent <= exponent { return @coefficient }
  @coefficient.mul(Integer.from_int(10).pow(@exponent - exponent))
}

// Returns -1, 0 or 1 as this number is less than, equal to or greater than the other.
pub fn Number.compare(self, other: Number) -> Int {
  claim (result <= 0) == at_most(self, other)
  claim (result >= 0) == at_most(other, self)

  @line_up(other.exponent).compare(other.line_up(@exponent))
}

pub fn Number.minus(self, other: Number) -> Number {
  Number {
    coefficient: @line_up(other.exponent).sub(other.line_up(@exponent)),
    exponent: min(@exponent, other.exponent),
  }
}

pub fn Number.times(self, count: Integer) -> Number {
  claim result.exponent == @exponent
  claim result.coefficient.value() == @coefficient.value() * count.value()

  Number { coefficient: @coefficient.mul(count), exponent: @exponent }
}

pub fn Number.product(self, other: Number) -> Number {
  Number { coefficient: @coefficient.mul(other.coefficient), exponent: @exponent + other.exponent }
}

// Returns the largest count of steps that doesn't go above this number.
pub fn Number.steps_below(self, step: Number) -> Integer {
  require step.is_positive()
  claim result.value() * step.lined_up(@exponent) <= @lined_up(step.exponent)

  @line_up(step.exponent).div_rounded(step.line_up(@exponent), :floor) else panic("a step isn't 0")
}

// Returns the smallest count of steps that reaches this number.
pub fn Number.steps_above(self, step: Number) -> Integer {
  require step.is_positive()
  claim result.value() * step.lined_up(@exponent) >= @lined_up(step.exponent)

  @line_up(step.exponent).div_rounded(step.line_up(@exponent), :ceiling)
    else panic("a step isn't 0")
}

// Returns the nearest float to the quotient, or none if there's no finite one.
pub fn Number.ratio(self, divisor: Number) -> F64? {
  @line_up(divisor.exponent).divide_to_float(divisor.line_up(@exponent))
}
