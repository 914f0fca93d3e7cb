test "numbers are read exactly" {
  expect Number.read("12") == Number(12, 0)
  expect Number.read("-0.50") == Number(-5, -1)
  expect Number.read("+1200") == Number(12, 2)
  expect Number.read("1.5E+06") == Number(15, 5)
  expect Number.read(".007e-2") == Number(7, -5)
  expect Number.read("5.") == Number(5, 0)
  expect Number.read("-0.0e9") == Number(0, 0)
  expect Number.read("0.30000000000000001") == Number(30_000_000_000_000_001, -17)
}

test "other text isn't a number" {
  expect Number.read(each("", "-", ".", "e5", "1e", "1e1.5", "1.2.3", "--1", "-+1", ".-1")) is none
  expect Number.read(each("nan", "inf", "0x10", "1_000", "1,000", " 1", "é0", "1e9999999999"))
    is none
  expect Number.read(each("25k", "1.5M", "1B", "2T", "0k")) is none
}

test "the magnitude is the place of the first digit" {
  expect Number(35, 1).magnitude() == 2
  expect Number(-35, -3).magnitude() == -2
  expect Number(1000, 0).magnitude() == 3
}

type Places = Int where 0 <= it <= 4

fn ten_thousandths(coefficient: i16, places: Places) -> Int {
  Int(coefficient) * Int(10).pow(4 - places)
}

test "arithmetic agrees with whole numbers" (a: i16, a_places: Places, b: i16, b_places: Places) {
  (x, y) = (Number(a, -a_places), Number(b, -b_places))
  (whole_x, whole_y) = (ten_thousandths(a, a_places), ten_thousandths(b, b_places))
  expect x.compare(y) == (whole_x - whole_y).sign()
  expect x.minus(y).compare(Number(whole_x - whole_y, -4)) == 0
  expect x.product(y).compare(Number(whole_x * whole_y, -8)) == 0
  expect x.ratio(y) == if b == 0 { none } else { F64(whole_x) / F64(whole_y) }
}
