fn number(text: Str) -> Fraction { Fraction.parse(text) else panic("that's a number") }

fn ratio(numerator: Int, denominator: Int) -> Fraction {
  Fraction.whole(numerator).div(Fraction.whole(denominator)) else panic("it isn't over zero")
}

test "a decimal of up to six places prints as it was written" {
  text = each("0", "7", "100", "-12.5", "-0.25", "0.001", "12345678901234567890123.456789")
  expect "{number(text)}" == text
}

test "only plain decimals are numbers" {
  expect Fraction.parse(each("", "-", ".5", "5.", "1.2.3", "1e3", "+1", "--1", "1.-2", " 1"))
    is none
}

test "sums that floats get wrong are exact" {
  expect number("0.1").add(number("0.2")) == number("0.3")
  expect ratio(100, 3).mul(number("3")) == number("100.00")
}

expect number("0.00000000000000000000288").mul(number("100000000000000000000000")) == number("288")
expect number("1").div(number("0")) is none
expect "{ratio(2, -3)}" == "-0.666667"
expect "{ratio(1, 3_000_000_000)}" == "0.0000000003"

type Small = Int where -1000 <= it <= 1000
type Divisor = Int where 1 <= it <= 1000

test "arithmetic follows the school rules" (a: Small, b: Divisor, c: Small, d: Divisor) {
  left = ratio(a, b)
  right = ratio(c, d)
  expect left.add(right) == ratio(a * d + c * b, b * d)
  expect left.sub(right) == ratio(a * d - c * b, b * d)
  expect left.mul(right) == ratio(a * c, b * d)
  expect left.is_less_than(right) == (a * d < c * b)
  if c != 0 { expect left.div(right) == ratio(a * d, b * c) }
}

test "neighbors never print alike" (numerator: i32, denominator: u32) {
  over = Integer.from_int(Int(denominator) + 1)
  lower = Integer.from_int(numerator)
  expect decimal_text(lower, over) != decimal_text(lower.add_int(1), over)
}
