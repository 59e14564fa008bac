// Exact fractions of any size. Every number in a carton is one, so that three thirds of a wall are
// exactly as long as the wall.
import big { Integer }

// It's always in lowest terms with a positive denominator, so `==` compares values.
pub type Fraction { pub readonly numerator: Integer, pub readonly denominator: Integer }
  claim @denominator.value() > 0

pub spec fn Fraction.top(self) -> Int { @numerator.value() }
pub spec fn Fraction.bottom(self) -> Int { @denominator.value() }

// Whether it has the value of top / bottom.
pub spec fn Fraction.is_ratio(self, top: Int, bottom: Int) -> Bool {
  @top() * bottom == top * @bottom()
}

pub spec fn Fraction.is_below(self, other: Fraction) -> Bool {
  opaque
  @top() * other.bottom() < other.top() * @bottom()
}

pub proof fn are_ordered() {
  claim every a: Fraction {
    every b: Fraction { not (a.is_below(b) and b.is_below(a)) }
  }

  claim every a: Fraction {
    every b: Fraction {
      every c: Fraction {
        if a.is_below(c) { a.is_below(b) or b.is_below(c) }
      }
    }
  }
}

const min_printed_places = 6

pub fn Fraction.whole(n: Int) -> Fraction {
  claim result.top() == n and result.bottom() == 1

  Fraction { numerator: Integer.from_int(n), denominator: Integer.from_int(1) }
}

// Reads a number such as 12, 0.45 or -3.
pub fn Fraction.parse(text: Str) -> Fraction? {
  (whole, after_point) = text.cut('.')
  if not is_digits(whole.trim_prefix("-")) { return none }
  if after_point is some(digits) and not is_digits(digits) { return none }

  places = after_point else ""
  numerator = try Integer.parse_decimal(whole + places, max_digits: text.size)
  Fraction.ratio(numerator, Integer.from_int(10).pow(places.size))
}

fn is_digits(text: Str) -> Bool { not text.is_empty() and text.bytes.all(b => b.is_digit()) }

pub fn Fraction.ratio(numerator: Integer, denominator: Integer) -> Fraction {
  require not denominator.is_zero()
  claim result.is_ratio(numerator.value(), denominator.value())

  common = numerator.magnitude.gcd(denominator.magnitude).to_integer().mul_int(denominator.sign())
  Fraction {
    numerator: divide_exactly(numerator, common),
    denominator: divide_exactly(denominator, common),
  }
}

pub fn divide_exactly(multiple: Integer, divisor: Integer) -> Integer {
  claim result.value() * divisor.value() == multiple.value()

  division = multiple.div_rem_truncated(divisor) else panic("the divisor isn't zero")
  if not division.remainder.is_zero() { panic("the divisor leaves no remainder") }
  division.quotient
}

pub fn Fraction.sign(self) -> Int { @numerator.sign() }

pub fn Fraction.neg(self) -> Fraction { Fraction { ..self, numerator: @numerator.neg() } }

pub fn Fraction.add(self, other: Fraction) -> Fraction {
  claim result.is_ratio(
    @top() * other.bottom() + other.top() * @bottom(),
    @bottom() * other.bottom(),
  )

  numerator = @numerator.mul(other.denominator).add(other.numerator.mul(@denominator))
  Fraction.ratio(numerator, @denominator.mul(other.denominator))
}

pub fn Fraction.sub(self, other: Fraction) -> Fraction {
  claim result.is_ratio(
    @top() * other.bottom() - other.top() * @bottom(),
    @bottom() * other.bottom(),
  )

  @add(other.neg())
}

pub fn Fraction.mul(self, other: Fraction) -> Fraction {
  claim result.is_ratio(@top() * other.top(), @bottom() * other.bottom())

  Fraction.ratio(@numerator.mul(other.numerator), @denominator.mul(other.denominator))
}

pub fn Fraction.half(self) -> Fraction { Fraction.ratio(@numerator, @denominator.mul_int(2)) }

// Returns none if `other` is zero.
pub fn Fraction.div(self, other: Fraction) -> Fraction? {
  claim (result is none) == (other.top() == 0)
  claim if result is some(quotient) {
    quotient.is_ratio(@top() * other.bottom(), @bottom() * other.top())
  }

  if other.sign() == 0 { return none }
  Fraction.ratio(@numerator.mul(other.denominator), @denominator.mul(other.numerator))
}

pub fn Fraction.is_less_than(self, other: Fraction) -> Bool {
  claim result == (@top() * other.bottom() < other.top() * @bottom())
  claim result == @is_below(other)

  @numerator.mul(other.denominator).compare(other.numerator.mul(@denominator)) < 0
}

pub fn Fraction.lesser(self, other: Fraction) -> Fraction {
  if other.is_less_than(self) { other } else { self }
}

pub fn Fraction.greater(self, other: Fraction) -> Fraction {
  if @is_less_than(other) { other } else { self }
}

pub Fraction is Shown {
  fn text(self) -> Text { decimal_text(@numerator, @denominator) }
}

// Writes two numbers that are being compared, with enough places to tell them apart.
pub fn contrast(a: Fraction, b: Fraction) -> (Text, Text) {
  denominator = a.denominator.mul(b.denominator)
  (
    decimal_text(a.numerator.mul(b.denominator), denominator),
    decimal_text(b.numerator.mul(a.denominator), denominator),
  )
}

// Writes a quotient as a decimal. It has enough places that two different numerators over the same
// denominator never look alike.
pub fn decimal_text(numerator: Integer, denominator: Integer) -> Text {
  rounded_text(numerator, denominator, places_for(denominator))
}

// Returns enough places to tell apart any two numbers that differ by 1 / `parts` or more.
pub fn places_for(parts: Integer) -> Size { max(min_printed_places, parts.decimal().size) }

// Returns a quotient in units of its last place.
pub fn rounded(numerator: Integer, denominator: Integer, places: Size) -> Integer {
  numerator.mul(Integer.from_int(10).pow(places)).div_rounded(denominator, :half_even)
    else panic("a denominator isn't zero")
}

pub fn rounded_text(numerator: Integer, denominator: Integer, places: Size) -> Text {
  scaled = rounded(numerator, denominator, places)
  var digits = scaled.abs().decimal().pad_start(places + 1, '0')
  digits.insert(digits.size - places, ".")
  while digits.ends_with("0") { _ = digits.pop() }

  sign = if scaled.negative { "-" } else { "" }
  sign + digits.trim_suffix(".")
}
