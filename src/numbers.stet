// Exact numbers of any length. With floats, 1.0 and 1.1 would be more than 0.1 apart.
import big { Integer, Nat }

// A fraction, which needn't be in its lowest terms. So compare two by `is_below`, and not by `==`.
pub type Number { numerator: Integer, denominator: Integer }
  claim @denominator.value() > 0

pub spec fn Number.top(self) -> Int { @numerator.value() }

pub spec fn Number.bottom(self) -> Int {
  claim result > 0

  @denominator.value()
}

pub spec fn is_less(a: Number, b: Number) -> Bool {
  opaque
  a.top() * b.bottom() < b.top() * a.bottom()
}

// This is what sorting and searching need of `is_less`.
pub proof fn are_in_order() {
  claim every a: Number, b: Number { not (is_less(a, b) and is_less(b, a)) }
  claim every a: Number, b: Number, c: Number {
    not is_less(a, c) or is_less(a, b) or is_less(b, c)
  }
}

pub fn Number.whole(value: Int) -> Number {
  claim result.top() == value and result.bottom() == 1

  Number { numerator: Integer.from_int(value), denominator: Integer.from_int(1) }
}

pub fn Number.is_negative(self) -> Bool { @numerator.negative }

pub fn Number.is_below(self, other: Number) -> Bool {
  claim result == is_less(self, other)

  // Most of a column has the same number of places, and this saves the products.
  if @denominator == other.denominator { return @numerator.compare(other.numerator) < 0 }

  @numerator.mul(other.denominator).compare(other.numerator.mul(@denominator)) < 0
}

pub fn Number.plus(self, other: Number) -> Number {
  claim result.top() == @top() * other.bottom() + other.top() * @bottom()
  claim result.bottom() == @bottom() * other.bottom()

  Number {
    numerator: @numerator.mul(other.denominator).add(other.numerator.mul(@denominator)),
    denominator: @denominator.mul(other.denominator),
  }
}

pub fn Number.minus(self, other: Number) -> Number {
  @plus(Number { ..other, numerator: other.numerator.neg() })
}

pub fn Number.times(self, other: Number) -> Number {
  claim result.top() == @top() * other.top() and result.bottom() == @bottom() * other.bottom()

  Number {
    numerator: @numerator.mul(other.numerator),
    denominator: @denominator.mul(other.denominator),
  }
}

pub fn Number.over(self, divisor: Number) -> Number {
  proved require divisor.top() > 0
  claim result.top() == @top() * divisor.bottom() and result.bottom() == @bottom() * divisor.top()

  @times(Number { numerator: divisor.denominator, denominator: divisor.numerator })
}

// Writes a plain decimal, such as 5 or -20.1, without the zeros and the sign that don't change it.
// Returns none for anything else, such as 5e-2.
pub fn tidy(text: Str) -> Text? {
  (whole, rest) = text.trim_prefix("-").cut('.')
  digits = whole + (rest else "")
  if digits.is_empty() or not digits.bytes.all(byte => byte.is_digit()) { return none }

  (units, fraction) = (whole.trim_start_chars("0"), (rest else "").trim_end_chars("0"))
  if units.is_empty() and fraction.is_empty() { return "0" }

  sign = if text.starts_with("-") { "-" } else { "" }
  point = if fraction.is_empty() { "" } else { "." }
  "{sign}{units.pad_start(1, '0')}{point}{fraction}"
}

// Reads a plain decimal.
pub fn parse(text: Str) -> Number? {
  plain = try tidy(text)
  (whole, rest) = plain.trim_prefix("-").cut('.')
  fraction = rest else ""
  magnitude = try Nat.parse_decimal(whole + fraction, max_digits: plain.size)
  Number {
    numerator: Integer.from_sign_and_magnitude(plain.starts_with("-"), magnitude),
    denominator: Integer.from_int(10).pow(fraction.size),
  }
}

// A comma in the records is a decimal mark, unless it might separate thousands, as in 1,200.
pub fn with_point(cell: Str) -> Text? {
  if cell.cut(',').1?.size == 3 { none } else { cell.replace(",", ".") }
}

// Reads a plain decimal from the records, where it may have a comma.
pub fn in_cell(cell: Str) -> Number? { parse(try with_point(cell)) }
