// Exact numbers of any length. With floats, 1.0 and 1.1 would be more than 0.1 apart.
import big { Integer, Nat }

// A fraction, which needn't be in its lowest terms. So compare two by `is_below`, and not by `==`.
pub type Number { numerator: Integer, denominator: Integer }
  claim @denominator.value() > 0

pub spec fn Number.top(self) -> Int { @numerator.value() }

pub spec fn Number.bottom(self) -> Int {
  claim result > 0

  @denominator.value()
}

pub spec fn is_less(a: Number, b: Number) -> Bool {
  opaque
  a.top() * b.bottom() < b.top() * a.bottom()
}

// This is what sorting and searching need of `is_less`.
pub proof fn are_in_order() {
  claim every a: Number, b: Number { not (is_less(a, b) and is_less(b, a)) }
  claim every a: Number, b: Number, c: Number {
    not is_less(a, c) or is_less(a, b) or is_less(b, c)
  }
}

pub fn Number.whole(value: Int) -> Number {
  claim result.top() == value and result.bottom() == 1

  Number { numerator: Integer.from_int(value), denominator: Integer.from_int(1) }
}

pub fn Number.is_negative(self) -> Bool { @numerator.negative }

pub fn Number.is_below(self, other: Number) -> Bool {
  claim result == is_less(self, other)

  // Most of a column has the same number of places, and this saves the products.
  if @denominator == other.denominator { return @numerator.compare(other.numerator) < 0 }

  @numerator.mul(other.denominator).compare(other.numerator.mul(@denominator)) < 0
}

pub fn Number.plus(self, other: Number) -> Number {
  claim result.top() == @top() * other.bottom() + other.top() * @bottom()
  claim result.bottom() == @bottom() * other.bottom()

  Number {
    numerator: @numerator.mul(other.denominator).add(other.numerator.mul(@denominator)),
    denominator: @denominator.mul(other.denominator),
  }
}

pub fn Number.minus(self, other: Number) -> Number {
  @plus(Number { ..other, numerator: other.numerator.neg() })
}

pub fn Number.times(self, other: Number) -> Number {
  claim result.top() == @top() * other.top() and result.bottom() == @bottom() * other.bottom()

  Number {
    numerator: @numerator.mul(other.numerator),
    denominator: @denominator.mul(other.denominator),
  }
}

pub fn Number.over(self, divisor: Number) -> Number {
  proved require divisor.top() > 0
  claim result.top() == @top() * divisor.bottom() and result.bottom() == @bottom() * divisor.top()

  @times(Number { numerator: divisor.denominator, denominator: divisor.numerator })
}

// A plain decimal, such as 5 or -20.1, without the zeros at the end of its fraction. This keeps the
// digits, since a float would make two long serial numbers equal.
data Digits { is_negative: Bool, whole: Str, fraction: Str }

// Returns none for anything but a plain decimal, such as 5e-2.
fn Digits.of(text: Str) -> Digits? {
  (whole, rest) = text.trim_prefix("-").cut('.')
  fraction = rest else ""
  if whole.is_empty() and fraction.is_empty() { return none }
  if not are_digits(whole) or not are_digits(fraction) { return none }

  Digits { is_negative: text.starts_with("-"), whole, fraction: fraction.trim_end_chars("0") }
}

fn are_digits(text: Str) -> Bool { text.bytes.all(byte => byte.is_digit()) }

// Drops the zeros at the start, and the sign of zero.
fn Digits.shortest(self) -> Digits {
  whole = @whole.trim_start_chars("0")
  is_zero = whole.is_empty() and @fraction.is_empty()
  Digits { ..self, is_negative: @is_negative and not is_zero, whole }
}

fn Digits.written(self) -> Text {
  sign = if @is_negative { "-" } else { "" }
  units = if @whole.is_empty() { "0" } else { @whole }
  point = if @fraction.is_empty() { "" } else { "." }
  "{sign}{units}{point}{@fraction}"
}

// Reads a plain decimal.
pub fn parse(text: Str) -> Number? {
  Digits { is_negative, whole, fraction } = (try Digits.of(text)).shortest()
  digits = "0{whole}{fraction}"
  magnitude = try Nat.parse_decimal(digits, max_digits: digits.size)
  Number {
    numerator: Integer.from_sign_and_magnitude(is_negative, magnitude),
    denominator: Integer.from_int(10).pow(fraction.size),
  }
}

// A comma in the records is a decimal mark, unless it might separate thousands, as in 1,200.
fn with_point(cell: Str) -> Text? {
  if cell.cut(',').1?.size == 3 { none } else { cell.replace(",", ".") }
}

// Reads a plain decimal from the records, where it may have a comma.
pub fn in_cell(cell: Str) -> Number? { parse(try with_point(cell)) }

// Writes equal plain decimals alike, for a column that's read as numbers.
pub fn tidy(cell: Str) -> Text? {
  pointed = try with_point(cell)
  (try Digits.of(pointed)).shortest().written()
}

// Like `tidy`, but also takes a number that's written like 1e2 or +5, as the nearest float.
pub fn tidy_any_form(cell: Str) -> Text? {
  if tidy(cell) is some(plain) { return plain }

  pointed = try with_point(cell)
  "{try pointed.to_float()}"
}

// Makes 200.0 into 200, in any column, and leaves other text alone. A setting with no tolerance has
// to match exactly, and may be a code and not a number. So unlike `tidy`, this keeps 05 apart from
// 5, -0 from 0, and 1,5 from 1.5.
pub fn without_trailing_zeros(cell: Str) -> Text {
  if cell.has('.') and Digits.of(cell) is some(digits) { digits.written() } else { cell }
}
