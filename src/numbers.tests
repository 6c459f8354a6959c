fn number(text: Str) -> Number { parse(text) else panic("the test's number is valid") }

fn are_equal(a: Number, b: Number) -> Bool { not a.is_below(b) and not b.is_below(a) }

test "a number is written without the zeros and the sign that don't change it" {
  texts = ["5", "200", "200.00", "007.50", ".5", "5.", "-.50", "-0.0", "-20.1"]
  expect texts.map(text => tidy(text) else "")
    == ["5", "200", "200", "7.5", "0.5", "5", "-0.5", "0", "-20.1"]
}

test "only the zeros that don't change a number are dropped" {
  cells = ["200", "200.00", "0.50", ".5", "-.50", "10.01", "1.4.0", "40x/1.30", "."]
  expect cells.map(cell => without_trailing_zeros(cell))
    == ["200", "200", "0.5", "0.5", "-0.5", "10.01", "1.4.0", "40x/1.30", "."]
}

test "only a column that's read as numbers loses its first zeros, the sign of zero and its commas" {
  cells = ["05", "05.0", "-0", "-.0", "1,50", "1,200"]
  expect cells.map(cell => tidy(cell) else "none") == ["5", "5", "0", "0", "1.5", "none"]
  expect cells.map(cell => without_trailing_zeros(cell))
    == ["05", "05", "-0", "-0", "1,50", "1,200"]
}

test "only a plain decimal is a number" {
  expect parse(each("", ".", "-", "--1", "+5", "off", "5 mW", "5e-2", "1.4.0", "1,5", " 5")) is none
}

test "no digit is lost, however many there are" {
  expect number("199.99999999999997").is_below(number("200"))
  expect number("-20.20000000000000001").is_below(number("-20.2"))
  expect number("1").is_below(number("1.{"0".repeat(6_000)}1"))
  expect are_equal(number("1.1").minus(number("1.0")), number("0.1"))
}

fn in_hundredths(count: Int) -> Number {
  number("{if count < 0 { "-" } else { "" }}{count.abs() / 100}.{(count.abs() % 100).zero_pad(2)}")
}

test "arithmetic on decimals matches that on their hundredths" (first: i16, second: i16) {
  (a, b) = (Int(first), Int(second))
  (x, y, hundred) = (in_hundredths(a), in_hundredths(b), Number.whole(100))
  expect x.is_below(y) == (a < b)
  expect x.is_negative() == (a < 0)
  expect are_equal(x.plus(y), in_hundredths(a + b))
  expect are_equal(x.minus(y), in_hundredths(a - b))
  expect are_equal(x.times(y).times(hundred), in_hundredths(a * b))
  expect are_equal(Number.whole(a).over(hundred), x)
}
