// What --tolerance allows: how far a measured setting may vary.
import ./numbers { Number, is_less }
import ./sheet { InputError }

pub type Tolerance {
  pub readonly column: Text,
  pub readonly as_typed: Text,
  amount: Number,
  is_percentage: Bool,
}
  claim @amount.top() >= 0
  claim not @is_percentage or @amount.top() <= 100 * @amount.bottom()

// Whether `high` is above `low` by the amount or less. Each side is multiplied by all the
// denominators, which leaves whole numbers.
pub spec fn Tolerance.reaches(self, low: Number, high: Number) -> Bool {
  opaque
  (from, to) = (low.top() * high.bottom(), high.top() * low.bottom())
  if @is_percentage {
    (to - from) * 100 * @amount.bottom() <= @amount.top() * min(max(from, -from), max(to, -to))
  } else {
    (to - from) * @amount.bottom() <= @amount.top() * low.bottom() * high.bottom()
  }
}

// Two numbers match if they differ by the amount or less. Any other value matches only itself.
pub spec fn Tolerance.lets_match(self, a: Text, b: Text) -> Bool {
  if numbers.in_cell(a) is some(first) and numbers.in_cell(b) is some(second) {
    @reaches(first, second) and @reaches(second, first)
  } else {
    a == b
  }
}

// A COLUMN=AMOUNT that's been taken apart, but not yet checked.
pub data Request { column: Text, amount: Text }

pub fn Request.of(option: Str) -> Request {
  (name, amount) = option.cut_last('=')
  Request { column: sheet.heading_key(name), amount: amount else "" }
}

// `ignored` has the heading of each column that's left out.
pub fn read(requests: [Request], settings: [Text], ignored: [Text]) -> List<Tolerance> {
  var allowed = List<Tolerance>()
  for Request { column, amount } in requests {
    if ignored.has(column) { fail refusal("{column} is also ignored") }

    if not settings.has(column) { fail refusal("the records have no setting called {column}") }
    if allowed.any(each => each.column == column) { fail refusal("{column} has two tolerances") }

    tolerance = parse(column, amount) else fail refusal(
      "{column} needs an amount of 0 or more, as in {column}=0.2, or a percentage from 0% to 100%"
    )
    allowed.push(tolerance)
  }

  allowed
}

fn refusal(problem: Str) -> InputError { InputError { message: "--tolerance: {problem}" } }

// Reads an amount such as 0.2 or 1%.
fn parse(column: Str, text: Str) -> Tolerance? {
  amount = try numbers.parse(text.trim_suffix("%"))
  is_percentage = text.ends_with("%")
  if amount.is_negative() or (is_percentage and Number.whole(100).is_below(amount)) { return none }
  Tolerance { column, as_typed: text, amount, is_percentage }
}

// Returns the highest number that matches `number`.
pub fn Tolerance.reach(self, number: Number) -> Number {
  claim every other: Number { is_less(result, other) == not @reaches(number, other) }

  if not @is_percentage { return number.plus(@amount) }

  // A percentage is of the number that's nearer to zero, which below zero is the higher one.
  hundred = Number.whole(100)
  factor = hundred.plus(@amount).over(hundred)
  highest = if number.is_negative() { number.over(factor) } else { number.times(factor) }
  spec (part, whole) = (@amount.top(), 100 * @amount.bottom())
  prove factor.top() == whole + part and factor.bottom() == whole
  prove every other: Number { is_less(highest, other) == not @reaches(number, other) } by {
    from = number.top() * other.bottom()
    to = other.top() * number.bottom()
    is_within_factor(from, to, part, whole)
    prove @reaches(number, other)
      == ((to - from) * whole <= part * min(max(from, -from), max(to, -to)))
  }

  highest
}

// A share of `part` in `whole` is the same as a factor of (whole + part) / whole.
proof fn is_within_factor(from: Int, to: Int, part: Int, whole: Int) {
  require 0 <= part <= whole and whole > 0
  claim ((to - from) * whole <= part * min(max(from, -from), max(to, -to)))
    == if from < 0 {
      to * (whole + part) <= from * whole
    } else {
      to * whole <= from * (whole + part)
    }
}
