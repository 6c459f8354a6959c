// What --tolerance allows: how far a measured setting may vary.
import ./numbers { Number }
import ./sheet { InputError }

pub type Allowance { pub readonly as_typed: Text, amount: Number, is_percentage: Bool }

// `given` has each COLUMN=AMOUNT, and `ignored` each column that's left out, as the user typed
// them. The result is by the column's heading, in the order given.
pub fn read(given: [Text], settings: [Text], ignored: [Text]) -> Map<Text, Allowance> {
  var by_column = Map<Text, Allowance>()
  for option in given {
    (name, amount) = option.cut_last('=')
    column = sheet.heading_key(name)
    if ignored.any(each => sheet.heading_key(each) == column) {
      fail refusal("{column} is also ignored")
    }

    if not settings.has(column) { fail refusal("the records have no setting called {column}") }
    if by_column.has(column) { fail refusal("{column} has two tolerances") }

    by_column[column] = parse(amount else "") else fail refusal(
      "{column} needs an amount of 0 or more, as in {column}=0.2, or a percentage from 0% to 100%"
    )
  }

  by_column
}

fn refusal(problem: Str) -> InputError { InputError { message: "--tolerance: {problem}" } }

// Reads an amount such as 0.2 or 1%.
pub fn parse(text: Str) -> Allowance? {
  amount = try numbers.parse(text.trim_suffix("%"))
  is_percentage = text.ends_with("%")
  if amount.is_negative() or (is_percentage and Number.whole(100).is_below(amount)) { return none }
  Allowance { as_typed: text, amount, is_percentage }
}

// Returns the highest number that matches `number`.
pub fn Allowance.reach(self, number: Number) -> Number {
  if not @is_percentage { return number.plus(@amount) }

  // A percentage is of the number that's nearer to zero, which below zero is the higher one.
  hundred = Number.whole(100)
  factor = hundred.plus(@amount).over(hundred)
  if number.is_negative() { number.over(factor) } else { number.times(factor) }
}
