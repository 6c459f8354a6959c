fn reaches(amount: Str, low: Str, high: Str) -> Bool {
  tolerance = parse("gain", amount) else panic("the test's amount is valid")
  (some(from), some(to)) = (numbers.parse(low), numbers.parse(high)) else panic("they're numbers")
  not tolerance.reach(from).is_below(to)
}

test "numbers may differ by the amount, and no more" {
  expect reaches("0.1", "1.0", "1.1") and not reaches("0.1", "1.0", "1.10000000000000000001")
  expect reaches("0.1", "-0.05", "0.05") and not reaches("0.1", "-0.05", "0.06")
  expect reaches("0", "5", "5.0") and not reaches("0", "199.99999999999997", "200")
}

test "a percentage is of the number that's nearer to zero" {
  expect reaches("1%", "200", "202") and not reaches("1%", "200", "202.01")
  expect reaches("1%", "-20.2", "-20") and not reaches("1%", "-20.20000000000000001", "-20")
  expect reaches("100%", "1", "2") and not reaches("100%", "1", "2.1")
  expect reaches("100%", "0", "0") and not reaches("100%", "0", "0.001")
  expect not reaches("100%", "-0.001", each("0", "0.001"))
}

fn outcome(given: [Text]) -> Text {
  requests = given.map(option => Request.of(option))
  found = read(requests, ["power_mw", "a=b"], ["stage_x"]) catch e { return e.message }
  found.map(each => "{each.column} by {each.as_typed}").join(", ")
}

test "a column is matched as a heading is, and its amount is kept as typed" {
  expect outcome(["a=b=100.0%", "Power mW=0.10"]) == "a=b by 100.0%, power_mw by 0.10"
}

test "a bad or absent amount is refused" {
  rest = each("", "=", "=%", "=-1", "=-1%", "=100.01%", "=1%%", "=1e-2", "=0,2", "=0.2 mW")
  expect outcome(["power_mw{rest}"]).starts_with("--tolerance: power_mw needs an amount of 0 or")
}

test "only a setting that's compared can have a tolerance, and only one" {
  expect outcome(["gian=1"]) == "--tolerance: the records have no setting called gian"
  expect outcome(["stage_x=1"]) == "--tolerance: stage_x is also ignored"
  expect outcome(["power_mw=1", "Power mW=1"]) == "--tolerance: power_mw has two tolerances"
}
