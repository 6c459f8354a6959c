import ./helpers { tolerances_of }

fn scale_of(values: [Text], amount: Str) -> Scale {
  Scale(values, tolerances_of(["gain={amount}"], ["gain"])[0])
}

test "a comma is a decimal mark, unless it might separate thousands" {
  scale = scale_of(["1,50", "1.5", "1,200", "0,125", "1.2,5", "5e-2"], "0")
  expect scale.band("1,50") == scale.band("1.5")
  expect scale.is_number("1,50")
  expect scale.band(each("1,200", "0,125", "1.2,5", "5e-2")) == off_scale
}

fn described(values: [Text]) -> Text { scale_of(values, "1").describe(values) }

test "values are given as a range, and then the others once each" {
  expect described(["off", "5.03", "auto", "4,970000", "5", "off"]) == "4.97 to 5.03, off, auto"
  expect described(["9", "10", "-0,5"]) == "-0.5 to 10"
  expect described(["05", "5,0", "5"]) == "5"
  expect described(["off", "1,200"]) == "off, 1,200"
}

type Tenths = Int where -30 <= it <= 30
type Amount = Int where 0 <= it <= 100

fn written(tenths: Int, mark: Str) -> Text {
  "{if tenths < 0 { "-" } else { "" }}{tenths.abs() / 10}{mark}{tenths.abs() % 10}"
}

test "two bands overlap exactly when their numbers differ by the amount or less" (
  drawn: List<Tenths>,
  amount: Amount,
  is_percentage: Bool,
) {
  scale = scale_of(
    drawn.flat_map(tenths => [written(tenths, "."), written(tenths, ",")]),
    if is_percentage { "{amount}%" } else { written(amount / 4, ".") },
  )
  for a in drawn {
    for b in drawn {
      limit = if is_percentage { amount * min(a.abs(), b.abs()) } else { amount / 4 * 100 }
      expect scale.band(written(a, ".")).overlaps(scale.band(written(b, ",")))
        == ((a - b).abs() * 100 <= limit)
    }
  }
}
