import ./helpers { Few, sheet_of }

// Only power has a tolerance.
fn count(rows: [Text]) -> Int {
  source = sheet_of("image;channel;time;lamp_hours;power;gain;session\n{rows.join("\n")}")
  counted_once(records.read([source], []), ["power"]).size
}

const usual_row: List<Text> = ["a", "GFP", "2026-03-02", "1", "1", "1", "1"]

// Each list has the ways to write one value of the column, and no two lists mean the same.
fn expect_meanings(column: Size, meanings: [List<Text>]) {
  cells = meanings.flat_map(ways => ways)
  for a in cells {
    for b in cells {
      var first = copy usual_row, second = copy usual_row
      first[column] = a
      second[column] = b
      are_the_same = meanings.any(ways => ways.has(a) and ways.has(b))
      expect (a, b, count([first.join(";"), second.join(";")]))
        == (a, b, if are_the_same { 1 } else { 2 })
    }
  }
}

test "two times agree if they stand for the same day, minute or second" {
  expect_meanings(2, [
    ["2026-03-02"],
    ["2026-03-02 00:00", "2026-03-02 0:00"],
    ["2026-03-02 09:00", "2026-03-02 9:00", "2026-03-02T09:00"],
    ["2026-03-02 09:00:00", "2026-03-02T9:00:00", "2026-03-02 09:00:00.9"],
    ["2026-03-02 09:00:01"],
    ["Monday"],
    ["Tuesday"],
    ["", "NA"],
  ])
}

test "lamp hours agree if they're the same number" {
  expect_meanings(3, [
    ["4.5", "4,5", "04,50", "4.500", "+4.5", "45e-1"],
    ["4.50000000000000000001"],
    ["4,500"],
    ["4500", "4.5E+03"],
    ["0", "-0", "0,0"],
    ["-1.5", "-1,5"],
    ["old"],
    ["new"],
    [""],
  ])
}

test "values of a setting with a tolerance agree if they're the same plain decimal" {
  expect_meanings(4, [
    ["4.5", "4,5", "04,50", "4.500"],
    ["4.50000000000000000001"],
    ["-4.5", "-4,5"],
    ["4,500"],
    ["45e-1"],
    ["+4.5"],
    ["0", "-0", ",0"],
    ["off"],
    ["Off"],
    [""],
  ])
}

test "any other value agrees only if it matches" {
  expect_meanings(5, [["4.5", "4.50"], ["4,5"], ["4,50"], ["04.5"], [""]])
  expect_meanings(6, [["1"], ["1.0"], ["01"]])
  expect_meanings(each(0, 1), [["1"], ["01"], ["b"]])
}

test "each different record is kept once, in whatever order they come" (
  rows: List<(Few, Few, Bool)>,
) {
  written = rows.map(((image, power, has_comma)) => {
    "{image};GFP;2026-03-02;1;{power}{if has_comma { "," } else { "." }}5;1;1"
  })

  expect count(written) == Set.of(rows.map(row => (row.0, row.1))).size
}
