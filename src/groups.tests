import ./helpers { sheet_of }

fn assignments(rows: Str) -> Assignments { read(sheet_of("image,group\n{rows}")) }

test "an image may be listed twice, or with no group" {
  found = assignments("a,Aa\nb,aa\nc,\na,Aa\na,\n")
  expect found.names == ["Aa", "aa"]
  expect found.by_image.keys() == ["a", "b", "c"]
  expect found.group_of("a") == "Aa"
  expect found.group_of(each("c", "d")) is none
}

test "assignments that contradict each other, or leave nothing to compare, are refused" {
  expect assignments("a,control\na,treated\n") fails InputError {
    message: "in.csv, line 3: a is in both control and treated",
  }

  expect assignments("a,control\nb,control\n") fails InputError {
    message: "in.csv: there have to be at least two groups to compare",
  }
}
