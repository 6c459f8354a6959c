import ./helpers { measured, shot_with, tolerating, usual }

fn extent(factor: Factor, first: [Shot], second: [Shot]) -> Extent? {
  Tracker(first + second, [factor], usual).between("x", "y").first()?.extent
}

fn of_gains(first: [Int], second: [Int]) -> Extent? {
  extent(
    :setting(0),
    first.map(gain => shot_with("a", "x", gain)),
    second.map(gain => shot_with("b", "y", gain)),
  )
}

fn of_ages(first: [Int], second: [Int]) -> Extent? {
  extent(
    :lamp_age,
    first.map(age => shot_with("a", "x", hours: age)),
    second.map(age => shot_with("b", "y", hours: age)),
  )
}

test "a setting tracks the treatment if at most half of each group is matched" {
  expect of_gains([1, 3], [2, 4]) == :wholly
  expect of_gains([1, 1, 1, 2], [2, 1, 2, 2]) == :partly
  expect of_gains([1, 1, 2], [1, 2, 2]) is none
}

test "groups of different sizes can be balanced" {
  expect of_gains([1, 2], [2, 1, 2, 1, 2, 1, 2, 1]) is none
}

test "lamp ages within the limit match" {
  expect of_ages([0, 10], [50, 60]) is none
  expect of_ages([0, 10], [60, 61]) == :partly
  expect of_ages([0, 10], [61, 62]) == :wholly
}

fn of_measured(amount: Str, first: [Text], second: [Text]) -> Extent? {
  shots = first.map(value => measured("a", [value], group: "x"))
    + second.map(value => measured("b", [value], group: "y"))
  tracker = Tracker(shots, [Factor.setting(0)], tolerating(["a={amount}"], shots))
  tracker.between("x", "y").first()?.extent
}

test "values within a setting's tolerance are in common" {
  expect of_measured("0.1", ["4.97", "5.03"], ["5.01", "5.1"]) is none
  expect of_measured("0.1", ["4.97", "5.03"], ["5.13", "5.14"]) == :partly
  expect of_measured("0.1", ["4.97", "5.03"], ["5.131", "5.14"]) == :wholly
}

test "groups whose ranges overlap can still have no value in common" {
  expect of_measured("1%", ["1", "10"], ["5"]) == :wholly
}

test "a value that isn't a number is only in common with itself" {
  expect of_measured("9", ["off", "1"], ["off", "20"]) == :partly
  expect of_measured("9", ["off", "1"], ["auto", "1 mW"]) == :wholly
}

expect of_gains([], [1]) is none

type Gain = Int where 0 <= it <= 3

test "the matched share is the sum of each value's smaller share" (
  first: List<Gain>,
  second: List<Gain>,
) {
  matched = [0, 1, 2, 3].sum(gain => {
    min(
      first.count(each => each == gain) * second.size,
      second.count(each => each == gain) * first.size,
    )
  })

  length = first.size * second.size
  expected: Extent? = if length == 0 or 2 * matched > length {
    none
  } else if matched == 0 {
    :wholly
  } else {
    :partly
  }

  expect of_gains(first.map(gain => Int(gain)), second.map(gain => Int(gain))) == expected
}
