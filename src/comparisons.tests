import ./helpers { sets_of, shot_with }

const doses: List<Text> = ["control", "low", "high", "never imaged"]

// The low dose was taken with each of the others, which were never taken together.
fn chain() -> List<ImageSet> {
  sets_of([
    shot_with("a", "control"),
    shot_with("b", "low"),
    shot_with("c", "low", gain: 2),
    shot_with("d", "high", gain: 2),
  ])
}

test "a chain of sets connects groups, but is no basis for comparing its ends" {
  expect compare_all(chain(), doses[..3], none) == [
    Comparison { first: "control", second: "low", shared_sets: [0] },
    Comparison { first: "control", second: "high", shared_sets: [] },
    Comparison { first: "low", second: "high", shared_sets: [1] },
  ]
  expect clusters(chain(), doses).values() == [0, 0, 0, 3]
}

test "with a control, only the comparisons with it are made" {
  made = compare_all(chain(), doses, "low")
  expect made.map(each => "{each.first}/{each.second}")
    == ["control/low", "low/high", "low/never imaged"]
  expect made.map(each => each.is_flagged()) == [false, false, true]
}

expect compare_all([], doses, none).count(each => each.is_flagged()) == 6
