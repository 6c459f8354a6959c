import ./helpers { sets_of, shot_with, usual }

const doses: List<Text> = ["control", "low", "high", "never imaged"]

// The low dose was taken with each of the others, which were never taken together.
fn chain() -> List<ImageSet> {
  sets_of([
    shot_with("a", "control"),
    shot_with("b", "low"),
    shot_with("c", "low", gain: 2),
    shot_with("d", "high", gain: 2),
  ])
}

fn untracked() -> Tracker { Tracker([], [], usual) }

test "a chain of sets connects groups, but is no basis for comparing its ends" {
  expect compare_all(chain(), doses[..3], none, untracked()) == [
    Comparison { first: "control", second: "low", shared_sets: [0], tracked: [] },
    Comparison { first: "control", second: "high", shared_sets: [], tracked: [] },
    Comparison { first: "low", second: "high", shared_sets: [1], tracked: [] },
  ]
  expect connected_groups(chain(), doses).values() == [0, 0, 0, 3]
}

test "with a control, only the comparisons with it are made" {
  made = compare_all(chain(), doses, "low", untracked())
  expect made.map(each => "{each.first}/{each.second}")
    == ["control/low", "low/high", "low/never imaged"]
  expect made.map(each => each.is_flagged()) == [false, false, true]
}

expect compare_all([], doses, none, untracked()).count(each => each.is_flagged()) == 6
