import ./helpers { sets_of, shot_with }

// Each list has the gains of one group's images. Returns the strays, as group and gain.
fn strays_among(control: [Int], treated: [Int]) -> List<Text> {
  shots = control.map(gain => shot_with("c{gain}", "control", gain))
    + treated.map(gain => shot_with("t{gain}", "treated", gain))
  image_sets = sets_of(shots)
  find(image_sets).flat_map(each => image_sets[each.set].shots.map(shot => shot.image))
}

test "an image that matches neither its group nor another is a stray" {
  expect strays_among([1, 1], [1, 1, 2]) == ["t2"]
}

test "a smaller set that has both groups holds no strays" {
  expect strays_among([1, 1, 2], [1, 1, 2]).is_empty()
}

test "the images that can be compared aren't the strays, even if they're fewer" {
  expect strays_among([1], [1, 2, 2]) == ["t2", "t2"]
}

test "groups that never meet are a flagged comparison, and not all strays" {
  expect strays_among([1, 1], [2, 2]).is_empty()
  expect strays_among([1, 1], [2, 3, 3]) == ["t2"]
  expect strays_among([1, 1], [2, 3]) == ["t3"]
}
