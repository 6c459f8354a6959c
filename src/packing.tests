import ./bands { Band }

fn regions_from(starts: [Int]) -> List<Region> {
  starts.map(from => [Band { from, to: from + 10 }])
}

test "a piece is split if its regions don't all meet" {
  expect pack(regions_from([0, 10, 20, 30]), [1, 1, 1, 1]) == [[0, 1], [2, 3]]
  expect pack(regions_from([0, 10, 20, 30]), [3, 2, 2, 1]) == [[3], [1, 2], [0]]
}

test "a piece takes in the later ones that fit, in the order of their numbers" {
  expect pack(regions_from([10, 0, 20, 30]), [1, 2, 3, 4]) == [[0, 1], [2, 3]]
  expect pack(regions_from([10, 0, 20, 30]), [1, 3, 2, 4]) == [[0, 2], [1], [3]]
}
