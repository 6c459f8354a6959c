type Small = Int where 0 <= it <= 12
data Side { from: Small, length: Small }

fn region_of(sides: [Side]) -> Region {
  sides.map(side => Band { from: side.from, to: side.from + side.length / 3 })
}

test "a search finds just the later regions that meet the wanted one" (drawn: List<[Side; 3]>) {
  regions = drawn.map(sides => region_of(sides))
  tree = RegionTree.of(regions, leaf_size: 2)
  positions = List.filled_by(regions.size, at => at)
  for after, wanted in regions {
    var found = List<Int>()
    tree.search(wanted, after, edit found)
    expect found.sorted() == positions.filter(at => at > after and bands.meet(wanted, regions[at]))
  }
}

fn RegionTree.axes(self) -> List<Int> {
  :fork(axis, lower, _, upper, _) = self else return []
  [axis] + lower.axes() + upper.axes()
}

test "the tree forks on the axis that parts the regions, whichever that is" {
  tight = each(0..3)
  regions = List.filled_by(1_000, at => {
    List.filled_by(3, axis => if axis == tight {
      Band.at(at)
    } else {
      Band { from: at % 7, to: 9 }
    })
  })

  expect Set.of(RegionTree.of(regions).axes()).keys() == [tight]
}
