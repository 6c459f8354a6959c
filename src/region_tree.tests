type Small = Int where 0 <= it <= 12
data Side { from: Small, length: Small }

fn region_of(sides: [Side]) -> Region {
  sides.map(side => Band { from: side.from, to: side.from + side.length / 3 })
}

test "a search finds each region that meets the wanted one" (drawn: List<[Side; 3]>) {
  regions = drawn.map(sides => region_of(sides))
  tree = RegionTree.of(regions)
  for wanted in regions {
    var found = List<Int>()
    tree.search(wanted, edit found)
    for at, region in regions { expect found.has(at) or not bands.meet(wanted, region) }
  }
}

test "a search passes over most regions, whichever axis parts them" {
  tight = each(0..3)
  regions = List.filled_by(1_000, at => {
    List.filled_by(3, axis => if axis == tight {
      Band.at(at)
    } else {
      Band { from: at % 7, to: 9 }
    })
  })

  var found = List<Int>()
  RegionTree.of(regions).search(regions[500], edit found)
  expect found.has(500) and found.size <= leaf_size
}
