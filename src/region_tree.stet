// Finds the regions that may meet a given one, without trying them all.
import ./bands { Band, Region }

// The numbers in a leaf are positions among the regions that the tree was built from. On a fork's
// axis, no region in `lower` reaches above `lower_to`, and none in `upper` below `upper_from`.
pub type RegionTree =
  | leaf(List<Int>)
  | fork(axis: Int, lower: RegionTree, lower_to: Int, upper: RegionTree, upper_from: Int)

const leaf_size = 4

// All the regions have to have the same axes, and at least one.
pub fn RegionTree.of(regions: [Region]) -> RegionTree {
  build(regions, List.filled_by(regions.size, at => at))
}

fn build(regions: [Region], unsorted: [Int]) -> RegionTree {
  var members = copy unsorted
  if members.size <= leaf_size { return :leaf(members) }

  axis = tightest_axis(regions, members)
  members.sort_by_int(at => regions[at][axis].from)
  (lower, upper) = (members[..members.size / 2], members[members.size / 2..])
  lower_to = lower.map(at => regions[at][axis].to).max() else panic("neither half is empty")
  :fork(axis, build(regions, lower), lower_to, build(regions, upper), regions[upper[0]][axis].from)
}

// Returns the axis on which the bands are narrowest for how far they're spread, since a fork there
// rules out the most. The choice only affects the speed.
fn tightest_axis(regions: [Region], members: [Int]) -> Int {
  shares = List.filled_by(regions[members[0]].size, axis => {
    var lowest = Int.max_value(), highest = Int.min_value(), widths = 0.0
    for at in members {
      band = regions[at][axis]
      lowest = min(lowest, band.from)
      highest = max(highest, band.from)
      widths += F64(band.to - band.from + 1)
    }

    widths / F64(highest - lowest + 1)
  })

  shares.find_min_by(share => share) else panic("there's an axis")
}

// Adds the position of each region that meets `wanted`, along with some that don't.
pub fn RegionTree.search(self, wanted: [Band], edit found: List<Int>) {
  match self {
    :leaf(members) => found.extend(members)
    :fork(axis, lower, lower_to, upper, upper_from) => {
      if wanted[axis].from <= lower_to { lower.search(wanted, edit found) }
      if upper_from <= wanted[axis].to { upper.search(wanted, edit found) }
    }
  }
}
