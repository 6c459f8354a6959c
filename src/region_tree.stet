// Finds the regions that meet a given one, without trying them all.
import ./bands { Band, Region, do_meet }

// A region, and its position among those that the tree was built from.
pub data Entry { at: Int, region: Region }

// On a fork's axis, no region in `lower` reaches above `lower_to`, and none in `upper` below
// `upper_from`. A leaf has copies of its regions, which are then close together in memory.
pub type RegionTree =
  | leaf(List<Entry>)
  | fork(axis: Int, lower: RegionTree, lower_to: Int, upper: RegionTree, upper_from: Int)

pub spec fn RegionTree.has(self, entry: Entry) -> Bool {
  match self {
    :leaf(entries) => entries.has(entry)
    :fork(_, lower, _, upper, _) => lower.has(entry) or upper.has(entry)
  }
}

// Whether each fork's limits are true of the regions below it.
pub spec fn RegionTree.is_sound(self) -> Bool {
  :fork(axis, lower, lower_to, upper, upper_from) = self else return true
  lower.is_sound() and upper.is_sound() and every entry: Entry {
    (not lower.has(entry) or (entry.region.get(axis) is some(band) and band.to <= lower_to))
      and (not upper.has(entry)
        or (entry.region.get(axis) is some(band) and upper_from <= band.from))
  }
}

type LeafSize = Int where it >= 1

// All the regions have to have the same axes, and at least one.
pub fn RegionTree.of(regions: [Region], leaf_size: LeafSize = 16) -> RegionTree {
  claim result.is_sound()
  claim every at, region in regions { result.has(Entry { at, region }) }

  build(regions, List.filled_by(regions.size, at => at), leaf_size)
}

fn build(regions: [Region], unsorted: [Int], leaf_size: LeafSize) -> RegionTree {
  claim result.is_sound()
  claim every entry: Entry {
    result.has(entry) == (unsorted.has(entry.at) and regions.get(entry.at) == entry.region)
  }

  if unsorted.size <= leaf_size {
    return :leaf(unsorted.map(at => Entry { at, region: regions[at] }))
  }

  axis = tightest_axis(regions, unsorted)
  var members = copy unsorted
  members.sort_by_int(at => regions[at][axis].from)
  (lower, upper) = (members[..members.size / 2], members[members.size / 2..])
  lower_to = lower.map(at => regions[at][axis].to).max() else panic("neither half is empty")
  upper_from = upper.map(at => regions[at][axis].from).min() else panic("neither half is empty")
  :fork(
    axis,
    build(regions, lower, leaf_size),
    lower_to,
    build(regions, upper, leaf_size),
    upper_from,
  )
}

// Returns the axis on which the bands are narrowest for how far they're spread, since a fork there
// rules out the most. The choice only affects the speed.
fn tightest_axis(regions: [Region], members: [Int]) -> Int {
  shares = List.filled_by(regions[members[0]].size, axis => {
    var lowest = Int.max_value(), highest = Int.min_value(), widths = 0.0
    for at in members {
      band = regions[at][axis]
      lowest = min(lowest, band.from)
      highest = max(highest, band.from)
      widths += F64(band.to - band.from + 1)
    }

    widths / F64(highest - lowest + 1)
  })

  shares.find_min_by(share => share) else panic("there's an axis")
}

// Adds the position of each region that comes after `after` and meets `wanted`.
pub fn RegionTree.search(self, wanted: [Band], after: Int, edit found: List<Int>) {
  proved require @is_sound()
  claim every at in old found { found.has(at) }
  claim every entry: Entry {
    if @has(entry) and entry.at > after and do_meet(wanted, entry.region) { found.has(entry.at) }
  }

  match self {
    :leaf(entries) => for entry in entries {
      if entry.at > after and bands.meet(wanted, entry.region) { found.push(entry.at) }
    }
    :fork(axis, lower, lower_to, upper, upper_from) => {
      if wanted[axis].from <= lower_to { lower.search(wanted, after, edit found) }
      if upper_from <= wanted[axis].to { upper.search(wanted, after, edit found) }
    }
  }
}
