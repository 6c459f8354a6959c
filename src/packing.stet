// Packs regions into sets in which every two meet. Each region stands for an image.
import ./bands { Band, Region, do_meet }
import ./region_tree { RegionTree }

// `members` has positions among the regions, and `common` is what they all cover.
data RegionSet { members: List<Int>, common: Region }

spec fn all_meet(members: [Int], region: [Band], regions: [Region]) -> Bool {
  every at in members { regions.get(at) is some(own) and do_meet(own, region) }
}

// Whether each of the first members' regions meets each of the second's.
pub spec fn fit_together(first: [Int], second: [Int], regions: [Region]) -> Bool {
  every at in second {
    regions.get(at) is some(region) and all_meet(first, region, regions)
  }
}

spec fn RegionSet.is_sound(self, regions: [Region]) -> Bool {
  opaque
  @members.size > 0 and fit_together(@members, @members, regions) and every region: Region {
    do_meet(@common, region) == all_meet(@members, region, regions)
  }
}

proof fn common_stands_for_members(a: RegionSet, b: RegionSet, regions: [Region]) {
  require a.is_sound(regions) and b.is_sound(regions)
  claim do_meet(a.common, b.common) == fit_together(a.members, b.members, regions)
}

fn RegionSet.of(regions: [Region], at: Int) -> RegionSet {
  claim result.is_sound(regions) and result.members == [at]

  RegionSet { members: [at], common: regions[at] }
}

fn RegionSet.add(edit self, other: RegionSet, regions: ProofOnly<[Region]>) {
  proved require @is_sound(regions) and other.is_sound(regions) and do_meet(@common, other.common)
  claim @is_sound(regions) and @members == old @members + other.members
  claim every region: Region { not do_meet(@common, region) or do_meet(old @common, region) }

  proof common_stands_for_members(self, other, regions)
  @members.extend(other.members)
  bands.narrow(edit @common, other.common)
}

spec fn times_packed(sets: [RegionSet], at: Int) -> Int {
  sets.sum(set => set.members.count_of(at))
}

// Returns the positions of each set's regions, in order. `pieces` proposes which to keep
// together, and the lower its number, the sooner a piece may join another.
pub fn pack(regions: [Region], pieces: [Int]) -> List<List<Int>> {
  claim is_permutation(result.flat_map(members => members), range_list(0, regions.size))
  claim every members in result { members.size > 0 }
  claim every i, first in result, j, second in result {
    fit_together(first, second, regions) == (i == j)
  }

  sets = join(gather(regions, pieces), proof_only(regions))
  prove every i, first in sets, j, second in sets {
    fit_together(first.members, second.members, regions) == (i == j)
  }

  packed = sets.map(set => set.members.sorted())
  proof hold_each_once(sets, packed, regions.size)
  packed
}

proof fn hold_each_once(sets: [RegionSet], packed: [List<Int>], size: Size) {
  require every at: Int {
    times_packed(sets, at) == if 0 <= at < size { 1 } else { 0 }
  }

  require packed.size == sets.size
  require every index, members in packed { is_permutation(members, sets[index].members) }
  claim is_permutation(packed.flat_map(members => members), range_list(0, size))

  all = packed.flat_map(members => members)
  prove every at: Int { all.count_of(at) == times_packed(sets, at) } by {
    count_together(sets, packed, at)
  }

  prove every at: Int {
    range_list(0, size).count_of(at) == if 0 <= at < size { 1 } else { 0 }
  }
}

proof fn count_together(sets: [RegionSet], packed: [List<Int>], at: Int) {
  require packed.size == sets.size
  require every index, members in packed { is_permutation(members, sets[index].members) }
  claim packed.flat_map(members => members).count_of(at) == times_packed(sets, at)

  if packed.size > 0 {
    last = packed.size - 1
    count_together(sets[..last], packed[..last], at)
  }
}

// Begins a set at each piece, and wherever else the rules call for one.
fn gather(regions: [Region], pieces: [Int]) -> List<RegionSet> {
  claim every at: Int {
    times_packed(result, at) == if 0 <= at < regions.size { 1 } else { 0 }
  }

  claim every set in result { set.is_sound(regions) }

  ordered = List.filled_by(regions.size, at => at).sorted_by(at => pieces[at])
  var sets = List<RegionSet>()
  for index, at in ordered {
    invariant every each: Int { times_packed(sets, each) == ordered[..index].count_of(each) }

    invariant every set in sets { set.is_sound(regions) }

    (last, alone) = (sets.size - 1, RegionSet.of(regions, at))
    if last >= 0
        and pieces[at] == pieces[ordered[index - 1]]
        and bands.meet(sets[last].common, alone.common) {
      sets[last].add(alone, proof_only(regions))
    } else {
      sets.push(alone)
    }
  }

  sets
}

spec fn times_left(left: [RegionSet?], at: Int) -> Int {
  left.sum(each => if each is some(set) { set.members.count_of(at) } else { 0 })
}

// Whether each set that's left is still in its place.
spec fn are_left_of(left: [RegionSet?], sets: [RegionSet]) -> Bool {
  left.size == sets.size and every at, each in left { each is none or each == sets[at] }
}

spec fn meets_none(set: RegionSet, left: [RegionSet?]) -> Bool {
  every each in left {
    each is not some(other) or not do_meet(set.common, other.common)
  }
}

// A cut on one axis can leave two sets that fit together once they've been cut on the next. So
// each set in turn takes in every later one that still fits.
fn join(sets: [RegionSet], regions: ProofOnly<[Region]>) -> List<RegionSet> {
  proved require every set in sets { set.is_sound(regions) }
  claim every at: Int { times_packed(result, at) == times_packed(sets, at) }
  claim every set in result { set.is_sound(regions) }
  claim every j in 0..result.size, i in 0..j { not do_meet(result[i].common, result[j].common) }

  tree = RegionTree.of(sets.map(set => set.common))
  var joined = List<RegionSet>(), left = sets.map(set => some(set))
  for index in 0..sets.size {
    invariant are_left_of(left, sets) and every at in 0..index { left[at] is none }
    invariant every at: Int {
      times_packed(joined, at) + times_left(left, at) == times_packed(sets, at)
    }

    invariant every set in joined { set.is_sound(regions) and meets_none(set, left) }
    invariant every j in 0..joined.size, i in 0..j {
      not do_meet(joined[i].common, joined[j].common)
    }

    first = left[index].take() else continue
    var nearby = List<Int>()
    tree.search(first.common, index, edit nearby)
    nearby.retain(at => left[at] is not none)
    nearby.sort()
    joined.push(grown(first, nearby, edit left, regions))
  }

  joined
}

// Takes from `left` each of the nearby sets that still fits, and adds it to `set`.
fn grown(
  take set: RegionSet,
  nearby: [Int],
  edit left: List<RegionSet?>,
  regions: ProofOnly<[Region]>,
) -> RegionSet {
  proved require set.is_sound(regions)
  proved require every at, each in left {
    if each is some(other) {
      other.is_sound(regions) and (nearby.has(at) or not do_meet(set.common, other.common))
    }
  }

  claim result.is_sound(regions) and meets_none(result, left)
  claim left.size == old left.size
    and every at, each in left { each is none or each == (old left)[at] }
  claim every at: Int {
    result.members.count_of(at) + times_left(left, at)
      == (old set).members.count_of(at) + times_left(old left, at)
  }

  claim every region: Region {
    not do_meet(result.common, region) or do_meet((old set).common, region)
  }

  for next in nearby {
    invariant left.size == old left.size
      and every at, each in left { each is none or each == (old left)[at] }

    // A member only moves from what's left into the set.
    invariant every at: Int {
      set.members.count_of(at) + times_left(left, at)
        == (old set).members.count_of(at) + times_left(old left, at)
    }

    invariant every region: Region {
      not do_meet(set.common, region) or do_meet((old set).common, region)
    }

    if left[next] is some(other) and bands.meet(set.common, other.common) {
      set.add(other, regions)
      left[next] = none
    }
  }

  set
}
