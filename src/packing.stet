// Packs regions into clusters in which every two meet. A region stands for an image, and a cluster
// for a set.
import ./bands { Band, Region, do_meet }
import ./region_tree { RegionTree }

// `members` has positions among the regions, and `common` is what they all cover.
data Cluster { members: List<Int>, common: Region }

spec fn all_meet(members: [Int], region: [Band], regions: [Region]) -> Bool {
  every at in members { regions.get(at) is some(own) and do_meet(own, region) }
}

// Whether each of the first members' regions meets each of the second's.
pub spec fn fit_together(first: [Int], second: [Int], regions: [Region]) -> Bool {
  every at in second {
    regions.get(at) is some(region) and all_meet(first, region, regions)
  }
}

spec fn Cluster.is_sound(self, regions: [Region]) -> Bool {
  opaque
  @members.size > 0 and fit_together(@members, @members, regions) and every region: Region {
    do_meet(@common, region) == all_meet(@members, region, regions)
  }
}

proof fn common_stands_for_members(a: Cluster, b: Cluster, regions: [Region]) {
  require a.is_sound(regions) and b.is_sound(regions)
  claim do_meet(a.common, b.common) == fit_together(a.members, b.members, regions)
}

fn Cluster.of(regions: [Region], at: Int) -> Cluster {
  claim result.is_sound(regions) and result.members == [at]

  Cluster { members: [at], common: regions[at] }
}

fn Cluster.add(edit self, other: Cluster, regions: ProofOnly<[Region]>) {
  proved require @is_sound(regions) and other.is_sound(regions) and do_meet(@common, other.common)
  claim @is_sound(regions) and @members == old @members + other.members
  claim every region: Region { not do_meet(@common, region) or do_meet(old @common, region) }

  proof common_stands_for_members(self, other, regions)
  @members.extend(other.members)
  bands.narrow(edit @common, other.common)
}

spec fn times_packed(clusters: [Cluster], at: Int) -> Int {
  clusters.sum(cluster => cluster.members.count_of(at))
}

// Returns the positions of each cluster's regions, in order. `pieces` proposes which to keep
// together, and the lower its number, the sooner a piece may join another.
pub fn pack(regions: [Region], pieces: [Int]) -> List<List<Int>> {
  claim is_permutation(result.flat_map(members => members), range_list(0, regions.size))
  claim every members in result { members.size > 0 }
  claim every i, first in result, j, second in result {
    fit_together(first, second, regions) == (i == j)
  }

  clusters = join(gather(regions, pieces), proof_only(regions))
  prove every i, first in clusters, j, second in clusters {
    fit_together(first.members, second.members, regions) == (i == j)
  }

  packed = clusters.map(cluster => cluster.members.sorted())
  proof hold_each_once(clusters, packed, regions.size)
  packed
}

proof fn hold_each_once(clusters: [Cluster], packed: [List<Int>], size: Size) {
  require every at: Int {
    times_packed(clusters, at) == if 0 <= at < size { 1 } else { 0 }
  }

  require packed.size == clusters.size
  require every index, members in packed { is_permutation(members, clusters[index].members) }
  claim is_permutation(packed.flat_map(members => members), range_list(0, size))

  all = packed.flat_map(members => members)
  prove every at: Int { all.count_of(at) == times_packed(clusters, at) } by {
    count_together(clusters, packed, at)
  }

  prove every at: Int {
    range_list(0, size).count_of(at) == if 0 <= at < size { 1 } else { 0 }
  }
}

proof fn count_together(clusters: [Cluster], packed: [List<Int>], at: Int) {
  require packed.size == clusters.size
  require every index, members in packed { is_permutation(members, clusters[index].members) }
  claim packed.flat_map(members => members).count_of(at) == times_packed(clusters, at)

  if packed.size > 0 {
    last = packed.size - 1
    count_together(clusters[..last], packed[..last], at)
  }
}

// Begins a cluster at each piece, and wherever else the rules call for one.
fn gather(regions: [Region], pieces: [Int]) -> List<Cluster> {
  claim every at: Int {
    times_packed(result, at) == if 0 <= at < regions.size { 1 } else { 0 }
  }

  claim every cluster in result { cluster.is_sound(regions) }

  ordered = List.filled_by(regions.size, at => at).sorted_by(at => pieces[at])
  var clusters = List<Cluster>()
  for index, at in ordered {
    invariant every each: Int {
      times_packed(clusters, each) == ordered[..index].count_of(each)
    }

    invariant every cluster in clusters { cluster.is_sound(regions) }

    (last, alone) = (clusters.size - 1, Cluster.of(regions, at))
    if last >= 0
        and pieces[at] == pieces[ordered[index - 1]]
        and bands.meet(clusters[last].common, alone.common) {
      clusters[last].add(alone, proof_only(regions))
    } else {
      clusters.push(alone)
    }
  }

  clusters
}

spec fn times_left(left: [Cluster?], at: Int) -> Int {
  left.sum(each => if each is some(cluster) { cluster.members.count_of(at) } else { 0 })
}

// Whether each cluster that's left is still in its place.
spec fn are_left_of(left: [Cluster?], clusters: [Cluster]) -> Bool {
  left.size == clusters.size and every at, each in left { each is none or each == clusters[at] }
}

spec fn meets_none(cluster: Cluster, left: [Cluster?]) -> Bool {
  every each in left {
    each is not some(other) or not do_meet(cluster.common, other.common)
  }
}

// A cut on one axis can leave two clusters that fit together once they've been cut on the next. So
// each cluster in turn takes in every later one that still fits.
fn join(clusters: [Cluster], regions: ProofOnly<[Region]>) -> List<Cluster> {
  proved require every cluster in clusters { cluster.is_sound(regions) }
  claim every at: Int { times_packed(result, at) == times_packed(clusters, at) }
  claim every cluster in result { cluster.is_sound(regions) }
  claim every j in 0..result.size, i in 0..j { not do_meet(result[i].common, result[j].common) }

  tree = RegionTree.of(clusters.map(cluster => cluster.common))
  var joined = List<Cluster>(), left = clusters.map(cluster => some(cluster))
  for index in 0..clusters.size {
    invariant are_left_of(left, clusters) and every at in 0..index { left[at] is none }
    invariant every at: Int {
      times_packed(joined, at) + times_left(left, at) == times_packed(clusters, at)
    }

    invariant every cluster in joined { cluster.is_sound(regions) and meets_none(cluster, left) }
    invariant every j in 0..joined.size, i in 0..j {
      not do_meet(joined[i].common, joined[j].common)
    }

    first = left[index].take() else continue
    var nearby = List<Int>()
    tree.search(first.common, index, edit nearby)
    nearby.retain(at => left[at] is not none)
    nearby.sort()
    joined.push(grown(first, nearby, edit left, regions))
  }

  joined
}

// Takes from `left` each of the nearby clusters that still fits, and adds it to `cluster`.
fn grown(
  take cluster: Cluster,
  nearby: [Int],
  edit left: List<Cluster?>,
  regions: ProofOnly<[Region]>,
) -> Cluster {
  proved require cluster.is_sound(regions)
  proved require every at, each in left {
    if each is some(other) {
      other.is_sound(regions) and (nearby.has(at) or not do_meet(cluster.common, other.common))
    }
  }

  claim result.is_sound(regions) and meets_none(result, left)
  claim left.size == old left.size
    and every at, each in left { each is none or each == (old left)[at] }
  claim every at: Int {
    result.members.count_of(at) + times_left(left, at)
      == (old cluster).members.count_of(at) + times_left(old left, at)
  }

  claim every region: Region {
    not do_meet(result.common, region) or do_meet((old cluster).common, region)
  }

  for next in nearby {
    invariant left.size == old left.size
      and every at, each in left { each is none or each == (old left)[at] }
    invariant every at: Int {
      cluster.members.count_of(at) + times_left(left, at)
        == (old cluster).members.count_of(at) + times_left(old left, at)
    }

    invariant every region: Region {
      not do_meet(cluster.common, region) or do_meet((old cluster).common, region)
    }

    if left[next] is some(other) and bands.meet(cluster.common, other.common) {
      cluster.add(other, regions)
      left[next] = none
    }
  }

  cluster
}
