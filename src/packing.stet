// Packs regions into clusters in which every two meet. A region stands for an image, and a cluster
// for a set.
import ./bands { Region, do_meet }
import ./region_tree { RegionTree }

// `members` has positions among the regions, and `common` is what they all cover.
data Cluster { members: List<Int>, common: Region }

fn Cluster.add(edit self, members: [Int], common: Region) {
  @members.extend(members)
  bands.narrow(edit @common, common)
}

// Returns the positions of each cluster's regions, in order. `pieces` proposes which to keep
// together, and the lower its number, the sooner a piece may join another.
pub fn pack(regions: [Region], pieces: [Int]) -> List<List<Int>> {
  join(gather(regions, pieces)).map(cluster => cluster.members.sorted())
}

// Begins a cluster at each piece, and wherever else the rules call for one.
fn gather(regions: [Region], pieces: [Int]) -> List<Cluster> {
  ordered = List.filled_by(regions.size, at => at).sorted_by(at => pieces[at])
  var clusters = List<Cluster>()
  for index, at in ordered {
    last = clusters.size - 1
    if last >= 0
        and pieces[at] == pieces[ordered[index - 1]]
        and bands.meet(clusters[last].common, regions[at]) {
      clusters[last].add([at], regions[at])
    } else {
      clusters.push(Cluster { members: [at], common: regions[at] })
    }
  }

  clusters
}

// A cut on one axis can leave two clusters that fit together once they've been cut on the next. So
// each cluster in turn takes in every later one that still fits.
fn join(clusters: [Cluster]) -> List<Cluster> {
  tree = RegionTree.of(clusters.map(cluster => cluster.common))
  var joined = List<Cluster>(), is_left = List.filled(clusters.size, true)
  for index, first in clusters {
    if not is_left[index] { continue }

    var growing = first, nearby = List<Int>()
    is_left[index] = false
    tree.search(first.common, index, edit nearby)
    nearby.retain(at => is_left[at])
    nearby.sort()
    for at in nearby {
      if is_left[at] and bands.meet(growing.common, clusters[at].common) {
        growing.add(clusters[at].members, clusters[at].common)
        is_left[at] = false
      }
    }

    joined.push(growing)
  }

  joined
}
