// Packs regions into clusters in which every two meet. A region stands for an image, and a cluster
// for a set.
import ./bands { Region, do_meet }

// `members` has positions among the regions, and `common` is what they all cover.
data Cluster { members: List<Int>, common: Region }

fn Cluster.add(edit self, members: [Int], common: Region) {
  @members.extend(members)
  bands.narrow(edit @common, common)
}

// Returns the positions of each cluster's regions. `pieces` proposes which to keep together.
pub fn pack(regions: [Region], pieces: [Int]) -> List<List<Int>> {
  gather(regions, pieces).map(cluster => cluster.members)
}

// Begins a cluster at each piece, and wherever else the rules call for one.
fn gather(regions: [Region], pieces: [Int]) -> List<Cluster> {
  ordered = List.filled_by(regions.size, at => at).sorted_by(at => pieces[at])
  var clusters = List<Cluster>()
  for index, at in ordered {
    last = clusters.size - 1
    if last >= 0
        and pieces[at] == pieces[ordered[index - 1]]
        and bands.meet(clusters[last].common, regions[at]) {
      clusters[last].add([at], regions[at])
    } else {
      clusters.push(Cluster { members: [at], common: regions[at] })
    }
  }

  clusters
}
