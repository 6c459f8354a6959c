// A stray image can't be compared with anything: its set holds no other group, and isn't its own
// group's main set.
import ./sets { ImageSet }

// Every image in the set at `set` is a stray. Both are positions in the channel's sets.
pub data Strays { set: Size, group: Text, main_set: Size }

// A group's main set is the one with most of its images, among those that it shares with another
// group. If it shares none, it's its largest. A tie goes to the earlier set.
pub fn main_sets(sets: [ImageSet]) -> Map<Text, Size> {
  var best = Map<Text, Size>()
  for index, set in sets {
    for group, _ in set.counts {
      edit chosen = best.get_or_insert(group, index)
      if rank(set, group) > rank(sets[chosen], group) { chosen = index }
    }
  }

  best
}

fn rank(set: ImageSet, group: Str) -> (Bool, Int) { (set.counts.size > 1, set.count(group)) }

pub fn find(sets: [ImageSet]) -> List<Strays> {
  mains = main_sets(sets)
  var found = List<Strays>()
  for index, set in sets {
    group = set.shots[0].group
    if set.counts.size == 1 and mains[group] != index {
      found.push(Strays { set: index, group, main_set: mains[group] })
    }
  }

  found
}
