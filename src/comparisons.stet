// Which groups the sets connect, and so which comparisons have a fair basis.
import graph
import ./factors { Factor }
import ./sets { ImageSet }
import ./tracking { Tracked, Tracker, tracks_wholly }

// `shared_sets` has the position of each set that contains both groups.
pub data Comparison { first: Text, second: Text, shared_sets: List<Int>, tracked: List<Tracked> }

pub fn Comparison.is_flagged(self) -> Bool { @shared_sets.is_empty() }

spec fn has_both(set: ImageSet, first: Text, second: Text) -> Bool {
  (any shot in set.shots { shot.group == first })
    and (any shot in set.shots { shot.group == second })
}

pub spec fn share_a_set(sets: [ImageSet], first: Text, second: Text) -> Bool {
  any set in sets { has_both(set, first, second) }
}

pub spec fn names_the_shared_sets(made: Comparison, sets: [ImageSet]) -> Bool {
  every index: Int {
    made.shared_sets.has(index)
      == (0 <= index < sets.size and has_both(sets[index], made.first, made.second))
  }
}

pub spec fn is_made_if_wanted(
  made: [Comparison],
  first: Text,
  second: Text,
  control: Text?,
) -> Bool {
  if control is none or control == first or control == second {
    any each in made { each.first == first and each.second == second }
  } else {
    true
  }
}

// Compares every two groups, or each with the control if there is one.
pub fn compare_all(
  sets: [ImageSet],
  groups: [Text],
  control: Text?,
  tracker: Tracker,
) -> List<Comparison> {
  claim every each in result {
    each.is_flagged() == not share_a_set(sets, each.first, each.second)
  }

  claim every each in result { names_the_shared_sets(each, sets) }
  claim every j in 0..groups.size, i in 0..j {
    is_made_if_wanted(result, groups[i], groups[j], control)
  }

  claim every each in result, factor: Factor {
    tracks_wholly(each.tracked, factor) == tracker.parts(each.first, each.second, factor)
  }

  var comparisons = List<Comparison>()
  for index, second in groups {
    for first in groups[..index] {
      invariant every j in 0..index, i in 0..j {
        is_made_if_wanted(comparisons, groups[i], groups[j], control)
      }

      if control is none or control == first or control == second {
        comparisons.push(compare(sets, first, second, tracker))
      }
    }
  }

  comparisons
}

fn compare(sets: [ImageSet], first: Text, second: Text, tracker: Tracker) -> Comparison {
  claim result.first == first and result.second == second
  claim result.is_flagged() == not share_a_set(sets, first, second)
  claim names_the_shared_sets(result, sets)
  claim every factor: Factor {
    tracks_wholly(result.tracked, factor) == tracker.parts(first, second, factor)
  }

  var shared_sets = List<Int>()
  for index, set in sets {
    if set.counts.has(first) and set.counts.has(second) { shared_sets.push(index) }
  }

  Comparison { first, second, shared_sets, tracked: tracker.between(first, second) }
}

// Gives each group the position of the first group that a chain of sets connects it to.
pub fn connected_groups(sets: [ImageSet], groups: [Text]) -> Map<Text, Int> {
  positions = Map.of_pairs(List.filled_by(groups.size, index => (groups[index], index)))
  var links = graph.UnionFind.new()
  for set in sets {
    for group, _ in set.counts {
      _ = links.union(positions[set.shots[0].group], positions[group])
    }
  }

  labels = links.labels(groups.size)
  Map.of(groups, group => (group, Int(labels[positions[group]])))
}
