// Finds the factors that track the treatment: those in which two groups mostly differ.
import ./channel { Shot }
import ./factors { Factor }
import ./levels { Level, have_in_common, is_level_of }
import ./matching { MatchRule, cover }

pub type Extent = wholly | partly
pub data Tracked { factor: Factor, extent: Extent }

// Whether both groups have images, and none of one has the factor in common with any of the other.
pub spec fn are_apart(
  shots: [Shot],
  first: Text,
  second: Text,
  factor: Factor,
  rule: MatchRule,
) -> Bool {
  (any shot in shots { shot.group == first })
    and (any shot in shots { shot.group == second })
    and every a in shots, b in shots {
      a.group != first or b.group != second or not have_in_common(a, b, factor, rule)
    }
}

pub spec fn tracks_wholly(tracked: [Tracked], factor: Factor) -> Bool {
  any each in tracked { each.factor == factor and each.extent is :wholly }
}

spec fn are_levels_of(
  levels: [Level],
  shots: [Shot],
  group: Text,
  factor: Factor,
  rule: MatchRule,
) -> Bool {
  (every level in levels {
    any shot in shots {
      shot.group == group and is_level_of(level, factor, shot, rule)
    }
  })
    and every shot in shots {
      shot.group != group or any level in levels { is_level_of(level, factor, shot, rule) }
    }
}

spec fn have_no_match(first: [Level], second: [Level]) -> Bool {
  every a in first, b in second { not a.matches(b) }
}

// Has each group's levels for each factor, which are sorted once for all the comparisons.
pub type Tracker { all_factors: List<Factor>, levels: Map<(Text, Factor), List<Level>> }
  claim every _, each in @levels { each.size > 0 and each.is_sorted() }

pub spec fn Tracker.parts(self, first: Text, second: Text, factor: Factor) -> Bool {
  @all_factors.has(factor)
    and @levels.get((first, factor)) is some(ours)
    and @levels.get((second, factor)) is some(theirs)
    and have_no_match(ours, theirs)
}

pub fn Tracker.new(shots: [Shot], all_factors: [Factor], rule: MatchRule) -> Tracker {
  proved require every shot in shots { cover(rule.scales, shot) }
  claim every first: Text, second: Text, factor: Factor {
    result.parts(first, second, factor)
      == (all_factors.has(factor) and are_apart(shots, first, second, factor, rule))
  }

  var levels = Map<(Text, Factor), List<Level>>()
  by_group = shots.group_by(shot => shot.group)
  groups = by_group.keys()
  for index, group in groups {
    for at, factor in all_factors {
      invariant every key, each in levels {
        each.size > 0 and each.is_sorted() and are_levels_of(each, shots, key.0, key.1, rule)
      }

      invariant every done in groups[..index], each in all_factors { levels.has((done, each)) }
      invariant every each in all_factors[..at] { levels.has((group, each)) }

      members = by_group[group]
      prove every shot in members { shots.has(shot) and shot.group == group }
      found = levels_of(members, factor, rule)
      levels[(group, factor)] = found
    }
  }

  prove every shot in shots, factor in all_factors { levels.has((shot.group, factor)) }
  tracker = Tracker { all_factors, levels }
  prove every first: Text, second: Text, factor: Factor {
    tracker.parts(first, second, factor)
      == (all_factors.has(factor) and are_apart(shots, first, second, factor, rule))
  } by {
    if tracker.levels.get((first, factor)) is some(ours)
        and tracker.levels.get((second, factor)) is some(theirs) {
      levels_stand_for_images(ours, theirs, shots, first, second, factor, rule)
    }
  }

  tracker
}

fn levels_of(members: [Shot], factor: Factor, rule: MatchRule) -> List<Level> {
  claim result.size == members.size and result.is_sorted()
  claim every level in result {
    any shot in members { is_level_of(level, factor, shot, rule) }
  }

  claim every shot in members {
    any level in result { is_level_of(level, factor, shot, rule) }
  }

  members.map(shot => Level.of(factor, shot, rule)).sorted()
}

proof fn levels_stand_for_images(
  ours: [Level],
  theirs: [Level],
  shots: [Shot],
  first: Text,
  second: Text,
  factor: Factor,
  rule: MatchRule,
) {
  require every shot in shots { cover(rule.scales, shot) }
  require ours.size > 0 and are_levels_of(ours, shots, first, factor, rule)
  require theirs.size > 0 and are_levels_of(theirs, shots, second, factor, rule)
  claim have_no_match(ours, theirs) == are_apart(shots, first, second, factor, rule)

  prove every a in shots, b in shots, x in ours, y in theirs {
    if is_level_of(x, factor, a, rule) and is_level_of(y, factor, b, rule) {
      x.matches(y) == have_in_common(a, b, factor, rule)
    }
  } by {
    if factor is :setting(index) { rule.bands_stand_for_values(a, b, index) }
  }

  // Two levels that match are those of two images that do.
  prove if not have_no_match(ours, theirs) {
    not are_apart(shots, first, second, factor, rule)
  } by {
    x = ours.first_where(x => any y in theirs { x.matches(y) }) else never
    y = theirs.first_where(y => x.matches(y)) else never
    a = shots.first_where(a => a.group == first and is_level_of(x, factor, a, rule)) else never
    b = shots.first_where(b => b.group == second and is_level_of(y, factor, b, rule)) else never
    prove have_in_common(a, b, factor, rule)
  }
}

// A group that has no usable image has no levels, and nothing tracks it.
pub fn Tracker.between(self, first: Text, second: Text) -> List<Tracked> {
  claim every factor: Factor {
    tracks_wholly(result, factor) == @parts(first, second, factor)
  }

  @all_factors.filter_map(factor => {
    ours = try @levels.get((first, factor))
    theirs = try @levels.get((second, factor))
    Tracked { factor, extent: try extent_of(ours, theirs) }
  })
}

// A factor tracks the treatment wholly if the groups have no level in common, and partly if no more
// than half of each group can be matched in the other. Shares count and not numbers, so that groups
// of different sizes can still be balanced. Both lists are sorted.
fn extent_of(first: [Level], second: [Level]) -> Extent? {
  proved require first.is_sorted() and second.is_sorted()
  claim (result == :wholly) == have_no_match(first, second)

  // Lay both groups along a line of the same length, each image taking an equal part of it.
  length = first.size * second.size
  var first_at = 0, second_at = 0, matched = 0
  while first_at < length and second_at < length {
    invariant matched >= 0 and first_at >= 0 and second_at >= 0
    invariant matched == 0 or not have_no_match(first, second)
    invariant matched > 0 or every a in 0..first.size, b in 0..second.size {
      not first[a].matches(second[b])
        or (first_at <= a * second.size and second_at <= b * first.size)
    }

    (i, j) = (first_at / second.size, second_at / first.size)
    (first_left, second_left) = ((i + 1) * second.size - first_at, (j + 1) * first.size - second_at)
    if first[i].matches(second[j]) {
      step = min(first_left, second_left)
      matched += step
      first_at += step
      second_at += step
    } else if first[i] < second[j] {
      first_at += first_left
    } else {
      second_at += second_left
    }
  }

  if matched == 0 { :wholly } else if 2 * matched <= length { :partly } else { none }
}
