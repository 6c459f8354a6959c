// Finds the factors that track the treatment: those in which two groups mostly differ.
import ./channel { Shot }
import ./factors { Factor }
import ./sets { Tolerance }

pub type Extent = wholly | partly
pub data Tracked { factor: Factor, extent: Extent }

// An image's value for any factor, in a form that sorts. Each factor uses one of the fields.
data Level { label: Text = "", period: Int = 0, age: Duration = 0s }

Level is Ordered

fn level_of(factor: Factor, shot: Shot) -> Level {
  match factor {
    :setting(index) => Level { label: shot.settings[index] }
    :service => Level { period: shot.period }
    :session => Level { label: shot.session }
    :lamp_age => Level { age: shot.lamp_age }
  }
}

fn Level.matches(self, other: Level, tolerance: Tolerance) -> Bool {
  @label == other.label
    and @period == other.period
    and @age <= other.age + tolerance.lamp_age
    and other.age <= @age + tolerance.lamp_age
}

// Has each group's levels for each factor, which are sorted once for all the comparisons.
pub type Tracker {
  all_factors: List<Factor>,
  tolerance: Tolerance,
  levels: Map<(Text, Factor), List<Level>>,
}

pub fn Tracker.new(shots: [Shot], all_factors: [Factor], tolerance: Tolerance) -> Tracker {
  var levels = Map<(Text, Factor), List<Level>>()
  for group, members in shots.group_by(shot => shot.group) {
    for factor in all_factors {
      levels[(group, factor)] = members.map(shot => level_of(factor, shot)).sorted()
    }
  }

  Tracker { all_factors, tolerance, levels }
}

// A group that has no usable image has no levels, and nothing tracks it.
pub fn Tracker.between(self, first: Text, second: Text) -> List<Tracked> {
  @all_factors.filter_map(factor => {
    ours = try @levels.get((first, factor))
    theirs = try @levels.get((second, factor))
    Tracked { factor, extent: try extent_of(ours, theirs, @tolerance) }
  })
}

// A factor tracks the treatment wholly if the groups have no level in common, and partly if no more
// than half of each group can be matched in the other. Shares count and not numbers, so that groups
// of different sizes can still be balanced. Both lists are sorted.
fn extent_of(first: [Level], second: [Level], tolerance: Tolerance) -> Extent? {
  // Groups that have nothing in common are always reported.
  claim if every a in first, b in second { not a.matches(b, tolerance) } { result == :wholly }

  // Lay both groups along a line of the same length, each image taking an equal part of it.
  length = first.size * second.size
  var first_at = 0, second_at = 0, matched = 0
  while first_at < length and second_at < length {
    (i, j) = (first_at / second.size, second_at / first.size)
    (first_left, second_left) = ((i + 1) * second.size - first_at, (j + 1) * first.size - second_at)
    if first[i].matches(second[j], tolerance) {
      step = min(first_left, second_left)
      matched += step
      first_at += step
      second_at += step
    } else if first[i] < second[j] {
      first_at += first_left
    } else {
      second_at += second_left
    }
  }

  if matched == 0 { :wholly } else if 2 * matched <= length { :partly } else { none }
}
