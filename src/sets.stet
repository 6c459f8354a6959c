// Divides a channel's images into sets that were taken under comparable conditions.
import ./channel { Shot }

pub type AgeSpread = Duration where it >= 0s

pub data Tolerance { lamp_age: AgeSpread, splits_sessions: Bool }

// The images are in order of lamp age, and `counts` says how many each group has.
pub type ImageSet { pub readonly shots: List<Shot>, pub readonly counts: Map<Text, Int> }
  claim @shots.size > 0
  claim every group: Text {
    @counts.has(group) == any shot in @shots { shot.group == group }
  }

fn ImageSet.new(first: Shot) -> ImageSet {
  var counts = Map<Text, Int>()
  counts.increment(first.group)
  ImageSet { shots: [first], counts }
}

fn ImageSet.add(edit self, shot: Shot) {
  @counts.increment(shot.group)
  @shots.push(shot)
}

pub fn ImageSet.count(self, group: Str) -> Int { @counts.get(group) else 0 }

// The images with the lowest and the highest lamp age, which show all that defines the set.
pub fn ImageSet.extremes(self) -> List<Shot> { [@shots[0], @shots[@shots.size - 1]] }

fn ImageSet.begun(self) -> Moment {
  @shots.map(shot => shot.taken.start).min() else panic("no set is empty")
}

pub spec fn are_comparable(a: Shot, b: Shot, tolerance: Tolerance) -> Bool {
  a.settings == b.settings
    and a.period == b.period
    and a.lamp_age <= b.lamp_age + tolerance.lamp_age
    and b.lamp_age <= a.lamp_age + tolerance.lamp_age
    and (not tolerance.splits_sessions or a.session == b.session)
}

pub spec fn times_placed(sets: [ImageSet], image: Text) -> Int {
  sets.sum(set => set.shots.count(shot => shot.image == image))
}

// What has to match exactly within a set.
fn exact_conditions(shot: Shot, tolerance: Tolerance) -> (Int, List<Text>, Text) {
  (shot.period, shot.settings, if tolerance.splits_sessions { shot.session } else { "" })
}

// The sets are in the order in which they were begun.
pub fn divide(shots: [Shot], tolerance: Tolerance) -> List<ImageSet> {
  claim every image: Text {
    times_placed(result, image) == shots.count(shot => shot.image == image)
  }

  claim every set in result {
    every shot in set.shots { shots.has(shot) }
  }

  claim every shot in shots {
    any set in result { set.shots.has(shot) }
  }

  claim every set in result {
    every a in set.shots {
      every b in set.shots { are_comparable(a, b, tolerance) }
    }
  }

  ordered = shots.sorted_by(shot => (exact_conditions(shot, tolerance), shot.lamp_age))
  var sets = cut(ordered, preferred_starts(ordered, tolerance), tolerance)
  sets.sort_by(set => set.begun())
  sets
}

// Begins a set at each preferred start, and wherever else the rules call for one.
fn cut(ordered: [Shot], starts_set: [Bool], tolerance: Tolerance) -> List<ImageSet> {
  claim every image: Text {
    times_placed(result, image) == ordered.count(shot => shot.image == image)
  }

  claim every set in result {
    every shot in set.shots {
      ordered.has(shot) and can_join(set.shots[0], shot, tolerance)
    }
  }

  claim every shot in ordered {
    any set in result { set.shots.has(shot) }
  }

  var sets = List<ImageSet>()
  for index, shot in ordered {
    invariant every done in ordered[..index] {
      any set in sets { set.shots.has(done) }
    }

    invariant every image: Text {
      times_placed(sets, image) == ordered[..index].count(each => each.image == image)
    }

    invariant every set in sets {
      every each in set.shots {
        ordered.has(each) and can_join(set.shots[0], each, tolerance)
      }
    }

    last = sets.size - 1
    if last >= 0 and not starts_set[index] and can_join(sets[last].shots[0], shot, tolerance) {
      sets[last].add(shot)
    } else {
      sets.push(ImageSet(shot))
    }
  }

  sets
}

// `youngest` is the set's image with the lowest lamp age.
fn can_join(youngest: Shot, shot: Shot, tolerance: Tolerance) -> Bool {
  exact_conditions(youngest, tolerance) == exact_conditions(shot, tolerance)
    and youngest.lamp_age <= shot.lamp_age <= youngest.lamp_age + tolerance.lamp_age
}

// Where lamp age drifts past the limit, cutting as late as possible could part two images that were
// taken minutes apart. So this joins the closest neighbors first, and the cuts fall in wide gaps.
fn preferred_starts(ordered: [Shot], tolerance: Tolerance) -> List<Bool> {
  var starts_set = List.filled(ordered.size, true)

  // For the first and the last image of each run, this has the position of the other one.
  var other_end = List.filled_by(ordered.size, index => index)
  var joints = other_end.filter(index => index > 0)
  joints.sort_by(index => ordered[index].lamp_age - ordered[index - 1].lamp_age)
  for index in joints {
    (first, last) = (other_end[index - 1], other_end[index])
    if can_join(ordered[first], ordered[last], tolerance) {
      starts_set[index] = false
      other_end[first] = last
      other_end[last] = first
    }
  }

  starts_set
}
