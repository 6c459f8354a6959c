// Divides a channel's images into sets that were taken under comparable conditions.
import ./bands { Band, Region }
import ./channel { Shot }
import ./packing
import ./pieces

pub type AgeSpread = Duration where it >= 0s

pub data Tolerance { lamp_age: AgeSpread, splits_sessions: Bool }

pub fn Tolerance.age_band(self, shot: Shot) -> Band {
  Band { from: shot.lamp_age.micros(), to: (shot.lamp_age + @lamp_age).micros() }
}

// The images are in order of lamp age, and `counts` says how many each group has.
pub type ImageSet { pub readonly shots: List<Shot>, pub readonly counts: Map<Text, Int> }
  claim @shots.size > 0
  claim every group: Text {
    @counts.has(group) == any shot in @shots { shot.group == group }
  }

fn ImageSet.new(take shots: List<Shot>) -> ImageSet {
  proved require shots.size > 0

  shots.sort_by(shot => shot.lamp_age)
  var counts = Map<Text, Int>()
  for shot in shots { counts.increment(shot.group) }
  ImageSet { shots, counts }
}

pub fn ImageSet.count(self, group: Str) -> Int { @counts.get(group) else 0 }

// The images with the lowest and the highest lamp age, which show all that defines the set.
pub fn ImageSet.extremes(self) -> List<Shot> { [@shots[0], @shots[@shots.size - 1]] }

fn ImageSet.begun(self) -> Moment {
  @shots.map(shot => shot.taken.start).min() else panic("no set is empty")
}

pub spec fn are_comparable(a: Shot, b: Shot, tolerance: Tolerance) -> Bool {
  a.settings == b.settings
    and a.period == b.period
    and a.lamp_age <= b.lamp_age + tolerance.lamp_age
    and b.lamp_age <= a.lamp_age + tolerance.lamp_age
    and (not tolerance.splits_sessions or a.session == b.session)
}

pub spec fn times_placed(sets: [ImageSet], image: Text) -> Int {
  sets.sum(set => set.shots.count(shot => shot.image == image))
}

// What has to match exactly within a set.
fn exact_conditions(shot: Shot, tolerance: Tolerance) -> (Int, List<Text>, Text) {
  (shot.period, shot.settings, if tolerance.splits_sessions { shot.session } else { "" })
}

// The sets are in the order in which they were begun.
pub fn divide(shots: [Shot], tolerance: Tolerance) -> List<ImageSet> {
  claim every image: Text {
    times_placed(result, image) == shots.count(shot => shot.image == image)
  }

  claim every set in result {
    every shot in set.shots { shots.has(shot) }
  }

  claim every shot in shots {
    any set in result { set.shots.has(shot) }
  }

  claim every set in result {
    every a in set.shots {
      every b in set.shots { are_comparable(a, b, tolerance) }
    }
  }

  kinds = kinds_of(shots, tolerance)
  regions = List.filled_by(shots.size, at => region_of(shots[at], kinds[at], tolerance))
  clusters = packing.pack(regions, preferred_pieces(shots, kinds, tolerance))
  var sets = clusters.map(members => ImageSet(members.map(at => shots[at])))
  sets.sort_by(set => set.begun())
  sets
}

// Numbers each image's exact conditions, in their order.
fn kinds_of(shots: [Shot], tolerance: Tolerance) -> List<Int> {
  conditions = shots.map(shot => exact_conditions(shot, tolerance))
  ordered = Set.of(conditions).keys().sorted()
  conditions.map(own => ordered.partition_point(each => each < own))
}

// Two images' regions meet exactly when they're comparable.
fn region_of(shot: Shot, kind: Int, tolerance: Tolerance) -> Region {
  [Band.at(kind), tolerance.age_band(shot)]
}

fn preferred_pieces(shots: [Shot], kinds: [Int], tolerance: Tolerance) -> List<Int> {
  ages = shots.map(shot => tolerance.age_band(shot))
  pieces.cut(kinds, ages, (low, high) => high.from - low.from, (a, b) => a < b)
}
