// A set of images that were taken under comparable conditions. src/division.stet makes them.
import ./channel { Shot }
import ./factors { Factor }
import ./levels { do_match }
import ./matching { MatchRule, are_comparable }

// Which of a set's images have the lowest and the highest value of a setting that may vary.
data Range { setting: Int, lowest: Int, highest: Int }

// The images are in order of lamp age, and `counts` says how many each group has.
pub type ImageSet {
  pub readonly shots: List<Shot>,
  pub readonly counts: Map<Text, Int>,
  ranges: List<Range>,
}
  claim @shots.size > 0
  claim every group: Text {
    @counts.has(group) == any shot in @shots { shot.group == group }
  }

pub fn ImageSet.new(take shots: List<Shot>, rule: MatchRule) -> ImageSet {
  proved require shots.size > 0
  claim is_permutation(result.shots, old shots)

  shots.sort_by(shot => shot.lamp_age)
  var counts = Map<Text, Int>()
  for shot in shots { counts.increment(shot.group) }

  ranges = rule.scales.map((setting, scale) => {
    values = shots.map(shot => scale.band(shot.settings[setting]))
    Range {
      setting,
      lowest: values.find_min_by(band => band) else panic("no set is empty"),
      highest: values.find_max_by(band => band) else panic("no set is empty"),
    }
  })

  ImageSet { shots, counts, ranges }
}

pub fn ImageSet.count(self, group: Str) -> Int { @counts.get(group) else 0 }

// The images with the lowest and the highest value of a factor that can part two sets. Apart from
// lamp age and the settings that may vary, those are the same throughout a set, so any two will do.
pub fn ImageSet.extremes(self, factor: Factor) -> (read Shot, read Shot) {
  if factor is :setting(index)
      and @ranges.first_where(range => range.setting == index) is some(range) {
    (@shots[range.lowest], @shots[range.highest])
  } else {
    (@shots[0], @shots[@shots.size - 1])
  }
}

// Whether the factor keeps two sets from being one. If any two of their images don't match, then
// nor do the lowest of one set and the highest of the other.
pub fn ImageSet.differs_from(self, other: ImageSet, factor: Factor, rule: MatchRule) -> Bool {
  if factor is :session and not rule.splits_sessions { return false }

  (our_low, our_high) = @extremes(factor)
  (their_low, their_high) = other.extremes(factor)
  not do_match(our_low, their_high, factor, rule) or not do_match(our_high, their_low, factor, rule)
}

pub fn ImageSet.begun(self) -> Moment {
  @shots.map(shot => shot.taken.start).min() else panic("no set is empty")
}

pub spec fn times_placed(sets: [ImageSet], image: Text) -> Int {
  sets.sum(set => set.shots.count(shot => shot.image == image))
}

pub spec fn could_be_one(first: ImageSet, second: ImageSet, rule: MatchRule) -> Bool {
  every a in first.shots, b in second.shots { are_comparable(a, b, rule) }
}
