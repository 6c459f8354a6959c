// A set of images that were taken under comparable conditions. src/division.stet makes them.
import ./channel { Shot }
import ./matching { MatchRule, are_comparable }

// Which of a set's images have the lowest and the highest value of a setting that may vary.
data Range { setting: Int, lowest: Int, highest: Int }

// The images are in order of lamp age, and `counts` says how many each group has.
pub type ImageSet {
  pub readonly shots: List<Shot>,
  pub readonly counts: Map<Text, Int>,
  ranges: List<Range>,
}
  claim @shots.size > 0
  claim every group: Text {
    @counts.has(group) == any shot in @shots { shot.group == group }
  }

pub fn ImageSet.new(take shots: List<Shot>, rule: MatchRule) -> ImageSet {
  proved require shots.size > 0
  claim is_permutation(result.shots, old shots)

  shots.sort_by(shot => shot.lamp_age)
  var counts = Map<Text, Int>()
  for shot in shots { counts.increment(shot.group) }

  ranges = rule.scales.map((setting, scale) => {
    values = shots.map(shot => scale.band(shot.settings[setting]))
    Range {
      setting,
      lowest: values.find_min_by(band => band) else panic("no set is empty"),
      highest: values.find_max_by(band => band) else panic("no set is empty"),
    }
  })

  ImageSet { shots, counts, ranges }
}

pub fn ImageSet.count(self, group: Str) -> Int { @counts.get(group) else 0 }

// The images with the lowest and the highest lamp age, which show all that defines the set. In each
// setting that may vary, they're given the set's lowest and highest value in place of their own.
pub fn ImageSet.extremes(self) -> List<Shot> {
  var low = @shots[0], high = @shots[@shots.size - 1]
  for Range { setting, lowest, highest } in @ranges {
    low.settings[setting] = @shots[lowest].settings[setting]
    high.settings[setting] = @shots[highest].settings[setting]
  }

  [low, high]
}

pub fn ImageSet.begun(self) -> Moment {
  @shots.map(shot => shot.taken.start).min() else panic("no set is empty")
}

pub spec fn times_placed(sets: [ImageSet], image: Text) -> Int {
  sets.sum(set => set.shots.count(shot => shot.image == image))
}

pub spec fn could_be_one(first: ImageSet, second: ImageSet, rule: MatchRule) -> Bool {
  every a in first.shots, b in second.shots { are_comparable(a, b, rule) }
}
