// Divides a channel's images into sets that were taken under comparable conditions.
import ./allowances { Allowance }
import ./bands { Band, Region }
import ./channel { Shot }
import ./packing
import ./pieces
import ./scales { Scale, off_scale }

pub type AgeSpread = Duration where it >= 0s

pub data Tolerance {
  lamp_age: AgeSpread,
  splits_sessions: Bool,
  scales: Map<Int, Scale> = Map(),  // by the position of each setting that may vary
}

// Two values of a setting match if they have the same label, and their bands overlap. A number that
// may vary has no label, and any other value is its own.
pub fn Tolerance.label(self, index: Int, value: Str) -> Text {
  if @scales.get(index) is some(scale) and scale.is_number(value) { "" } else { value }
}

pub fn Tolerance.band(self, index: Int, value: Str) -> Band {
  if @scales.get(index) is some(scale) { scale.band(value) } else { off_scale }
}

pub spec fn Tolerance.lets_match(self, index: Int, a: Text, b: Text) -> Bool {
  if @scales.get(index) is some(scale) { scale.allowance.lets_match(a, b) } else { a == b }
}

pub fn Tolerance.age_band(self, shot: Shot) -> Band {
  Band { from: shot.lamp_age.micros(), to: (shot.lamp_age + @lamp_age).micros() }
}

// Makes the scales for a channel's images, whose settings are called `names`.
pub fn scales_for(shots: [Shot], names: [Text], allowed: [Allowance]) -> Map<Int, Scale> {
  var by_position = Map<Int, Scale>()
  for index, name in names {
    if allowed.first_where(each => each.column == name) is some(allowance) {
      by_position[index] = Scale(shots.map(shot => shot.settings[index]), allowance)
    }
  }

  by_position
}

// Which of a set's images have the lowest and the highest value of a setting that may vary.
data Range { setting: Int, lowest: Int, highest: Int }

// The images are in order of lamp age, and `counts` says how many each group has.
pub type ImageSet {
  pub readonly shots: List<Shot>,
  pub readonly counts: Map<Text, Int>,
  ranges: List<Range>,
}
  claim @shots.size > 0
  claim every group: Text {
    @counts.has(group) == any shot in @shots { shot.group == group }
  }

fn ImageSet.new(take shots: List<Shot>, tolerance: Tolerance) -> ImageSet {
  proved require shots.size > 0

  shots.sort_by(shot => shot.lamp_age)
  var counts = Map<Text, Int>()
  for shot in shots { counts.increment(shot.group) }

  ranges = tolerance.scales.map((setting, scale) => {
    values = shots.map(shot => scale.band(shot.settings[setting]))
    Range {
      setting,
      lowest: values.find_min_by(band => band) else panic("no set is empty"),
      highest: values.find_max_by(band => band) else panic("no set is empty"),
    }
  })

  ImageSet { shots, counts, ranges }
}

pub fn ImageSet.count(self, group: Str) -> Int { @counts.get(group) else 0 }

// The images with the lowest and the highest lamp age, which show all that defines the set. In each
// setting that may vary, they're given the set's lowest and highest value in place of their own.
pub fn ImageSet.extremes(self) -> List<Shot> {
  var low = @shots[0], high = @shots[@shots.size - 1]
  for Range { setting, lowest, highest } in @ranges {
    low.settings[setting] = @shots[lowest].settings[setting]
    high.settings[setting] = @shots[highest].settings[setting]
  }

  [low, high]
}

fn ImageSet.begun(self) -> Moment {
  @shots.map(shot => shot.taken.start).min() else panic("no set is empty")
}

pub spec fn are_comparable(a: Shot, b: Shot, tolerance: Tolerance) -> Bool {
  a.settings.size == b.settings.size
    and (every index, value in a.settings { tolerance.lets_match(index, value, b.settings[index]) })
    and a.period == b.period
    and a.lamp_age <= b.lamp_age + tolerance.lamp_age
    and b.lamp_age <= a.lamp_age + tolerance.lamp_age
    and (not tolerance.splits_sessions or a.session == b.session)
}

pub spec fn times_placed(sets: [ImageSet], image: Text) -> Int {
  sets.sum(set => set.shots.count(shot => shot.image == image))
}

// What has to match exactly within a set.
fn exact_conditions(shot: Shot, tolerance: Tolerance) -> (Int, List<Text>, Text) {
  labels = List.filled_by(shot.settings.size, index => tolerance.label(index, shot.settings[index]))
  (shot.period, labels, if tolerance.splits_sessions { shot.session } else { "" })
}

// The sets are in the order in which they were begun.
pub fn divide(shots: [Shot], tolerance: Tolerance) -> List<ImageSet> {
  claim every image: Text {
    times_placed(result, image) == shots.count(shot => shot.image == image)
  }

  claim every set in result {
    every shot in set.shots { shots.has(shot) }
  }

  claim every shot in shots {
    any set in result { set.shots.has(shot) }
  }

  claim every set in result {
    every a in set.shots {
      every b in set.shots { are_comparable(a, b, tolerance) }
    }
  }

  kinds = kinds_of(shots, tolerance)
  regions = List.filled_by(shots.size, at => region_of(shots[at], kinds[at], tolerance))
  clusters = packing.pack(regions, preferred_pieces(shots, kinds, tolerance))
  var sets = clusters.map(members => ImageSet(members.map(at => shots[at]), tolerance))
  sets.sort_by(set => set.begun())
  sets
}

// Numbers each image's exact conditions, in their order.
fn kinds_of(shots: [Shot], tolerance: Tolerance) -> List<Int> {
  conditions = shots.map(shot => exact_conditions(shot, tolerance))
  ordered = Set.of(conditions).keys().sorted()
  conditions.map(own => ordered.partition_point(each => each < own))
}

// Two images' regions meet exactly when they're comparable.
fn region_of(shot: Shot, kind: Int, tolerance: Tolerance) -> Region {
  varying = tolerance.scales.keys().map(index => tolerance.band(index, shot.settings[index]))
  [Band.at(kind), tolerance.age_band(shot)] + varying
}

// Cuts by each setting that may vary, and then by lamp age. The settings are taken by name, since
// their positions depend on the order of the rows.
fn preferred_pieces(shots: [Shot], kinds: [Int], tolerance: Tolerance) -> List<Int> {
  var so_far = copy kinds
  for index in tolerance.scales.keys()
      .sorted_by(index => tolerance.scales[index].allowance.column) {
    scale = tolerance.scales[index]
    values = shots.map(shot => scale.band(shot.settings[index]))
    so_far = pieces.cut(so_far, values, (a, b) => scale.gap(a, b), (a, b) => a.is_below(b))
  }

  ages = shots.map(shot => tolerance.age_band(shot))
  pieces.cut(so_far, ages, (low, high) => high.from - low.from, (a, b) => a < b)
}
