// What it takes for two images of a channel to match.
import ./bands { Band }
import ./channel { Shot }
import ./scales { Scale, off_scale }
import ./tolerances { Tolerance }

pub type AgeSpread = Duration where it >= 0s

pub data MatchRule {
  lamp_age: AgeSpread,
  splits_sessions: Bool,

  // By the position of each setting that may vary, and in the order of the options.
  scales: Map<Int, Scale> = Map(),
}

// Two values of a setting match if they have the same label, and their bands overlap. A number that
// may vary has no label, and any other value is its own.
pub fn MatchRule.label(self, index: Int, value: Str) -> Text {
  if @scales.get(index) is some(scale) and scale.is_number(value) { "" } else { value }
}

pub fn MatchRule.band(self, index: Int, value: Str) -> Band {
  if @scales.get(index) is some(scale) { scale.band(value) } else { off_scale }
}

pub spec fn MatchRule.lets_match(self, index: Int, a: Text, b: Text) -> Bool {
  if @scales.get(index) is some(scale) { scale.tolerance.lets_match(a, b) } else { a == b }
}

// Whether the scales were made with this image's values.
pub spec fn cover(by_position: Map<Int, Scale>, shot: Shot) -> Bool {
  every index, scale in by_position {
    shot.settings.get(index) is some(value) and scale.covers(value)
  }
}

pub proof fn MatchRule.bands_stand_for_values(self, a: Shot, b: Shot, index: Int) {
  require cover(@scales, a) and cover(@scales, b)
  claim if a.settings.get(index) is some(ours) and b.settings.get(index) is some(theirs) {
    @lets_match(index, ours, theirs)
      == (@label(index, ours) == @label(index, theirs)
        and @band(index, ours).overlaps(@band(index, theirs)))
  }
}

pub fn MatchRule.age_band(self, shot: Shot) -> Band {
  Band { from: shot.lamp_age.micros(), to: (shot.lamp_age + @lamp_age).micros() }
}

// Makes the scales for a channel's images, whose settings are called `names`. They're in the order
// of `allowed`, since the report names the tolerances as they were given.
pub fn scales_for(shots: [Shot], names: [Text], allowed: [Tolerance]) -> Map<Int, Scale> {
  claim every shot in shots { cover(result, shot) }
  claim every index, name in names {
    result.get(index)?.tolerance == allowed.first_where(each => each.column == name)
  }

  var by_position = Map<Int, Scale>()
  for done, tolerance in allowed {
    for index, name in names {
      invariant every at, own in names {
        tried = if at < index { done + 1 } else { done }
        by_position.get(at)?.tolerance == allowed[..tried].first_where(each => each.column == own)
      }

      if name == tolerance.column and not by_position.has(index) {
        by_position[index] = Scale(shots.map(shot => shot.settings[index]), tolerance)
      }
    }
  }

  by_position
}

pub spec fn are_comparable(a: Shot, b: Shot, rule: MatchRule) -> Bool {
  a.settings.size == b.settings.size
    and (every index, value in a.settings { rule.lets_match(index, value, b.settings[index]) })
    and a.period == b.period
    and a.lamp_age <= b.lamp_age + rule.lamp_age
    and b.lamp_age <= a.lamp_age + rule.lamp_age
    and (not rule.splits_sessions or a.session == b.session)
}
