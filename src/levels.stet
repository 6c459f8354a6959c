// Decides whether two images match in one factor, both for what tracks the treatment and for what
// two sets differ in.
import ./bands { Band }
import ./channel { Shot }
import ./factors { Factor }
import ./matching { MatchRule, cover }

pub spec fn have_in_common(a: Shot, b: Shot, factor: Factor, rule: MatchRule) -> Bool {
  match factor {
    :setting(index) => a.settings.get(index) is some(ours)
      and b.settings.get(index) is some(theirs)
      and rule.lets_match(index, ours, theirs)
    :service => a.period == b.period
    :session => a.session == b.session
    :lamp_age =>
      a.lamp_age <= b.lamp_age + rule.lamp_age and b.lamp_age <= a.lamp_age + rule.lamp_age
  }
}

// An image's value for any factor, in a form that sorts.
pub data Level { label: Text = "", band: Band = Band.at(0) }

pub Level is Ordered

pub spec fn is_level_of(level: Level, factor: Factor, shot: Shot, rule: MatchRule) -> Bool {
  match factor {
    :setting(index) => shot.settings.get(index) is some(value)
      and level.label == rule.label(index, value)
      and level.band == rule.band(index, value)
    :service => level == Level { band: Band.at(shot.period) }
    :session => level == Level { label: shot.session }
    :lamp_age => level == Level { band: rule.age_band(shot) }
  }
}

pub fn Level.of(factor: Factor, shot: Shot, rule: MatchRule) -> Level {
  claim is_level_of(result, factor, shot, rule)

  match factor {
    :setting(index) => {
      value = shot.settings[index]
      Level { label: rule.label(index, value), band: rule.band(index, value) }
    }
    :service => Level { band: Band.at(shot.period) }
    :session => Level { label: shot.session }
    :lamp_age => Level { band: rule.age_band(shot) }
  }
}

pub fn Level.matches(self, other: Level) -> Bool {
  @label == other.label and @band.overlaps(other.band)
}

pub fn do_match(a: Shot, b: Shot, factor: Factor, rule: MatchRule) -> Bool {
  claim if cover(rule.scales, a) and cover(rule.scales, b) {
    result == have_in_common(a, b, factor, rule)
  }

  Level.of(factor, a, rule).matches(Level.of(factor, b, rule))
}
