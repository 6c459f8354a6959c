import ./division
import ./helpers { Either, measured, tolerating }

// The setting a may vary by 50%, and b may not vary. A value of 4 in a stands for "off".
type Value = Int where -3 <= it <= 4
type Age = Int where 0 <= it <= 120
data Drawn { a: Value, b: Either, period: Either, hours: Age }

fn Drawn.shot(self, position: Int) -> Shot {
  settings: List<Text> = [if @a == 4 { "off" } else { "{@a * 2}" }, "{@b}"]
  Shot { ..measured("{position}", settings, @hours), period: @period }
}

fn Drawn.differs_from(self, other: Drawn, factor: Factor, splits_sessions: Bool) -> Bool {
  match factor {
    :setting(0) =>
      (@a == 4) != (other.a == 4) or 2 * (@a - other.a).abs() > min(@a.abs(), other.a.abs())
    :setting(_) => @b != other.b
    :service => @period != other.period
    :session => splits_sessions and @hours / 24 != other.hours / 24
    :lamp_age => (@hours - other.hours).abs() > 50
  }
}

test "two sets differ in a factor exactly when some two of their images do" (
  drawn: List<Drawn>,
  splits_sessions: Bool,
) {
  shots = List.filled_by(drawn.size, at => drawn[at].shot(at))
  rule = MatchRule { ..tolerating(["a=50%"], shots), splits_sessions }
  found = division.divide(shots, rule)
  members = found.map(set => {
    set.shots.map(shot => drawn[shot.image.to_int() else panic("it's numbered")])
  })

  for i, first in found {
    for j, second in found {
      for factor in [Factor.setting(0), :setting(1), :service, :session, :lamp_age] {
        expect first.differs_from(second, factor, rule)
          == members[i].any(a => members[j].any(b => a.differs_from(b, factor, splits_sessions)))
      }
    }
  }
}
