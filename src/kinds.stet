// Two images are of one kind if they agree in all that has to match exactly. They may still be too
// far apart in lamp age, or in a setting that may vary.
import ./channel { Shot }
import ./matching { MatchRule }

// What has to match exactly within a set.
data Conditions { period: Int, labels: List<Text>, session: Text }

Conditions is Ordered

spec fn Conditions.are_of(self, shot: Shot, rule: MatchRule) -> Bool {
  @period == shot.period
    and @session == (if rule.splits_sessions { shot.session } else { "" })
    and @labels.size == shot.settings.size
    and every index, label in @labels { label == rule.label(index, shot.settings[index]) }
}

fn Conditions.of(shot: Shot, rule: MatchRule) -> Conditions {
  claim result.are_of(shot, rule)

  Conditions {
    period: shot.period,
    labels: List.filled_by(shot.settings.size, index => rule.label(index, shot.settings[index])),
    session: if rule.splits_sessions { shot.session } else { "" },
  }
}

pub spec fn are_one_kind(a: Shot, b: Shot, rule: MatchRule) -> Bool {
  a.period == b.period
    and (not rule.splits_sessions or a.session == b.session)
    and a.settings.size == b.settings.size
    and every index, value in a.settings {
      rule.label(index, value) == rule.label(index, b.settings[index])
    }
}

pub spec fn are_kinds_of(kinds: [Int], shots: [Shot], rule: MatchRule) -> Bool {
  kinds.size == shots.size
    and every i, a in shots, j, b in shots { (kinds[i] == kinds[j]) == are_one_kind(a, b, rule) }
}

// Numbers each image's exact conditions, in their order.
pub fn kinds_of(shots: [Shot], rule: MatchRule) -> List<Int> {
  claim are_kinds_of(result, shots, rule)

  conditions = shots.map(shot => Conditions.of(shot, rule))
  ranks(conditions)
}

fn ranks(all: [Conditions]) -> List<Int> {
  claim result.size == all.size
    and every i, a in all, j, b in all { (result[i] == result[j]) == (a == b) }

  ordered = Set.of(all).keys().sorted()
  var positions = Map<Conditions, Int>()
  for index, each in ordered {
    invariant every key, at in positions { ordered.get(at) == key }

    positions[each] = index
  }

  all.map(each => positions[each])
}
