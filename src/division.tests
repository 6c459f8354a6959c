import ./helpers { Either, measured, shot_with, tolerances_of, tolerating, usual }

fn names(shots: [Shot], rule: MatchRule = usual) -> List<Text> {
  divide(shots, rule).map(set => set.shots.map(shot => shot.image).join(" "))
}

fn aged(hours: [Int]) -> List<Shot> { hours.map(age => shot_with("{age}", "x", hours: age)) }

test "a setting or a service event divides images, and their group doesn't" {
  shots = [
    shot_with("a", "control"),
    shot_with("b", "control", gain: 2),
    shot_with("c", "treated", period: 1),
    shot_with("d", "treated"),
  ]
  expect names(shots) == ["a d", "b", "c"]
}

test "lamp age may differ by the limit, and no more" {
  expect names(aged([50, 0])) == ["0 50"]
  expect names(aged([51, 0])) == ["0", "51"]
  expect names(aged([0, 30, 60, 90])) == ["0 30", "60 90"]
}

test "a drift in lamp age is cut at a wide gap" {
  expect names(aged([0, 1, 49, 50, 51, 52])) == ["0 1", "49 50 51 52"]
}

test "sessions divide images only on request" {
  expect names(aged([0, 24])) == ["0 24"]
  expect names(aged([0, 24]), MatchRule { ..usual, splits_sessions: true }) == ["0", "24"]
}

fn cut_by(amount: Str, values: [Text]) -> List<Text> {
  shots = values.map(value => measured(value, [value]))
  names(shots, tolerating(["a={amount}"], shots))
}

test "a setting may differ by its tolerance, and a drift can't chain values together" {
  expect cut_by("0.1", ["1.1", "1"]) == ["1.1 1"]
  expect cut_by("0.1", ["1", "1.11"]) == ["1", "1.11"]
  expect cut_by("0.1", ["1", "1.06", "1.12", "1.18"]) == ["1 1.06", "1.12 1.18"]
}

test "the closest values are joined first, and the lower pair on a tie" {
  expect cut_by("0.2", ["5", "5.15", "5.2", "5.3"]) == ["5", "5.15 5.2 5.3"]
  expect cut_by("0.2", ["5.4", "5.2", "5"]) == ["5.2 5", "5.4"]
  expect cut_by("0.2", ["-5", "-5.2", "-5.4"]) == ["-5.2 -5.4", "-5"]
}

test "with a percentage too, the closest values are those with the least plain difference" {
  expect cut_by("50%", ["100", "140", "185"]) == ["100 140", "185"]
}

test "a value that isn't a number matches only itself" {
  expect cut_by("9", ["off", "5", "5 mW", "off", "5,5"]) == ["5 5,5", "5 mW", "off off"]
}

test "where a setting and lamp age both drift, the setting is cut first" {
  shots = [measured("a", ["1"], 0), measured("b", ["2"], 40), measured("c", ["3"], 60)]
  expect names(shots, tolerating(["a=1"], shots)) == ["a b", "c"]
}

test "two pieces are joined if a cut by lamp age lets them be one, and keep the images' order" {
  shots = [measured("a", ["1.12"], 10), measured("b", ["1.05"], 10), measured("c", ["1"], 200)]
  expect names(shots, tolerating(["a=0.1"], shots)) == ["a b", "c"]
}

expect divide([], usual).is_empty()

type Age = Int where 0 <= it <= 160

test "no two sets could have been one" (drawn: List<(Either, Either, Age)>, splits_sessions: Bool) {
  shots = drawn.map(((gain, period, hours)) => shot_with("a", "x", gain, hours, period))
  sets = divide(shots, MatchRule { ..usual, splits_sessions })
  for index, first in sets {
    for second in sets[..index] {
      expect first.shots.any(a => second.shots.any(b => {
        a.settings != b.settings
          or a.period != b.period
          or (a.lamp_age - b.lamp_age).abs() > 50h
          or (splits_sessions and a.session != b.session)
      }))
    }
  }
}

// The setting a may vary by 2, and b by 50%. A value of 0 in a stands for "off".
type Value = Int where 0 <= it <= 8
data Drawn { a: Value, b: Value, hours: Age, is_treated: Bool }

fn Drawn.matches(self, other: Drawn) -> Bool {
  (@a == 0) == (other.a == 0)
    and (@a - other.a).abs() <= 2
    and 2 * (@b - other.b).abs() <= min((@b - 2).abs(), (other.b - 2).abs())
    and (@hours - other.hours).abs() <= 50
}

// Returns the images' positions in each set. With `is_turned`, the rows, the columns and the
// options are in the opposite order, and there's only one group.
fn drifting_sets(drawn: [Drawn], is_turned: Bool) -> List<List<Int>> {
  var names: List<Text> = ["a", "b"], options: List<Text> = ["a=2", "b=50%"]
  var shots = List.filled_by(drawn.size, at => {
    Drawn { a, b, hours, is_treated } = drawn[at]
    group = if is_treated and not is_turned { "y" } else { "x" }
    measured("{at}", [if a == 0 { "off" } else { "{a}" }, "{b - 2}"], hours, group)
  })

  if is_turned {
    names.reverse()
    options.reverse()
    shots.reverse()
    for edit shot in shots { shot.settings.reverse() }
  }

  scales = matching.scales_for(shots, names, tolerances_of(options, names))
  found = divide(shots, MatchRule { ..usual, scales })
  found.map(set => set.shots.filter_map(shot => shot.image.to_int()).sorted()).sorted()
}

test "where everything drifts, two images of a set always match, and two sets never all do" (
  drawn: List<Drawn>,
) {
  found = drifting_sets(drawn, false)
  expect found.flat_map(set => set).sorted() == List.filled_by(drawn.size, at => at)
  for first in found {
    for second in found {
      expect first.all(a => second.all(b => drawn[a].matches(drawn[b]))) == (first == second)
    }
  }
}

test "the sets don't depend on the groups, or on the order of anything" (drawn: List<Drawn>) {
  expect drifting_sets(drawn, true) == drifting_sets(drawn, false)
}
