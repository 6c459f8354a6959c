import ./helpers { measured, shot_with, tolerating }

const usual = Tolerance { lamp_age: 50h, splits_sessions: false }

fn names(shots: [Shot], tolerance: Tolerance = usual) -> List<Text> {
  divide(shots, tolerance).map(set => set.shots.map(shot => shot.image).join(" "))
}

fn aged(hours: [Int]) -> List<Shot> { hours.map(age => shot_with("{age}", "x", hours: age)) }

test "a setting or a service event divides images, and their group doesn't" {
  shots = [
    shot_with("a", "control"),
    shot_with("b", "control", gain: 2),
    shot_with("c", "treated", period: 1),
    shot_with("d", "treated"),
  ]
  expect names(shots) == ["a d", "b", "c"]
}

test "lamp age may differ by the limit, and no more" {
  expect names(aged([50, 0])) == ["0 50"]
  expect names(aged([51, 0])) == ["0", "51"]
  expect names(aged([0, 30, 60, 90])) == ["0 30", "60 90"]
}

test "a drift in lamp age is cut at a wide gap" {
  expect names(aged([0, 1, 49, 50, 51, 52])) == ["0 1", "49 50 51 52"]
}

test "sessions divide images only on request" {
  expect names(aged([0, 24])) == ["0 24"]
  expect names(aged([0, 24]), Tolerance { ..usual, splits_sessions: true }) == ["0", "24"]
}

fn cut_by(amount: Str, values: [Text]) -> List<Text> {
  shots = values.map(value => measured(value, [value]))
  names(shots, tolerating(["a={amount}"], shots))
}

test "a setting may differ by its tolerance, and a drift can't chain values together" {
  expect cut_by("0.1", ["1.1", "1"]) == ["1.1 1"]
  expect cut_by("0.1", ["1", "1.11"]) == ["1", "1.11"]
  expect cut_by("0.1", ["1", "1.06", "1.12", "1.18"]) == ["1 1.06", "1.12 1.18"]
}

test "the closest values are joined first, and the lower pair on a tie" {
  expect cut_by("0.2", ["5", "5.15", "5.2", "5.3"]) == ["5", "5.15 5.2 5.3"]
  expect cut_by("0.2", ["5.4", "5.2", "5"]) == ["5.2 5", "5.4"]
  expect cut_by("0.2", ["-5", "-5.2", "-5.4"]) == ["-5.2 -5.4", "-5"]
}

test "with a percentage too, the closest values are those with the least plain difference" {
  expect cut_by("50%", ["100", "140", "185"]) == ["100 140", "185"]
}

test "a value that isn't a number matches only itself" {
  expect cut_by("9", ["off", "5", "5 mW", "off", "5,5"]) == ["5 5,5", "5 mW", "off off"]
}

test "where a setting and lamp age both drift, the setting is cut first" {
  shots = [measured("a", ["1"], 0), measured("b", ["2"], 40), measured("c", ["3"], 60)]
  expect names(shots, tolerating(["a=1"], shots)) == ["a b", "c"]
}

expect divide([], usual).is_empty()

type Few = Int where 0 <= it <= 1
type Age = Int where 0 <= it <= 160

test "no two sets could have been one" (drawn: List<(Few, Few, Age)>, splits_sessions: Bool) {
  shots = drawn.map(((gain, period, hours)) => shot_with("a", "x", gain, hours, period))
  sets = divide(shots, Tolerance { ..usual, splits_sessions })
  for index, first in sets {
    for second in sets[..index] {
      expect first.shots.any(a => second.shots.any(b => {
        a.settings != b.settings
          or a.period != b.period
          or (a.lamp_age - b.lamp_age).abs() > 50h
          or (splits_sessions and a.session != b.session)
      }))
    }
  }
}
