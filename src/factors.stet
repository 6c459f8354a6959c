// The things other than treatment in which images can differ.
import ./channel { Columns, Shot }
import ./matching { MatchRule }
import ./service { ServiceLog }

pub type Factor = setting(index: Size) | service | session | lamp_age

pub spec fn Factor.is_in(self, columns: Columns) -> Bool {
  if self is :setting(index) { index < columns.settings.size } else { true }
}

pub fn all_in(columns: Columns) -> List<Factor> {
  claim every factor: Factor { result.has(factor) == factor.is_in(columns) }

  settings = List.filled_by(columns.settings.size, index => Factor.setting(index))
  settings + [Factor.service, Factor.session, Factor.lamp_age]
}

pub fn Factor.name(self, columns: Columns) -> Text {
  match self {
    :setting(index) => columns.settings[index]
    :service => "lamp or service"
    :session => "session"
    :lamp_age => "lamp age"
  }
}

// Lists the values that some images have. There has to be at least one image.
pub fn Factor.values(
  self,
  shots: [Shot],
  columns: Columns,
  rule: MatchRule,
  log: ServiceLog,
) -> Text {
  match self {
    :setting(index) => {
      values = shots.map(shot => shot.settings[index])
      if rule.scales.get(index) is some(scale) { scale.describe(values) } else { tally(values) }
    }
    :service => tally(shots.map(shot => log.period_name(shot.period)))
    :session => tally(shots.map(shot => shot.session))
    :lamp_age => {
      ages = shots.map(shot => shot.lamp_age).sorted()
      (low, high) = (age_number(ages[0], columns), age_number(ages[ages.size - 1], columns))
      range = if low == high { low } else { "{low} to {high}" }
      "{range} {age_unit(columns)}"
    }
  }
}

// Gives a lone value by itself, and several with how many images have each.
fn tally(values: [Text]) -> Text {
  var counts = Map<Text, Int>()
  for value in values { counts.increment(value) }
  if counts.size == 1 { return values[0] }
  counts.map((value, count) => "{value} ({count.with_noun("image", "images")})").join(", ")
}

pub fn age_number(age: Duration, columns: Columns) -> Text {
  hours = age.float_seconds() / 3600.0
  number = if columns.has_lamp_counter { hours } else { hours / 24.0 }
  number.to_fixed(1).trim_suffix(".0")
}

pub fn age_unit(columns: Columns) -> Str {
  if columns.has_lamp_counter { "hours" } else { "days" }
}
