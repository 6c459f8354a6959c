// Puts in order the numbers that a channel has for a setting with a tolerance.
import ./allowances { Allowance }
import ./bands { Band }
import ./numbers { Number }

// The band of a value that isn't a number, which overlaps no number's.
pub const off_scale = Band.at(-1)

// A band's ends are positions in `ascending`.
pub type Scale {
  pub readonly allowance: Allowance,
  ascending: List<Number>,
  bands: Map<Text, Band>,  // by the value as it's written
}

pub fn Scale.new(values: [Text], allowance: Allowance) -> Scale {
  var found = Map<Text, Number>()
  for value in values {
    if not found.has(value) and numbers.in_cell(value) is some(number) { found[value] = number }
  }

  var ascending = found.values()
  ascending.sort_with((a, b) => a.is_below(b))

  var bands = Map<Text, Band>()
  for value, number in found {
    reach = allowance.reach(number)
    bands[value] = Band {
      from: ascending.partition_point(each => each.is_below(number)),
      to: ascending.partition_point(each => not reach.is_below(each)) - 1,
    }
  }

  Scale { allowance, ascending, bands }
}

pub fn Scale.is_number(self, value: Str) -> Bool { @bands.has(value) }

pub fn Scale.band(self, value: Str) -> Band { @bands.get(value) else off_scale }

// The plain difference between the two numbers that have these bands.
pub fn Scale.gap(self, low: Band, high: Band) -> Number {
  @ascending[high.from].minus(@ascending[low.from])
}

// Gives the lowest and the highest number, and then each other value once.
pub fn Scale.describe(self, values: [Text]) -> Text {
  on_scale = values.filter(value => @is_number(value))
  var parts = Set.of(values.filter(value => not @is_number(value))).keys()
  if on_scale.min_by(value => @band(value)) is some(lowest)
      and on_scale.max_by(value => @band(value)) is some(highest) {
    (some(low), some(high)) = (tidied(lowest), tidied(highest)) else panic("both are numbers")
    parts.insert(0, if low == high { low } else { "{low} to {high}" })
  }

  parts.join(", ")
}

fn tidied(value: Str) -> Text? { numbers.tidy(try numbers.with_point(value)) }
