// Puts in order the numbers that a channel has for a setting with a tolerance.
import ./bands { Band }
import ./numbers { Number, is_less, tidy }
import ./tolerances { Tolerance }

// The band of a value that isn't a number, which overlaps no number's.
pub const off_scale = Band.at(-1)

// A band's ends are positions in `ascending`.
pub type Scale {
  pub readonly tolerance: Tolerance,
  ascending: List<Number>,
  bands: Map<Text, Band>,  // by the value as it's written
}
  claim every value, band in @bands { numbers.in_cell(value) is not none and band.from >= 0 }
  claim every a, ours in @bands, b, theirs in @bands {
    ours.overlaps(theirs) == @tolerance.lets_match(a, b)
  }

// Whether the scale has the value, if that's a number.
pub spec fn Scale.covers(self, value: Text) -> Bool {
  @bands.has(value) or numbers.in_cell(value) is none
}

pub fn Scale.new(values: [Text], tolerance: Tolerance) -> Scale {
  claim result.tolerance == tolerance
  claim every value in values { result.covers(value) }

  var found = Map<Text, Number>()
  for index, value in values {
    invariant every known, number in found { numbers.in_cell(known) == number }
    invariant every done in values[..index] { found.has(done) or numbers.in_cell(done) is none }

    if not found.has(value) and numbers.in_cell(value) is some(number) { found[value] = number }
  }

  ascending = in_order(found.values())
  var bands = Map<Text, Band>()
  for value, number in found {
    invariant every done, band in bands {
      found.has(done) and is_band_of(band, found[done], ascending, tolerance)
    }

    bands[value] = band_of(number, ascending, tolerance)
  }

  prove every a, ours in bands, b, theirs in bands {
    (ours.from <= theirs.to) == tolerance.reaches(found[b], found[a])
  } by {
    starts_within_reach(ours, theirs, found[a], found[b], ascending, tolerance)
  }

  Scale { tolerance, ascending, bands }
}

spec fn is_ascending(all: [Number]) -> Bool {
  every j in 0..all.size, i in 0..j { not is_less(all[j], all[i]) }
}

fn in_order(take all: List<Number>) -> List<Number> {
  claim is_ascending(result) and is_permutation(result, old all)

  proof numbers.are_in_order()
  all.sort_with((a, b) => a.is_below(b))

  // The prover can't follow a sort whose comparison allocates, so the order is checked.
  for index, number in all {
    if index > 0 and number.is_below(all[index - 1]) { panic("the sort put them in order") }
  }

  all
}

// The band starts after the lower numbers. It reaches a position exactly when `number` reaches
// every number that's equal to the one there.
spec fn is_band_of(band: Band, number: Number, ascending: [Number], tolerance: Tolerance) -> Bool {
  0 <= band.from
    and (every at, other in ascending { (at < band.from) == is_less(other, number) })
    and every other in ascending, start in 0..ascending.size {
      if not is_less(ascending[start], other) and not is_less(other, ascending[start]) {
        (start <= band.to) == tolerance.reaches(number, other)
      } else {
        true
      }
    }
}

fn band_of(number: Number, ascending: [Number], tolerance: Tolerance) -> Band {
  proved require is_ascending(ascending)
  claim is_band_of(result, number, ascending, tolerance)

  reach = tolerance.reach(number)
  Band {
    from: count_below(ascending, number, with_equals: false),
    to: count_below(ascending, reach, with_equals: true) - 1,
  }
}

spec fn is_counted(number: Number, limit: Number, with_equals: Bool) -> Bool {
  if with_equals { not is_less(limit, number) } else { is_less(number, limit) }
}

// A binary search. The prover can't follow partition_point here, since the comparison allocates.
fn count_below(ascending: [Number], limit: Number, with_equals: Bool) -> Int {
  proved require is_ascending(ascending)
  claim 0 <= result <= ascending.size
  claim every at, number in ascending { (at < result) == is_counted(number, limit, with_equals) }

  proof numbers.are_in_order()
  var low = 0, high = ascending.size
  while low < high {
    // The answer is always between low and high.
    invariant every at in 0..low { is_counted(ascending[at], limit, with_equals) }
    invariant every at in high..ascending.size { not is_counted(ascending[at], limit, with_equals) }

    middle = (low + high) / 2
    number = ascending[middle]
    counts = if with_equals { not limit.is_below(number) } else { number.is_below(limit) }
    if counts { low = middle + 1 } else { high = middle }
  }

  low
}

proof fn starts_within_reach(
  ours: Band,
  theirs: Band,
  a: Number,
  b: Number,
  ascending: [Number],
  tolerance: Tolerance,
) {
  require is_ascending(ascending) and ascending.has(a)
  require is_band_of(ours, a, ascending, tolerance) and is_band_of(theirs, b, ascending, tolerance)
  claim (ours.from <= theirs.to) == tolerance.reaches(b, a)

  numbers.are_in_order()
}

pub fn Scale.is_number(self, value: Str) -> Bool { @bands.has(value) }

pub fn Scale.band(self, value: Str) -> Band { @bands.get(value) else off_scale }

// The plain difference between the two numbers that have these bands.
pub fn Scale.gap(self, low: Band, high: Band) -> Number {
  @ascending[high.from].minus(@ascending[low.from])
}

// Gives the lowest and the highest number, and then each other value once.
pub fn Scale.describe(self, values: [Text]) -> Text {
  on_scale = values.filter(value => @is_number(value))
  var parts = Set.of(values.filter(value => not @is_number(value))).keys()
  if on_scale.min_by(value => @band(value)) is some(lowest)
      and on_scale.max_by(value => @band(value)) is some(highest) {
    (some(low), some(high)) = (tidy(lowest), tidy(highest)) else panic("both are numbers")
    parts.insert(0, if low == high { low } else { "{low} to {high}" })
  }

  parts.join(", ")
}
