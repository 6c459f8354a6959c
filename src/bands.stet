// Whether two values are close enough is worked out once, and then kept as whole numbers.

// A band reaches from a value up to the highest one that matches it. So two values match exactly
// when their bands overlap.
pub data Band { from: Int, to: Int } where from <= to

Band is Ordered

pub fn Band.at(value: Int) -> Band { Band { from: value, to: value } }

pub fn Band.overlaps(self, other: Band) -> Bool { @from <= other.to and other.from <= @to }

// A band for each of several conditions, which are its axes.
pub type Region = List<Band>

pub spec fn do_meet(a: [Band], b: [Band]) -> Bool {
  a.size == b.size and every axis in 0..a.size { a[axis].overlaps(b[axis]) }
}

// Whether two regions overlap on every axis.
pub fn meet(a: [Band], b: [Band]) -> Bool {
  claim result == do_meet(a, b)

  if a.size != b.size { return false }
  for axis, band in a {
    if not band.overlaps(b[axis]) { return false }
  }

  true
}

// Shrinks a region to the part that it has in common with another.
pub fn narrow(edit region: Region, other: [Band]) {
  proved require do_meet(region, other)
  claim region.size == other.size
  claim every third: Region {
    do_meet(region, third) == (do_meet(old region, third) and do_meet(other, third))
  }

  for axis, band in other {
    region[axis] = Band {
      from: max(region[axis].from, band.from),
      to: min(region[axis].to, band.to),
    }
  }
}
