// Whether two values are close enough is worked out once, and then kept as whole numbers.

// A band reaches from a value up to the highest one that matches it. So two values match exactly
// when their bands overlap.
pub data Band { from: Int, to: Int }

Band is Ordered

pub fn Band.at(value: Int) -> Band { Band { from: value, to: value } }

pub fn Band.overlaps(self, other: Band) -> Bool { @from <= other.to and other.from <= @to }
