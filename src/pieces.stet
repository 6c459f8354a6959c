// Proposes where to cut images whose values drift too far to be one set. src/packing.stet decides.
import ./bands { Band }

// Cuts each piece where its images' bands don't all overlap. `pieces` has the number of each
// image's piece, and so does the result. The new pieces are numbered by the old ones, and then from
// the lowest band up.
//
// Cutting as late as possible could part two images that hardly differ. So this joins the closest
// neighbors first, and the cuts fall in wide gaps.
pub fn cut<Gap>(
  pieces: [Int],
  bands: [Band],
  gap_between: fn(Band, Band) -> Gap,
  is_narrower: fn(Gap, Gap) -> Bool,
) -> List<Int> {
  places = List.filled_by(pieces.size, at => (pieces[at], bands[at]))
  ordered = Set.of(places).keys().sorted()
  var joints = List<(Int, Gap)>()
  for index in 1..ordered.size {
    ((previous, low), (piece, high)) = (ordered[index - 1], ordered[index])
    if previous == piece and low.overlaps(high) { joints.push((index, gap_between(low, high))) }
  }

  // The sort is stable, so the lower pair comes first on a tie.
  joints.sort_with((a, b) => is_narrower(a.1, b.1))

  // For the first and the last place of each run, this has the position of the other one.
  var other_end = List.filled_by(ordered.size, index => index)
  var starts_piece = List.filled(ordered.size, true)
  for (index, _) in joints {
    (first, last) = (other_end[index - 1], other_end[index])
    if ordered[first].1.overlaps(ordered[last].1) {
      starts_piece[index] = false
      other_end[first] = last
      other_end[last] = first
    }
  }

  var numbers = Map<(Int, Band), Int>(), count = 0
  for index, place in ordered {
    if starts_piece[index] { count += 1 }
    numbers[place] = count
  }

  places.map(place => numbers[place])
}
