// Divides a channel's images into sets that were taken under comparable conditions.
import ./bands { Region }
import ./channel { Shot }
import ./image_regions { are_regions_of, regions_of }
import ./kinds { kinds_of }
import ./matching { MatchRule, are_comparable, cover }
import ./packing { fit_together }
import ./pieces
import ./sets { ImageSet, could_be_one, times_placed }

// The sets are in the order in which they were begun.
pub fn divide(shots: [Shot], rule: MatchRule) -> List<ImageSet> {
  proved require every shot in shots { cover(rule.scales, shot) }
  claim every image: Text {
    times_placed(result, image) == shots.count(shot => shot.image == image)
  }

  claim every set in result {
    every shot in set.shots { shots.has(shot) }
  }

  claim every shot in shots {
    any set in result { set.shots.has(shot) }
  }

  claim every set in result {
    every a in set.shots {
      every b in set.shots { are_comparable(a, b, rule) }
    }
  }

  claim every j in 0..result.size, i in 0..j { not could_be_one(result[i], result[j], rule) }

  kinds = kinds_of(shots, rule)
  regions = regions_of(shots, kinds, rule)
  packed = packing.pack(regions, preferred_pieces(shots, kinds, rule))
  var sets = sets_at(packed, shots, rule)
  prove every i, first in sets, j, second in sets {
    could_be_one(first, second, rule) == (i == j)
  } by {
    regions_stand_for_images(first, second, packed[i], packed[j], shots, regions, rule)
  }

  prove every image: Text {
    times_placed(sets, image) == shots.count(shot => shot.image == image)
  } by {
    counts_add_up(sets, image)
  }

  spec unsorted = sets
  sets.sort_by(set => set.begun())

  // Putting the sets in another order doesn't let any two of them be joined.
  proof permutation_all_pairs(sets, unsorted, (a, b) => not could_be_one(a, b, rule))
  sets
}

// Whether the set has just the images at these positions.
spec fn is_set_at(set: ImageSet, members: [Int], shots: [Shot]) -> Bool {
  (every at in members { shots.get(at) is some(shot) and set.shots.has(shot) })
    and every shot in set.shots {
      any at in members { shots.get(at) == shot }
    }
}

fn sets_at(packed: [List<Int>], shots: [Shot], rule: MatchRule) -> List<ImageSet> {
  proved require every members in packed { members.size > 0 }
  proved require is_permutation(packed.flat_map(members => members), range_list(0, shots.size))
  claim result.size == packed.size
    and every index, set in result { is_set_at(set, packed[index], shots) }
  claim is_permutation(result.flat_map(set => set.shots), shots)

  sets = packed.map(members => ImageSet(members.map(at => shots[at]), rule))
  prove every index, set in sets {
    is_permutation(set.shots, packed[index].map(at => shots[at]))
  }

  proof hold_the_images_at(sets, packed, shots)
  prove identical(range_list(0, shots.size).map(at => shots[at]), shots)
  sets
}

proof fn hold_the_images_at(sets: [ImageSet], packed: [List<Int>], shots: [Shot]) {
  require sets.size == packed.size
    and every members in packed, at in members { 0 <= at < shots.size }
  require every index, set in sets {
    is_permutation(set.shots, packed[index].map(at => shots[at]))
  }

  claim is_permutation(
    sets.flat_map(set => set.shots),
    packed.flat_map(members => members).map(at => shots[at]),
  )

  if sets.size > 0 {
    last = sets.size - 1
    hold_the_images_at(sets[..last], packed[..last], shots)
  }
}

proof fn counts_add_up(sets: [ImageSet], image: Text) {
  claim times_placed(sets, image)
    == sets.flat_map(set => set.shots).count(shot => shot.image == image)
}

proof fn regions_stand_for_images(
  first: ImageSet,
  second: ImageSet,
  ours: [Int],
  theirs: [Int],
  shots: [Shot],
  regions: [Region],
  rule: MatchRule,
) {
  require is_set_at(first, ours, shots) and is_set_at(second, theirs, shots)
  require are_regions_of(regions, shots, rule)
  claim could_be_one(first, second, rule) == fit_together(ours, theirs, regions)
}

// Cuts by each setting that may vary, and then by lamp age. The settings are taken by name, since
// their positions depend on the order of the rows.
fn preferred_pieces(shots: [Shot], kinds: [Int], rule: MatchRule) -> List<Int> {
  var so_far = copy kinds
  for index in rule.scales.keys().sorted_by(index => rule.scales[index].tolerance.column) {
    scale = rule.scales[index]
    values = shots.map(shot => scale.band(shot.settings[index]))
    so_far = pieces.cut(so_far, values, (a, b) => scale.gap(a, b), (a, b) => a.is_below(b))
  }

  ages = shots.map(shot => rule.age_band(shot))
  pieces.cut(so_far, ages, (low, high) => high.from - low.from, (a, b) => a < b)
}
