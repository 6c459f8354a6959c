// Turns each image into a region, so that images can be compared by whole numbers alone.
import ./bands { Band, Region, do_meet }
import ./channel { Shot }
import ./kinds { are_kinds_of, are_one_kind }
import ./matching { MatchRule, are_comparable, cover }

// The axes are the kind, the lamp age and then each setting that may vary.
spec fn is_region_of(region: [Band], shot: Shot, kind: Int, rule: MatchRule) -> Bool {
  varying = rule.scales.keys()
  region.size == 2 + varying.size
    and region[0] == Band.at(kind)
    and region[1] == rule.age_band(shot)
    and every at, index in varying {
      shot.settings.get(index) is some(value) and region[2 + at] == rule.band(index, value)
    }
}

fn region_of(shot: Shot, kind: Int, rule: MatchRule) -> Region {
  claim is_region_of(result, shot, kind, rule)

  varying = rule.scales.keys().map(index => rule.band(index, shot.settings[index]))
  [Band.at(kind), rule.age_band(shot)] + varying
}

pub spec fn are_regions_of(regions: [Region], shots: [Shot], rule: MatchRule) -> Bool {
  regions.size == shots.size and every i, a in shots, j, b in shots {
    do_meet(regions[i], regions[j]) == are_comparable(a, b, rule)
  }
}

// Two images' regions meet exactly when they're comparable.
pub fn regions_of(shots: [Shot], kinds: [Int], rule: MatchRule) -> List<Region> {
  proved require are_kinds_of(kinds, shots, rule)
  proved require every shot in shots { cover(rule.scales, shot) }
  claim are_regions_of(result, shots, rule)

  regions = List.filled_by(shots.size, at => region_of(shots[at], kinds[at], rule))
  prove every i, a in shots, j, b in shots {
    do_meet(regions[i], regions[j]) == are_comparable(a, b, rule)
  } by {
    meet_if_comparable(a, b, regions[i], regions[j], kinds[i], kinds[j], rule)
  }

  regions
}

proof fn meet_if_comparable(
  a: Shot,
  b: Shot,
  ours: [Band],
  theirs: [Band],
  our_kind: Int,
  their_kind: Int,
  rule: MatchRule,
) {
  require cover(rule.scales, a) and cover(rule.scales, b)
  require is_region_of(ours, a, our_kind, rule) and is_region_of(theirs, b, their_kind, rule)
  require (our_kind == their_kind) == are_one_kind(a, b, rule)
  claim do_meet(ours, theirs) == are_comparable(a, b, rule)

  prove every index, value in a.settings {
    if b.settings.get(index) is some(other) {
      rule.lets_match(index, value, other)
        == (rule.label(index, value) == rule.label(index, other)
          and rule.band(index, value).overlaps(rule.band(index, other)))
    }
  } by {
    rule.bands_stand_for_values(a, b, index)
  }
}
