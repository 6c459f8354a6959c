// The ten rules in NOTES.md that must always hold. This file states the first eight.
// - Rules 1 to 5 and 7: `findings.check` claims them of what it finds in each channel. For rule 1,
//   `service.read` also claims that a lamp change counts in any column of the log.
// - Rules 6 and 8: main claims them, along with rule 2 in terms of the groups file.
// - Rule 9: `Sheet.refuse_second_heading` keeps it. It's only tested, in command/headings.tests.
// - Rule 10: `repeats.counted_once` keeps it, and claims only that no image or reading is lost. The
//   rest is tested, in repeats.tests and command/repeated_records.tests.
import ./channel { Shot, has_all_data, is_placed_in_time, is_true_to, records_of }
import ./comparisons { is_made_if_wanted, names_the_shared_sets, share_a_set }
import ./counter { goes_back }
import ./experiment { Experiment, has_the_images_asked_for }
import ./factors { Factor }
import ./findings { Criteria, Findings }
import ./matching { MatchRule, are_comparable }
import ./service { Event }
import ./sets { ImageSet, could_be_one, times_placed }
import ./span
import ./tracking { are_apart, tracks_wholly }

spec fn are_on_one_side(a: Shot, b: Shot, event: Event) -> Bool {
  (a.taken.end <= event.during.start and b.taken.end <= event.during.start)
    or (event.during.end <= a.taken.start and event.during.end <= b.taken.start)
}

// Rule 1: images taken on opposite sides of a lamp change, or any other service, never share a set.
pub spec fn no_set_spans_an_event(found: Findings, study: Experiment) -> Bool {
  every set in found.sets, a in set.shots, b in set.shots, event in study.log.events {
    are_on_one_side(a, b, event)
  }
}

// Two images never share a set if the later one has the lower counter.
pub spec fn no_counter_goes_back_in_a_set(found: Findings) -> Bool {
  not found.columns.has_lamp_counter or every set in found.sets, a in set.shots, b in set.shots {
    b.taken.start < a.taken.end or a.lamp_age <= b.lamp_age
  }
}

// Nor does a set reach from one record to a later one with a lower counter, whatever channel those
// two are from and whoever took them.
pub spec fn no_set_spans_a_drop(found: Findings, study: Experiment) -> Bool {
  every earlier in study.records, later in study.records {
    if goes_back(earlier, later)
        and span.parse(earlier.time) is some(first)
        and span.parse(later.time) is some(second) {
      every set in found.sets, a in set.shots, b in set.shots {
        first.start < a.taken.start or b.taken.end < second.end
      }
    } else {
      true
    }
  }
}

spec fn times_listed(found: Findings, image: Text) -> Int {
  times_placed(found.sets, image) + found.lacking.count(each => each.image == image)
}

// Rule 2: each image is in exactly one set, or is listed as lacking data.
pub spec fn has_each_image_once(found: Findings, study: Experiment) -> Bool {
  every image in study.images { times_listed(found, image) == 1 }
}

pub spec fn has_no_other_image(found: Findings, study: Experiment) -> Bool {
  (every set in found.sets, shot in set.shots { study.images.has(shot.image) })
    and every each in found.lacking { study.images.has(each.image) }
}

// An image is only listed if it does lack data.
pub spec fn lists_only_the_lacking(found: Findings, study: Experiment) -> Bool {
  every each in found.lacking {
    not has_all_data(each.image, records_of(study, found.channel, each.image), found.columns, study)
  }
}

// Rule 3: each comparison is made, and is flagged exactly when no set contains both groups.
pub spec fn makes_each_comparison(found: Findings, groups: [Text], control: Text?) -> Bool {
  every j in 0..groups.size, i in 0..j {
    is_made_if_wanted(found.comparisons, groups[i], groups[j], control)
  }
}

pub spec fn flags_unfair_comparisons(found: Findings) -> Bool {
  every each in found.comparisons {
    each.is_flagged() == not share_a_set(found.sets, each.first, each.second)
  }
}

// The sets that I'm told to compare within are just those that contain both groups.
pub spec fn points_to_fair_sets(found: Findings) -> Bool {
  every each in found.comparisons { names_the_shared_sets(each, found.sets) }
}

// Rule 4: every two images in a set match in each setting, and have lamp ages within the limit.
pub spec fn sets_are_comparable(found: Findings) -> Bool {
  every set in found.sets, a in set.shots, b in set.shots { are_comparable(a, b, found.match_rule) }
}

// What's compared is all that was recorded, and each image's values are those of its own records.
pub spec fn is_true_to_the_records(found: Findings, study: Experiment) -> Bool {
  channel.are_recorded_columns(found.columns, study, found.channel)
    and every set in found.sets, shot in set.shots {
      is_true_to(shot, records_of(study, found.channel, shot.image), found.columns, study)
    }
}

pub spec fn follows_criteria(found: Findings, criteria: Criteria) -> Bool {
  found.match_rule.splits_sessions == criteria.splits_sessions
    and found.match_rule.lamp_age
      == if found.columns.has_lamp_counter { criteria.lamp_hours } else { criteria.lamp_days }
    and every index, name in found.columns.settings {
      found.match_rule.scales.get(index)?.tolerance
        == criteria.tolerances.first_where(each => each.column == name)
    }
}

// Rule 5: each setting, the session and the lamp age is said to track the treatment exactly when
// no value of one group matches any of the other.
pub spec fn names_what_parts_the_groups(found: Findings) -> Bool {
  opaque
  placed = found.sets.flat_map(set => set.shots)
  every each in found.comparisons, factor: Factor {
    tracks_wholly(each.tracked, factor)
      == (factor.is_in(found.columns)
        and are_apart(placed, each.first, each.second, factor, found.match_rule))
  }
}

// Rule 6: this is what an exit code of 0 stands for.
pub spec fn has_nothing_to_warn_of(channels: [Findings]) -> Bool {
  every found in channels {
    found.lacking.size == 0
      and found.strays.size == 0
      and every each in found.comparisons { each.shared_sets.size > 0 and each.tracked.size == 0 }
  }
}

// Whether two images could share a set by rules 1 and 4. This goes by the events themselves, and
// not by the periods that were worked out from them.
spec fn could_share_a_set(a: Shot, b: Shot, found: Findings, study: Experiment) -> Bool {
  opaque
  (every event in study.log.events { are_on_one_side(a, b, event) })
    and are_comparable(a, Shot { ..b, period: a.period }, found.match_rule)
}

// Rule 7: no two sets could be joined into one.
pub spec fn no_sets_could_be_one(found: Findings, study: Experiment) -> Bool {
  every j in 0..found.sets.size, i in 0..j {
    any a in found.sets[i].shots, b in found.sets[j].shots {
      not could_share_a_set(a, b, found, study)
    }
  }
}

// Rules 2 and 8, in terms of the groups file: each image that it names is listed once in each
// channel, and with --only-mine no other is. What's counted as left out is then just the others.
pub spec fn lists_my_images(channels: [Findings], study: Experiment, only_mine: Bool) -> Bool {
  named = study.assignments.by_image
  has_the_images_asked_for(study, only_mine) and every found in channels {
    (every image, _ in named { times_listed(found, image) == 1 })
      and (not only_mine or every set in found.sets, shot in set.shots { named.has(shot.image) })
      and (not only_mine or every each in found.lacking { named.has(each.image) })
  }
}

spec fn is_in_its_period(shot: Shot, study: Experiment) -> Bool {
  is_placed_in_time(shot, study.log) and shot.taken.start < shot.taken.end
}

// Two images in different periods have an event between them.
pub proof fn periods_stand_for_events(found: Findings, study: Experiment) {
  require every set in found.sets, shot in set.shots { is_in_its_period(shot, study) }
  require every j in 0..found.sets.size, i in 0..j {
    not could_be_one(found.sets[i], found.sets[j], found.match_rule)
  }

  claim no_sets_could_be_one(found, study)

  prove every j in 0..found.sets.size, i in 0..j {
    any a in found.sets[i].shots, b in found.sets[j].shots {
      not could_share_a_set(a, b, found, study)
    }
  } by {
    are_kept_apart(found.sets[i], found.sets[j], found, study)
  }
}

proof fn are_kept_apart(first: ImageSet, second: ImageSet, found: Findings, study: Experiment) {
  require every shot in first.shots { is_in_its_period(shot, study) }
  require every shot in second.shots { is_in_its_period(shot, study) }
  require not could_be_one(first, second, found.match_rule)
  claim any a in first.shots, b in second.shots { not could_share_a_set(a, b, found, study) }

  a = first.shots.first_where(a => any b in second.shots {
    not are_comparable(a, b, found.match_rule)
  }) else never

  b = second.shots.first_where(b => not are_comparable(a, b, found.match_rule)) else never
  if a.period != b.period {
    prove not are_on_one_side(a, b, study.log.events[min(a.period, b.period)])
  }

  prove not could_share_a_set(a, b, found, study)
}

// The experiment's log has a lamp change within every drop, and no set spans an event.
pub proof fn drops_divide_sets(found: Findings, study: Experiment) {
  require no_set_spans_an_event(found, study) and is_true_to_the_records(found, study)
  claim no_set_spans_a_drop(found, study)
  claim no_counter_goes_back_in_a_set(found)

  prove no_set_spans_a_drop(found, study)
  prove every set in found.sets, a in set.shots, b in set.shots {
    if found.columns.has_lamp_counter and a.taken.end <= b.taken.start { a.lamp_age <= b.lamp_age }
  } by {
    earlier = records_of(study, found.channel, a.image)[0]
    later = records_of(study, found.channel, b.image)[0]
    prove study.records.has(earlier) and study.records.has(later)
    prove channel.is_as_recorded(a, earlier, found.columns)
      and channel.is_as_recorded(b, later, found.columns)
    prove not goes_back(earlier, later)
  }
}

// Tracking is worked out from the channel's images, and rule 5 speaks of those in its sets.
pub proof fn sets_stand_for_images(found: Findings, shots: [Shot]) {
  require every set in found.sets, shot in set.shots { shots.has(shot) }
  require every shot in shots {
    any set in found.sets { set.shots.has(shot) }
  }

  require every each in found.comparisons, factor: Factor {
    tracks_wholly(each.tracked, factor)
      == (factor.is_in(found.columns)
        and are_apart(shots, each.first, each.second, factor, found.match_rule))
  }

  claim names_what_parts_the_groups(found)

  placed = found.sets.flat_map(set => set.shots)
  prove every shot in placed { shots.has(shot) }
  prove every shot in shots { placed.has(shot) }
}
