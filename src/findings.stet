// Runs the whole check on an experiment. The claims here are the rules in NOTES.md.
import ./channel { Channel, Columns, Lacking, Shot }
import ./comparisons { Comparison, is_made_if_wanted, share_a_set }
import ./experiment { Experiment }
import ./factors
import ./service { Event }
import ./sets { AgeSpread, ImageSet, Tolerance, are_comparable, times_placed }
import ./strays { Strays }
import ./tracking { Tracker }

pub data Criteria {
  lamp_hours: AgeSpread,  // how far lamp age may vary in a set, by the lamp's counter
  lamp_days: AgeSpread,   // the same by the calendar, where there's no counter
  splits_sessions: Bool,
  control: Text? = none,  // the group to compare the others with, in place of every pair
}

// What was found in one color channel.
pub data Findings {
  channel: Text,
  columns: Columns,
  tolerance: Tolerance,
  sets: List<ImageSet>,
  lacking: List<Lacking>,
  strays: List<Strays>,
  comparisons: List<Comparison>,
}

pub fn Findings.has_warnings(self) -> Bool {
  not @lacking.is_empty()
    or not @strays.is_empty()
    or @comparisons.any(each => each.is_flagged() or not each.tracked.is_empty())
}

spec fn are_on_one_side(a: Shot, b: Shot, event: Event) -> Bool {
  (a.taken.end <= event.during.start and b.taken.end <= event.during.start)
    or (event.during.end <= a.taken.start and event.during.end <= b.taken.start)
}

pub fn check(study: Experiment, criteria: Criteria) -> List<Findings> {
  claim result.map(found => found.channel) == study.channels.keys()

  study.channels.keys().map(name => check_channel(study, name, criteria))
}

fn check_channel(study: Experiment, name: Str, criteria: Criteria) -> Findings {
  claim result.channel == name

  // Images taken on opposite sides of a lamp change, or any other service, never share a set.
  claim every set in result.sets {
    every a in set.shots {
      every b in set.shots {
        every event in study.log.events { are_on_one_side(a, b, event) }
      }
    }
  }

  // Each image is in exactly one set, or is listed as lacking data.
  claim every image in study.images {
    times_placed(result.sets, image) + result.lacking.count(each => each.image == image) == 1
  }

  // Each comparison is made, and is flagged exactly when no set contains both groups.
  spec names = study.assignments.names
  claim every j in 0..names.size, i in 0..j {
    is_made_if_wanted(result.comparisons, names[i], names[j], criteria.control)
  }

  claim every each in result.comparisons {
    each.is_flagged() == not share_a_set(result.sets, each.first, each.second)
  }

  // Images in one set have the same settings, and a lamp age within the limit.
  claim every set in result.sets {
    every a in set.shots {
      every b in set.shots { are_comparable(a, b, result.tolerance) }
    }
  }

  claim result.tolerance.splits_sessions == criteria.splits_sessions
  claim result.tolerance.lamp_age
    == if result.columns.has_lamp_counter { criteria.lamp_hours } else { criteria.lamp_days }

  Channel { columns, shots, lacking, .. } = Channel.of(study, name)
  tolerance = Tolerance {
    lamp_age: if columns.has_lamp_counter { criteria.lamp_hours } else { criteria.lamp_days },
    splits_sessions: criteria.splits_sessions,
  }

  image_sets = sets.divide(shots, tolerance)
  tracker = Tracker(shots, factors.all_in(columns), tolerance)
  Findings {
    channel: name,
    columns,
    tolerance,
    sets: image_sets,
    lacking,
    strays: strays.find(image_sets),
    comparisons: comparisons.compare_all(
      image_sets, study.assignments.names, criteria.control, tracker,
    ),
  }
}
