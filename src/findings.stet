// Runs the whole check on an experiment.
import ./channel { Channel, Columns, Lacking }
import ./comparisons { Comparison }
import ./division
import ./experiment { Experiment }
import ./factors
import ./matching { AgeSpread, MatchRule }
import ./rules
import ./sets { ImageSet }
import ./strays { Strays }
import ./tolerances { Tolerance }
import ./tracking { Tracker }

pub data Criteria {
  lamp_hours: AgeSpread,  // how far lamp age may vary in a set, by the lamp's counter
  lamp_days: AgeSpread,   // the same by the calendar, where there's no counter
  splits_sessions: Bool,
  control: Text? = none,             // the group to compare the others with, in place of every pair
  tolerances: List<Tolerance> = [],  // for the settings that may vary
}

// What was found in one color channel.
pub data Findings {
  channel: Text,
  columns: Columns,
  match_rule: MatchRule,
  sets: List<ImageSet>,
  lacking: List<Lacking>,
  strays: List<Strays>,
  comparisons: List<Comparison>,
}

pub fn Findings.has_warnings(self) -> Bool {
  not @lacking.is_empty()
    or not @strays.is_empty()
    or @comparisons.any(each => each.is_flagged() or not each.tracked.is_empty())
}

pub fn check(study: Experiment, criteria: Criteria) -> List<Findings> {
  claim result.map(found => found.channel) == study.channels.keys()
  claim every found in result { rules.no_set_spans_an_event(found, study) }
  claim every found in result { rules.no_counter_goes_back_in_a_set(found) }
  claim every found in result { rules.no_set_spans_a_drop(found, study) }
  claim every found in result { rules.has_each_image_once(found, study) }
  claim every found in result { rules.has_no_other_image(found, study) }
  claim every found in result { rules.lists_only_the_lacking(found, study) }
  claim every found in result {
    rules.makes_each_comparison(found, study.assignments.names, criteria.control)
  }

  claim every found in result { rules.flags_unfair_comparisons(found) }
  claim every found in result { rules.points_to_fair_sets(found) }
  claim every found in result { rules.sets_are_comparable(found) }
  claim every found in result { rules.is_true_to_the_records(found, study) }
  claim every found in result { rules.follows_criteria(found, criteria) }
  claim every found in result { rules.names_what_parts_the_groups(found) }
  claim every found in result { rules.no_sets_could_be_one(found, study) }

  study.channels.keys().map(name => check_channel(study, name, criteria))
}

fn check_channel(study: Experiment, name: Str, criteria: Criteria) -> Findings {
  claim result.channel == name
  claim rules.no_set_spans_an_event(result, study)
  claim rules.no_counter_goes_back_in_a_set(result)
  claim rules.no_set_spans_a_drop(result, study)
  claim rules.has_each_image_once(result, study)
  claim rules.has_no_other_image(result, study)
  claim rules.lists_only_the_lacking(result, study)
  claim rules.makes_each_comparison(result, study.assignments.names, criteria.control)
  claim rules.flags_unfair_comparisons(result)
  claim rules.points_to_fair_sets(result)
  claim rules.sets_are_comparable(result)
  claim rules.is_true_to_the_records(result, study)
  claim rules.follows_criteria(result, criteria)
  claim rules.names_what_parts_the_groups(result)
  claim rules.no_sets_could_be_one(result, study)

  Channel { columns, shots, lacking } = Channel.of(study, name)
  match_rule = MatchRule {
    lamp_age: if columns.has_lamp_counter { criteria.lamp_hours } else { criteria.lamp_days },
    splits_sessions: criteria.splits_sessions,
    scales: matching.scales_for(shots, columns.settings, criteria.tolerances),
  }

  image_sets = division.divide(shots, match_rule)
  tracker = Tracker(shots, factors.all_in(columns), match_rule)
  found = Findings {
    channel: name,
    columns,
    match_rule,
    sets: image_sets,
    lacking,
    strays: strays.find(image_sets),
    comparisons: comparisons.compare_all(
      image_sets, study.assignments.names, criteria.control, tracker,
    ),
  }

  proof rules.periods_stand_for_events(found, study)
  proof rules.drops_divide_sets(found, study)
  proof rules.sets_stand_for_images(found, shots)
  found
}
