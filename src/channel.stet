// Works out the conditions under which each image was taken in one color channel, or else what's
// lacking for that.
import ./experiment { Experiment, image_times, is_session_at }
import ./records { Record, lamp_column, session_column }
import ./service { ServiceLog, is_last_lamp_change }
import ./span { Span }

// One image in one channel, with all that's needed to compare it.
pub data Shot {
  image: Text,
  group: Text,
  taken: Span,
  settings: List<Text>,  // a value for each of `Columns.settings`
  period: Int,
  session: Text,
  lamp_age: Duration,
}

pub type Lack =
  | no_group
  | no_record
  | records_disagree
  | no_settings
  | missing(column: Text)
  | unreadable(column: Text, cell: Text)
  | during_event(name: Text)

pub fn Lack.text(self) -> Text {
  match self {
    :no_group => "not assigned to a group"
    :no_record => "no record in this channel"
    :records_disagree => "two records that disagree"
    :no_settings => "no settings recorded"
    :missing(column) => "no {column} recorded"
    :unreadable("time", cell) => "can't read the time \"{cell}\" ({span.expected_form})"
    :unreadable(column, cell) => "can't read the {column} \"{cell}\""
    :during_event(event) => "could have been taken before or after {event}"
  }
}

pub data Lacking { image: Text, reason: Lack }

// What's recorded for any of the groups' images in a channel is needed for all of them. So a column
// that's blank throughout, such as the laser power for brightfield, doesn't apply.
pub data Columns { settings: List<Text>, has_session: Bool, has_lamp_counter: Bool }

pub data Channel { columns: Columns, shots: List<Shot>, lacking: List<Lacking> }

// The image is wholly after the events before its period, and wholly before the rest.
pub spec fn is_placed_in_time(shot: Shot, log: ServiceLog) -> Bool {
  0 <= shot.period <= log.events.size and every index, event in log.events {
    if index < shot.period {
      event.during.is_before(shot.taken)
    } else {
      shot.taken.is_before(event.during)
    }
  }
}

// Whether any of the groups' images has a value for this heading in the channel.
pub spec fn is_recorded(study: Experiment, channel: Text, heading: Text) -> Bool {
  any record in study.records {
    record.channel == channel
      and study.assignments.group_of(record.image) is not none
      and record.values.has(heading)
  }
}

pub spec fn are_recorded_columns(columns: Columns, study: Experiment, channel: Text) -> Bool {
  columns.has_session == is_recorded(study, channel, session_column)
    and columns.has_lamp_counter == is_recorded(study, channel, lamp_column)
    and every heading: Text {
      columns.settings.has(heading)
        == (is_recorded(study, channel, heading)
          and heading != session_column
          and heading != lamp_column)
    }
}

pub spec fn records_of(study: Experiment, channel: Text, image: Text) -> [Record] {
  study.records.filter(record => record.channel == channel).filter(record => record.image == image)
}

// Nothing is filled in: the time and each value are what the record says.
pub spec fn is_as_recorded(shot: Shot, record: Record, columns: Columns) -> Bool {
  span.parse(record.time) == shot.taken
    and shot.settings.size == columns.settings.size > 0
    and (every index, name in columns.settings { record.values.get(name) == shot.settings[index] })
    and (not columns.has_session or record.values.get(session_column) == shot.session)
    and (not columns.has_lamp_counter or record.lamp_hours() == shot.lamp_age)
}

// The time since the last lamp change began, or since the first image if there's none before it.
pub spec fn is_dated_age(age: Duration, taken: Span, study: Experiment) -> Bool {
  events = study.log.events
  if any event in events { event.is_lamp_change and event.during.end <= taken.start } {
    any change in events {
      is_last_lamp_change(change, taken, events) and age == taken.start - change.during.start
    }
  } else {
    image_times(study.records, study.assignments).min() is some(first)
      and age == taken.start - first
  }
}

// `found` has the image's records in the channel. A session or lamp age that they don't give comes
// from the time.
pub spec fn is_true_to(shot: Shot, found: [Record], columns: Columns, study: Experiment) -> Bool {
  study.assignments.group_of(shot.image) == shot.group
    and found.size > 0
    and (every record in found { is_as_recorded(shot, record, columns) })
    and (columns.has_session or is_session_at(shot.session, shot.taken.start, study))
    and (columns.has_lamp_counter or is_dated_age(shot.lamp_age, shot.taken, study))
}

pub spec fn has_all_data(
  image: Text,
  found: [Record],
  columns: Columns,
  study: Experiment,
) -> Bool {
  study.assignments.group_of(image) is not none
    and found.size > 0
    and (every record in found { record == found[0] })
    and span.parse(found[0].time) is some(taken)
    and (every event in study.log.events { not event.during.overlaps(taken) })
    and study.change_in_doubt(taken, found[0].lamp_hours()) is none
    and columns.settings.size > 0
    and (every name in columns.settings { found[0].values.has(name) })
    and (not columns.has_session or found[0].values.has(session_column))
    and (not columns.has_lamp_counter or found[0].lamp_hours() is not none)
}

pub fn Channel.of(study: Experiment, name: Str) -> Channel {
  claim every image: Text {
    result.shots.count(shot => shot.image == image)
        + result.lacking.count(each => each.image == image)
      == if study.images.has(image) { 1 } else { 0 }
  }

  claim every shot in result.shots { is_placed_in_time(shot, study.log) }
  claim are_recorded_columns(result.columns, study, name)
  claim every shot in result.shots {
    is_true_to(shot, records_of(study, name, shot.image), result.columns, study)
  }

  claim every each in result.lacking {
    not has_all_data(each.image, records_of(study, name, each.image), result.columns, study)
  }

  by_image = study.records.filter(record => record.channel == name).group_by(record => record.image)
  columns = columns_of(study, name)
  var shots = List<Shot>(), lacking = List<Lacking>()
  for image in study.images {
    invariant every shot in shots {
      is_true_to(shot, records_of(study, name, shot.image), columns, study)
    }

    invariant every each in lacking {
      not has_all_data(each.image, records_of(study, name, each.image), columns, study)
    }

    found = by_image.get(image) else []
    prove identical(found, records_of(study, name, image))
    shot = shot_of(study, columns, image, found) catch reason {
      lacking.push(Lacking { image, reason })
      continue
    }

    shots.push(shot)
  }

  Channel { columns, shots, lacking }
}

fn columns_of(study: Experiment, channel: Str) -> Columns {
  claim are_recorded_columns(result, study, channel)

  var recorded = Set<Text>()
  counted = study.records.filter(record => {
    record.channel == channel and study.assignments.group_of(record.image) is not none
  })

  for index, record in counted {
    invariant every heading: Text {
      recorded.has(heading) == any done in counted[..index] { done.values.has(heading) }
    }

    recorded.extend(record.values.keys())
  }

  prove every heading: Text {
    recorded.has(heading) == is_recorded(study, channel, heading)
  }

  Columns {
    settings: recorded.keys().filter(name => name != session_column and name != lamp_column),
    has_session: recorded.has(session_column),
    has_lamp_counter: recorded.has(lamp_column),
  }
}

// `found` has the image's records in this channel. Repeats were dropped as they were read.
fn shot_of(study: Experiment, columns: Columns, image: Str, found: [Record]) -> Shot {
  claim if succeeds {
    result.image == image and is_placed_in_time(result, study.log)
  }

  claim if succeeds { is_true_to(result, found, columns, study) }
  claim succeeds == has_all_data(image, found, columns, study)

  group = study.assignments.group_of(image) else fail Lack.no_group
  record = found.first() else fail Lack.no_record
  if found.any(other => other != record) { fail Lack.records_disagree }
  if columns.settings.is_empty() { fail Lack.no_settings }

  prove every other in found { other.lamp_hours() == record.lamp_hours() }

  taken = span.parse(record.time) else {
    if record.time.is_empty() { fail Lack.missing("time") }
    fail Lack.unreadable("time", record.time)
  }

  if study.log.event_during(taken) is some(event) { fail Lack.during_event(event.name()) }

  hours = record.lamp_hours()
  shot = Shot {
    image,
    group,
    taken,
    settings: columns.settings.map(name => value(record, name)),
    period: study.log.period(taken),
    session: if columns.has_session {
      value(record, session_column)
    } else {
      study.session_at(taken.start)
    },
    lamp_age: if columns.has_lamp_counter {
      hours else fail Lack.unreadable(lamp_column, value(record, lamp_column))
    } else {
      dated_age(study, taken)
    },
  }

  // This comes last, so that a counter that was left blank is given as the reason.
  if study.change_in_doubt(taken, hours) is some(change) { fail Lack.during_event(change.name()) }

  shot
}

fn value(record: Record, column: Str) -> Text {
  record.values.get(column) else fail Lack.missing(column)
}

// A lamp that's older than the log is dated from the experiment's first image.
fn dated_age(study: Experiment, taken: Span) -> Duration {
  claim is_dated_age(result, taken, study)

  taken.start - (study.log.lamp_installed(taken) else study.begun())
}
