// Works out the conditions under which each image was taken in one color channel, or else what's
// lacking for that.
import ./experiment { Experiment }
import ./records { Record, lamp_column, session_column }
import ./service { ServiceLog }
import ./span { Span }

// One image in one channel, with all that's needed to compare it.
pub data Shot {
  image: Text,
  group: Text,
  taken: Span,
  settings: List<Text>,  // a value for each of `Columns.settings`
  period: Int,
  session: Text,
  lamp_age: Duration,
}

pub type Lack =
  | no_group
  | no_record
  | records_disagree
  | no_settings
  | missing(column: Text)
  | unreadable(column: Text, cell: Text)
  | during_event(name: Text)

pub fn Lack.text(self) -> Text {
  match self {
    :no_group => "not assigned to a group"
    :no_record => "no record in this channel"
    :records_disagree => "two records that disagree"
    :no_settings => "no settings recorded"
    :missing(column) => "no {column} recorded"
    :unreadable("time", cell) => "can't read the time \"{cell}\" ({span.expected_form})"
    :unreadable(column, cell) => "can't read the {column} \"{cell}\""
    :during_event(event) => "could have been taken before or after {event}"
  }
}

pub data Lacking { image: Text, reason: Lack }

// What's recorded for any of the groups' images in a channel is needed for all of them. So a column
// that's blank throughout, such as the laser power for brightfield, doesn't apply.
pub data Columns { settings: List<Text>, has_session: Bool, has_lamp_counter: Bool }

pub data Channel { name: Text, columns: Columns, shots: List<Shot>, lacking: List<Lacking> }

// The image is wholly after the events before its period, and wholly before the rest.
pub spec fn is_placed_in_time(shot: Shot, log: ServiceLog) -> Bool {
  every index, event in log.events {
    if index < shot.period {
      event.during.is_before(shot.taken)
    } else {
      shot.taken.is_before(event.during)
    }
  }
}

pub fn Channel.of(study: Experiment, name: Str) -> Channel {
  claim every image: Text {
    result.shots.count(shot => shot.image == image)
        + result.lacking.count(each => each.image == image)
      == if study.images.has(image) { 1 } else { 0 }
  }

  claim every shot in result.shots { is_placed_in_time(shot, study.log) }

  by_image = study.records.filter(record => record.channel == name).group_by(record => record.image)
  columns = columns_of(study, name)
  var shots = List<Shot>(), lacking = List<Lacking>()
  for image in study.images {
    shot = shot_of(study, columns, image, by_image.get(image) else []) catch reason {
      lacking.push(Lacking { image, reason })
      continue
    }

    shots.push(shot)
  }

  Channel { name, columns, shots, lacking }
}

fn columns_of(study: Experiment, channel: Str) -> Columns {
  // No setting that's recorded for one of the groups' images is left out of the comparison.
  claim every record in study.records {
    if record.channel == channel and study.assignments.group_of(record.image) is not none {
      every heading, _ in record.values {
        heading == session_column or heading == lamp_column or result.settings.has(heading)
      }
    }
  }

  var recorded = Set<Text>()
  counted = study.records.filter(record => {
    record.channel == channel and study.assignments.group_of(record.image) is not none
  })

  for index, record in counted {
    invariant every done in counted[..index] {
      every heading, _ in done.values { recorded.has(heading) }
    }

    recorded.extend(record.values.keys())
  }

  Columns {
    settings: recorded.keys().filter(name => name != session_column and name != lamp_column),
    has_session: recorded.has(session_column),
    has_lamp_counter: recorded.has(lamp_column),
  }
}

// `found` has the image's records in this channel. More than one is fine if they're the same.
fn shot_of(study: Experiment, columns: Columns, image: Str, found: [Record]) -> Shot {
  claim if succeeds {
    result.image == image and is_placed_in_time(result, study.log)
  }

  claim if succeeds { study.assignments.group_of(image) == result.group }

  // Nothing is filled in: the time and each setting are what all of the image's records say.
  claim if succeeds {
    found.size > 0 and result.settings.size == columns.settings.size > 0
  }

  claim if succeeds {
    every record in found { span.parse(record.time) == result.taken }
  }

  claim if succeeds {
    every record in found {
      every index, name in columns.settings { record.values.get(name) == result.settings[index] }
    }
  }

  group = study.assignments.group_of(image) else fail Lack.no_group
  record = found.first() else fail Lack.no_record
  if found.any(other => other != record) { fail Lack.records_disagree }
  if columns.settings.is_empty() { fail Lack.no_settings }

  if records.is_missing(record.time) { fail Lack.missing("time") }
  taken = span.parse(record.time) else fail Lack.unreadable("time", record.time)
  if study.log.event_during(taken) is some(event) { fail Lack.during_event(event.name()) }

  Shot {
    image,
    group,
    taken,
    settings: columns.settings.map(name => value(record, name)),
    period: study.log.period(taken),
    session: if columns.has_session {
      value(record, session_column)
    } else {
      study.session_at(taken.start)
    },
    lamp_age: if columns.has_lamp_counter { counted_age(record) } else { dated_age(study, taken) },
  }
}

fn value(record: Record, column: Str) -> Text {
  record.values.get(column) else fail Lack.missing(column)
}

fn counted_age(record: Record) -> Duration {
  record.lamp_hours() else fail Lack.unreadable(lamp_column, value(record, lamp_column))
}

// A lamp that's older than the log is dated from the experiment's first image.
fn dated_age(study: Experiment, taken: Span) -> Duration {
  taken.start - (study.log.lamp_installed(taken) else study.session_starts[0])
}
