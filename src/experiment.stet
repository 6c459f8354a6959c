// Brings the three inputs together.
import ./counter { goes_back, has_change_between }
import ./groups { Assignments }
import ./records { Record }
import ./service { Event, ServiceLog }
import ./sheet { InputError }
import ./span

// Where the records name no sessions, a longer pause than this begins a new one.
const longest_pause = 4h

pub type Experiment {
  pub readonly images: Set<Text>,    // all that the groups or the records name
  pub readonly channels: Set<Text>,  // all in which an image that has a group was taken
  pub readonly records: List<Record>,
  pub readonly setting_columns: List<Text>,
  pub readonly assignments: Assignments,
  pub readonly log: ServiceLog,  // with the unlogged changes added
  pub readonly unlogged_changes: List<Event>,
  pub readonly session_starts: List<Moment>,
}
  // Wherever a counter goes back, the log has a lamp change.
  claim every earlier in @records, later in @records {
    if goes_back(earlier, later) { has_change_between(@log.events, earlier, later) }
  }

pub fn Experiment.new(
  take all_records: List<Record>,
  take setting_columns: List<Text>,
  take assignments: Assignments,
  log: ServiceLog,
) -> Experiment {
  claim if succeeds {
    identical(result.records, old all_records) and identical(result.assignments, old assignments)
  }

  claim if succeeds {
    every record in old all_records { result.images.has(record.image) }
  }

  claim if succeeds {
    every record in old all_records {
      (old assignments).group_of(record.image) is none or result.channels.has(record.channel)
    }
  }

  claim if succeeds {
    every image, _ in (old assignments).by_image { result.images.has(image) }
  }

  claim if succeeds {
    every event in log.events { result.log.events.has(event) }
  }

  claim if succeeds {
    every event in result.unlogged_changes { result.log.events.has(event) }
  }

  // No event is made up, unless a counter goes back.
  claim if succeeds {
    (every event in result.log.events { log.events.has(event) })
      or any earlier in old all_records, later in old all_records { goes_back(earlier, later) }
  }

  var images = Set.of(assignments.by_image.keys()), channels = Set<Text>(), times = List<Moment>()
  for record in all_records {
    images.add(record.image)
    if assignments.group_of(record.image) is none { continue }

    channels.add(record.channel)
    if span.parse(record.time) is some(taken) { times.push(taken.start) }
  }

  if channels.is_empty() {
    fail InputError {
      message: "no image in the groups has a record: the names have to match exactly",
    }
  }

  unlogged_changes = counter.unlogged_changes(all_records, log)
  Experiment {
    images,
    channels,
    records: all_records,
    setting_columns,
    assignments,
    log: ServiceLog(log.events + unlogged_changes),
    unlogged_changes,
    session_starts: starts_of_sessions(times.sorted()),
  }
}

fn starts_of_sessions(times: [Moment]) -> List<Moment> {
  var starts = List<Moment>()
  for index, moment in times {
    if index == 0 or moment - times[index - 1] > longest_pause { starts.push(moment) }
  }

  starts
}

// Names the session of an image that has a group by when that session began.
pub fn Experiment.session_at(self, moment: Moment) -> Text {
  begun = @session_starts.partition_point(start => start <= moment)
  span.minute_text(@session_starts[begun - 1])
}
