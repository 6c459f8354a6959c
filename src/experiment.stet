// Brings the three inputs together.
import ./counter { UnsureDay, goes_back, has_change_between }
import ./groups { Assignments }
import ./records { Record }
import ./service { Event, ServiceLog }
import ./sheet { InputError }
import ./span { Span }

// Where the records name no sessions, a longer pause than this begins a new one.
const longest_pause = 4h

pub type Experiment {
  pub readonly images: Set<Text>,      // all that the groups or the records name, unless left out
  pub readonly left_out: Set<Text>,    // other people's images, if they aren't to be listed
  pub readonly channels: Set<Text>,    // all in which an image that has a group was taken
  pub readonly records: List<Record>,  // everybody's, since any counter can show a lamp change
  pub readonly setting_columns: List<Text>,
  pub readonly assignments: Assignments,
  pub readonly log: ServiceLog,  // with the unlogged changes added
  pub readonly unlogged_changes: List<Event>,
  pub readonly unsure_days: Map<Span, List<UnsureDay>>,  // by the day
  pub readonly session_starts: List<Moment>,
}
  // Wherever a counter goes back, the log has a lamp change.
  claim every earlier in @records, later in @records {
    if goes_back(earlier, later) { has_change_between(@log.events, earlier, later) }
  }
  claim are_session_starts(@session_starts, image_times(@records, @assignments))

// The images to list are those that the groups file names, even with a blank group. Each other
// image in the records is left out under `only_mine`, and is otherwise listed too.
pub spec fn has_the_images_asked_for(study: Experiment, only_mine: Bool) -> Bool {
  every image: Text {
    is_mine = study.assignments.by_image.has(image)
    is_other = not is_mine and any record in study.records { record.image == image }
    study.images.has(image) == (is_mine or (is_other and not only_mine))
      and study.left_out.has(image) == (is_other and only_mine)
  }
}

// When each of the groups' images was taken, in any channel.
pub spec fn image_times(all_records: [Record], assignments: Assignments) -> [Moment] {
  all_records.filter_map(record => {
    if assignments.group_of(record.image) is none { none } else { span.parse(record.time)?.start }
  })
}

// An image begins a session if none was taken in the 4 hours before it.
pub spec fn begins_session(moment: Moment, times: [Moment]) -> Bool {
  times.has(moment) and every other in times { moment <= other or moment - other > 4h }
}

spec fn are_session_starts(starts: [Moment], times: [Moment]) -> Bool {
  starts.is_sorted()
    and every moment: Moment { starts.has(moment) == begins_session(moment, times) }
}

// A session is named by when it began.
pub spec fn is_session_at(name: Text, moment: Moment, study: Experiment) -> Bool {
  times = image_times(study.records, study.assignments)
  any start in times {
    start <= moment
      and begins_session(start, times)
      and (every later in times {
        not (start < later <= moment and begins_session(later, times))
      })
      and span.minute_text(start) == name
  }
}

pub fn Experiment.new(
  take all_records: List<Record>,
  take setting_columns: List<Text>,
  take assignments: Assignments,
  log: ServiceLog,
  only_mine: Bool,
) -> Experiment {
  claim if succeeds {
    identical(result.records, old all_records) and identical(result.assignments, old assignments)
  }

  claim if succeeds { has_the_images_asked_for(result, only_mine) }
  claim if succeeds {
    every record in old all_records {
      (old assignments).group_of(record.image) is none or result.channels.has(record.channel)
    }
  }

  claim if succeeds {
    every event in log.events { result.log.events.has(event) }
  }

  claim if succeeds {
    every event in result.unlogged_changes { result.log.events.has(event) }
  }

  // No event is made up, unless a counter goes back.
  claim if succeeds {
    (result.unsure_days.size == 0 and every event in result.log.events { log.events.has(event) })
      or any earlier in old all_records, later in old all_records { goes_back(earlier, later) }
  }

  var images = Set.of(assignments.by_image.keys()), left_out = Set<Text>()
  var channels = Set<Text>(), times = List<Moment>()
  for index, record in all_records {
    invariant times == image_times(all_records[..index], assignments)

    if only_mine and not assignments.by_image.has(record.image) {
      left_out.add(record.image)
      continue
    }

    images.add(record.image)
    if assignments.group_of(record.image) is none { continue }

    channels.add(record.channel)
    if span.parse(record.time) is some(taken) { times.push(taken.start) }
  }

  if channels.is_empty() {
    fail InputError {
      message: "no image in the groups has a record: the names have to match exactly",
    }
  }

  unlogged = counter.unlogged_changes(all_records, log)
  Experiment {
    images,
    left_out,
    channels,
    records: all_records,
    setting_columns,
    assignments,
    log: ServiceLog(log.events + unlogged.changes),
    unlogged_changes: unlogged.changes,
    unsure_days: unlogged.unsure_days,
    session_starts: starts_of_sessions(times),
  }
}

fn starts_of_sessions(unsorted: [Moment]) -> List<Moment> {
  claim are_session_starts(result, unsorted)

  times = unsorted.sorted()
  var starts = List<Moment>()
  for index, moment in times {
    invariant starts.is_sorted()
    invariant every start in starts { times[..index].has(start) and begins_session(start, times) }
    invariant every done in times[..index] { starts.has(done) or not begins_session(done, times) }

    if index == 0 or moment - times[index - 1] > longest_pause { starts.push(moment) }
  }

  starts
}

// Returns an unlogged change that may have come on an image's day, unless the image's own counter
// shows which side of it the image is on.
pub fn Experiment.change_in_doubt(self, taken: Span, hours: Duration?) -> Event? {
  days = try @unsure_days.get(taken.day())
  days.first_where(each => not each.is_settled_by(hours))?.change
}

// Names the session of an image that has a group by when that session began.
pub fn Experiment.session_at(self, moment: Moment) -> Text {
  claim is_session_at(result, moment, self)

  begun = @session_starts.partition_point(each => each <= moment)
  start = @session_starts[begun - 1]
  spec times = image_times(@records, @assignments)
  prove start <= moment and begins_session(start, times)
  prove every later in times {
    not (start < later <= moment and begins_session(later, times))
  }

  span.minute_text(start)
}

// When the experiment's first image was taken.
pub fn Experiment.begun(self) -> Moment {
  claim image_times(@records, @assignments).min() == result

  @session_starts[0]
}
