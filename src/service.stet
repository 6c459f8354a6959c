// The instrument's service log, which divides time into periods.
import ./sheet { Row, Sheet }
import ./span { Span }
import ./wording { tells_of_lamp_change }

pub data Event { during: Span, date: Text, description: Text, is_lamp_change: Bool }

// The events are in the order in which they end. A counter that jumps about can add one for every
// other image, so they're searched by halves. For that, `earliest_starts[i]` is the earliest start
// among the events from i on.
pub type ServiceLog { pub readonly events: List<Event>, earliest_starts: List<Moment> }
  claim every j in 0..@events.size, i in 0..j { @events[i].during.end <= @events[j].during.end }
  claim @earliest_starts.size == @events.size
  claim every i in 0..@events.size, j in i..@events.size {
    @earliest_starts[i] <= @events[j].during.start
  }

pub fn ServiceLog.new(unsorted: [Event]) -> ServiceLog {
  claim is_permutation(result.events, unsorted)

  events = unsorted.sorted_by(event => event.during.end)
  var earliest_starts = events.map(event => event.during.start)
  for index in reverse 0..events.size {
    invariant every i in 0..index { earliest_starts[i] == events[i].during.start }
    invariant every i in index..events.size, j in i..events.size {
      earliest_starts[i] <= events[j].during.start
    }

    if index + 1 < events.size {
      earliest_starts[index] = min(earliest_starts[index], earliest_starts[index + 1])
    }
  }

  ServiceLog { events, earliest_starts }
}

// Whether a lamp change that any of the row's cells tells of is among the events, at its time.
spec fn is_heeded(row: Row, time_columns: [Int], events: [Event]) -> Bool {
  every cell in row.cells {
    not tells_of_lamp_change(cell) or any event in events {
      event.is_lamp_change and span.parse(row.joined(time_columns)) == event.during
    }
  }
}

// Every entry but a note is an event, so a lamp change divides the images however it's worded.
pub fn read(log: Sheet) -> ServiceLog {
  claim if succeeds {
    every row in log.rows { is_heeded(row, log.time_columns(), result.events) }
  }

  claim if succeeds {
    every row in log.rows { log.has_heading_for_each_value(row) }
  }

  time_columns = log.time_columns()
  event_column = log.column("event")
  var events = List<Event>()
  for row in log.rows {
    log.refuse_value_with_no_heading(row)
    event = log.required(row, event_column)
    (description, is_lamp_change) = match wording.kind_of(event, row.cells) {
      :note => continue
      :service => (event, false)
      :lamp_change(told_by) => (told_by, true)
    }

    date = row.joined(time_columns)
    during = span.parse(date)
      else fail log.error(row, "can't read the time \"{date}\": {span.expected_form}")
    events.push(Event { during, date, description, is_lamp_change })
  }

  ServiceLog(events)
}

// Returns an event that may have come either before or after an image that was taken then.
pub fn ServiceLog.event_during(self, taken: Span) -> Event? {
  claim (result is none) == every event in @events { not event.during.overlaps(taken) }

  next = @period(taken)
  if next == @events.size or taken.end <= @earliest_starts[next] { return none }
  @events[next..].first_where(event => event.during.overlaps(taken))
}

// A period is numbered by how many events came before it.
pub fn ServiceLog.period(self, taken: Span) -> Int {
  claim 0 <= result <= @events.size
  claim every index, event in @events { event.during.is_before(taken) == (index < result) }

  @events.partition_point(event => event.during.is_before(taken))
}

pub fn ServiceLog.period_name(self, period: Int) -> Text {
  if period > 0 { return "after {@events[period - 1].name()}" }
  if @events.first() is some(first) { "before {first.name()}" } else { "none logged" }
}

pub fn Event.name(self) -> Text { "\"{@description}\" ({@date})" }

pub spec fn is_last_lamp_change(change: Event, taken: Span, events: [Event]) -> Bool {
  change.is_lamp_change and change.during.end <= taken.start and every other in events {
    not (other.is_lamp_change and change.during.end < other.during.end <= taken.start)
  }
}

// Returns when the lamp that was in use then had been put in, if the log goes back that far.
pub fn ServiceLog.lamp_installed(self, taken: Span) -> Moment? {
  claim (result is none) == every event in @events {
    not (event.is_lamp_change and event.during.end <= taken.start)
  }

  claim if result is some(installed) {
    any change in @events {
      is_last_lamp_change(change, taken, @events) and change.during.start == installed
    }
  }

  change = try @events[..@period(taken)].last_where(event => event.is_lamp_change)
  change.during.start
}
