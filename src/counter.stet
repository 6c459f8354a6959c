// A lamp's counter only goes back when the lamp is changed, so the records can show a change that
// nobody logged.
import ./records { Record }
import ./service { Event, ServiceLog }
import ./span { Span }

data Reading { channel: Text, taken: Span, time: Text, hours: Duration }

// The lamp was changed at some time between these two readings.
data Drop { before: Reading, after: Reading }

// Other people's records count too. Each channel is followed by itself, since it may have a light
// source of its own, but a change that's found divides the images in all of them.
pub fn unlogged_changes(all_records: [Record], log: ServiceLog) -> List<Event> {
  var drops = List<Drop>(), mixed = Set<Span>()
  for run in runs_of(all_records, log) {
    found = drops_in(run)
    mixed.extend(mixed_days(run, merged(found)))
    drops.append(found)
  }

  merged(drops).map(change => event_of(change, mixed))
}

// The change is put in the gap between the two readings. If one has only a date, and both lamps may
// have been in use on that day, the change covers the day too.
fn event_of(change: Drop, mixed: Set<Span>) -> Event {
  (before, after) = (change.before.taken, change.after.taken)
  Event {
    during: Span {
      start: if mixed.has(before) { before.start } else { before.end },
      end: if mixed.has(after) { after.end } else { after.start },
    },
    date: "between {change.before.time} and {change.after.time}",
    description: "unlogged lamp change",
    is_lamp_change: true,
  }
}

// Returns the days, of those that the changes' readings are from, that also have a reading which
// fits the other lamp.
fn mixed_days(run: [Reading], changes: [Drop]) -> List<Span> {
  var lowest = Map<Span, Duration>(), highest = Map<Span, Duration>(), days = List<Span>()
  for each in run {
    day = each.taken.day()
    lowest[day] = min(lowest.get(day) else each.hours, each.hours)
    highest[day] = max(highest.get(day) else each.hours, each.hours)
  }

  for change in changes {
    (last_old, first_new) = (change.before.taken.day(), change.after.taken.day())
    if lowest[last_old] <= change.after.hours { days.push(last_old) }
    if highest[first_new] >= change.before.hours { days.push(first_new) }
  }

  days
}

fn reading_of(record: Record) -> Reading? {
  taken = try span.parse(record.time)
  Reading { channel: record.channel, taken, time: record.time, hours: try record.lamp_hours() }
}

// A run has the readings that the log says are all of one lamp, in the order in which they end. A
// reading that could be on either side of a logged change is in none.
fn runs_of(all_records: [Record], log: ServiceLog) -> List<List<Reading>> {
  lamp_log = ServiceLog(log.events.filter(event => event.is_lamp_change))
  all_records
    .filter_map(record => reading_of(record))
    .filter(each => lamp_log.event_during(each.taken) is none)
    .group_by(each => (each.channel, lamp_log.period(each.taken)))
    .values()
    .map(run => run.sorted_by(each => (each.taken.end, each.hours)))
}

// Pairs each reading with the last higher one that's wholly before it. That needn't be its
// neighbor, since a reading with only a date has no order against the others of its day.
fn drops_in(run: [Reading]) -> List<Drop> {
  var links = List<Int>(), drops = List<Drop>()
  for after in run {
    earlier_count = run.partition_point(other => other.taken.is_before(after.taken))
    at = last_higher(run, links, earlier_count, after.hours)
    if at >= 0 { drops.push(Drop { before: run[at], after }) }
    links.push(last_higher(run, links, links.size, after.hours))
  }

  drops
}

// Returns the position of the last of the first `count` readings that's above `hours`, or -1.
// `links[i]` is that position for reading i itself, so following it skips those that are no higher.
fn last_higher(run: [Reading], links: [Int], count: Int, hours: Duration) -> Int {
  var at = count - 1
  while at >= 0 and run[at].hours <= hours { at = links[at] }
  at
}

// Drops that overlap are one change, which came in the time that they have in common. Otherwise an
// image's second channel, taken seconds after its first, would seem to fall within the change.
fn merged(drops: [Drop]) -> List<Drop> {
  var changes = List<Drop>()
  for each in drops.sorted_by(each => each.rank()) {
    last = changes.size - 1
    if last < 0 or not each.before.taken.is_before(changes[last].after.taken) {
      changes.push(each)
    } else if each.before.taken.end > changes[last].before.taken.end {
      changes[last].before = each.before
    }
  }

  changes
}

// Of drops that end together, the shortest and then the deepest says most about the change.
fn Drop.rank(self) -> (Moment, Duration, Duration) {
  (@after.taken.start, @after.taken.start - @before.taken.end, @after.hours)
}
