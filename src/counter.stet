// A lamp's counter only goes back when the lamp is changed, so the records can show a change that
// nobody logged.
import ./records { Record }
import ./service { Event, ServiceLog }
import ./span { Span }

data Reading { channel: Str, taken: Span, time: Str, hours: Duration } where taken.start < taken.end

// The lamp was changed at some time between these two readings.
data Drop { before: Reading, after: Reading } where before.taken.end <= after.taken.start

// A reading with only a date can be from any time of its day, so the change next to it may have
// come on that day. Only its own counter can then show that an image had that reading's lamp.
pub type UnsureDay { pub readonly change: Event, same_lamp: Bound }

// A counter only rises. So one that's above the new lamp's first reading, on an earlier day, is the
// old lamp's, and one that's below the old lamp's last reading, on a later day, is the new lamp's.
type Bound = above(Duration) | below(Duration)

pub fn UnsureDay.is_settled_by(self, counter: Duration?) -> Bool {
  hours = counter else return false
  match @same_lamp {
    :above(new_lamp) => hours > new_lamp
    :below(old_lamp) => hours < old_lamp
  }
}

pub data Unlogged { changes: List<Event>, unsure_days: Map<Span, List<UnsureDay>> }

// Whether the later of two records in one channel has the lower counter.
pub spec fn goes_back(earlier: Record, later: Record) -> Bool {
  earlier.channel == later.channel
    and span.parse(earlier.time) is some(first)
    and span.parse(later.time) is some(second)
    and first.end <= second.start
    and earlier.lamp_hours() is some(high)
    and later.lamp_hours() is some(low)
    and high > low
}

// Whether the event is a lamp change that's neither before the first time nor after the second.
pub spec fn is_change_between(event: Event, first: Span, second: Span) -> Bool {
  event.is_lamp_change and first.start < event.during.end and event.during.start < second.end
}

pub spec fn has_change_between(events: [Event], earlier: Record, later: Record) -> Bool {
  span.parse(earlier.time) is some(first)
    and span.parse(later.time) is some(second)
    and any event in events { is_change_between(event, first, second) }
}

spec fn is_drop(before: Reading, after: Reading) -> Bool {
  before.taken.end <= after.taken.start and before.hours > after.hours
}

// Whether the gap of one of the drops is within the gap between these two readings.
spec fn has_drop_within(drops: [Drop], before: Reading, after: Reading) -> Bool {
  any each in drops {
    before.taken.end <= each.before.taken.end and each.after.taken.start <= after.taken.start
  }
}

// Other people's records count too. Each channel is followed by itself, since it may have a light
// source of its own, but a change that's found divides the images in all of them.
pub fn unlogged_changes(all_records: [Record], log: ServiceLog) -> Unlogged {
  // No drop is missed.
  claim every earlier in all_records, later in all_records {
    if goes_back(earlier, later) {
      has_change_between(log.events, earlier, later)
        or has_change_between(result.changes, earlier, later)
    }
  }

  // No change is made up where the counters never go back.
  claim (result.changes.size == 0 and result.unsure_days.size == 0)
    or any earlier in all_records, later in all_records { goes_back(earlier, later) }

  readings = all_records.filter_map(record => reading_of(record))
  runs = runs_of(readings, log)
  var drops = List<Drop>(), mixed = Set<Span>()
  for index, run in runs {
    invariant every done in runs[..index], before in done, after in done {
      if is_drop(before, after) { has_drop_within(drops, before, after) }
    }

    invariant drops.size == 0 or any before in readings, after in readings {
      before.channel == after.channel and is_drop(before, after)
    }

    found = drops_in(run)
    if found.size > 0 { mixed.extend(mixed_days(run, merged(found))) }
    drops.append(found)
  }

  changes = merged(drops)
  events = changes.map(change => event_of(change, mixed))
  prove every earlier in all_records, later in all_records {
    if goes_back(earlier, later) and not has_change_between(log.events, earlier, later) {
      has_change_between(events, earlier, later)
    }
  } by {
    if reading_of(earlier) is some(before) and reading_of(later) is some(after) {
      prove any run in runs { run.has(before) and run.has(after) }
      prove has_drop_within(drops, before, after)
      prove has_drop_within(changes, before, after)
    }
  }

  Unlogged { changes: events, unsure_days: unsure_days(changes, events) }
}

// `events` has the event for each change.
fn unsure_days(changes: [Drop], events: [Event]) -> Map<Span, List<UnsureDay>> {
  claim changes.size > 0 or result.size == 0

  var days = Map<Span, List<UnsureDay>>()
  for index, Drop { before, after } in changes {
    ends = [(before.taken, Bound.above(after.hours)), (after.taken, Bound.below(before.hours))]
    for (taken, same_lamp) in ends {
      if taken != taken.day() { continue }
      days.get_or_insert(taken, []).push(UnsureDay { change: events[index], same_lamp })
    }
  }

  days
}

// The change is put in the gap between the two readings. If one has only a date, and both lamps may
// have been in use on that day, the change covers the day too.
fn event_of(change: Drop, mixed: Set<Span>) -> Event {
  claim result.is_lamp_change
  claim result.during.start <= change.before.taken.end
  claim change.after.taken.start <= result.during.end

  (before, after) = (change.before.taken, change.after.taken)
  Event {
    during: Span {
      start: if mixed.has(before) { before.start } else { before.end },
      end: if mixed.has(after) { after.end } else { after.start },
    },
    date: "between {change.before.time} and {change.after.time}",
    description: "unlogged lamp change",
    is_lamp_change: true,
  }
}

// Returns the days, of those that the changes' readings are from, that also have a reading which
// fits the other lamp.
fn mixed_days(run: [Reading], changes: [Drop]) -> List<Span> {
  var lowest = Map<Span, Duration>(), highest = Map<Span, Duration>(), days = List<Span>()
  for each in run {
    day = each.taken.day()
    lowest[day] = min(lowest.get(day) else each.hours, each.hours)
    highest[day] = max(highest.get(day) else each.hours, each.hours)
  }

  for change in changes {
    (last_old, first_new) = (change.before.taken.day(), change.after.taken.day())
    if lowest[last_old] <= change.after.hours { days.push(last_old) }
    if highest[first_new] >= change.before.hours { days.push(first_new) }
  }

  days
}

fn reading_of(record: Record) -> Reading? {
  taken = try span.parse(record.time)
  Reading { channel: record.channel, taken, time: record.time, hours: try record.lamp_hours() }
}

spec fn is_in_order(run: [Reading]) -> Bool {
  every j in 0..run.size, i in 0..j { run[i].taken.end <= run[j].taken.end }
}

// A run has the readings that the log says are all of one lamp, in the order in which they end. A
// reading that could be on either side of a logged change is in none.
fn runs_of(readings: [Reading], log: ServiceLog) -> List<List<Reading>> {
  claim every run in result { is_in_order(run) }
  claim every run in result, a in run, b in run { readings.has(a) and a.channel == b.channel }
  claim every before in readings, after in readings {
    if before.channel == after.channel and before.taken.end <= after.taken.start {
      (any event in log.events { is_change_between(event, before.taken, after.taken) })
        or any run in result { run.has(before) and run.has(after) }
    }
  }

  lamp_log = ServiceLog(log.events.filter(event => event.is_lamp_change))
  clear = readings.filter(each => lamp_log.event_during(each.taken) is none)
  by_lamp = clear.group_by(each => (each.channel, lamp_log.period(each.taken)))
  runs = by_lamp.values().map(run => in_order(run))

  prove every event in lamp_log.events { log.events.has(event) and event.is_lamp_change }
  prove every before in readings, after in readings {
    if before.channel == after.channel
        and before.taken.end <= after.taken.start
        and not any event in log.events { is_change_between(event, before.taken, after.taken) } {
      any run in runs { run.has(before) and run.has(after) }
    }
  } by {
    prove every event in lamp_log.events {
      event.during.end <= before.taken.start or after.taken.end <= event.during.start
    }

    prove lamp_log.event_during(before.taken) is none
    prove lamp_log.event_during(after.taken) is none
    prove clear.has(before) and clear.has(after)
    prove lamp_log.period(before.taken) == lamp_log.period(after.taken)
    spec key = (before.channel, lamp_log.period(before.taken))
    prove by_lamp.has(key)
    prove by_lamp[key].has(before) and by_lamp[key].has(after)
    prove any run in by_lamp.values() { run.has(before) and run.has(after) }
  }

  runs
}

fn in_order(run: [Reading]) -> List<Reading> {
  claim is_in_order(result) and is_permutation(result, run)

  run.sorted_by(each => (each.taken.end, each.taken.start, each.hours))
}

// Pairs each reading with the last higher one that's wholly before it. That needn't be its
// neighbor, since a reading with only a date has no order against the others of its day.
fn drops_in(run: [Reading]) -> List<Drop> {
  proved require is_in_order(run)
  claim every before in run, after in run {
    if is_drop(before, after) { has_drop_within(result, before, after) }
  }

  claim every each in result {
    run.has(each.before) and run.has(each.after) and is_drop(each.before, each.after)
  }

  var links = List<Int>(), drops = List<Drop>()
  for index, after in run {
    invariant every before in run, done in run[..index] {
      if is_drop(before, done) { has_drop_within(drops, before, done) }
    }

    links.push(last_higher(run, links, index, after.hours))

    // The lowest reading of one time shows all that the others could. Searching for each of them
    // would make a large day slow.
    if index > 0 and run[index - 1].taken == after.taken and run[index - 1].hours <= after.hours {
      continue
    }

    earlier_count = run.partition_point(other => other.taken.is_before(after.taken))
    at = last_higher(run, links, earlier_count, after.hours)
    if at >= 0 { drops.push(Drop { before: run[at], after }) }
  }

  drops
}

spec fn are_links(run: [Reading], links: [Int]) -> Bool {
  links.size <= run.size and every index, link in links {
    -1 <= link < index
      and every skipped in link + 1..index { run[skipped].hours <= run[index].hours }
  }
}

// Returns the position of the last of the first `count` readings that's above `hours`, or -1.
// `links[i]` is that position for reading i itself, so following it skips those that are no higher.
fn last_higher(run: [Reading], links: [Int], count: Int, hours: Duration) -> Int {
  proved require are_links(run, links) and 0 <= count <= links.size
  claim -1 <= result < count
  claim result == -1 or run[result].hours > hours
  claim every skipped in result + 1..count { run[skipped].hours <= hours }

  var at = count - 1
  while at >= 0 and run[at].hours <= hours {
    // A link only skips readings that are no higher than the one it's from.
    invariant every skipped in at + 1..count { run[skipped].hours <= hours }

    at = links[at]
  }

  at
}

// Drops that overlap are one change, which came in the time that they have in common. Otherwise an
// image's second channel, taken seconds after its first, would seem to fall within the change.
fn merged(drops: [Drop]) -> List<Drop> {
  claim every each in drops { has_drop_within(result, each.before, each.after) }
  claim result.size <= drops.size

  ordered = drops.sorted_by(each => each.rank())
  var changes = List<Drop>()
  for index, each in ordered {
    invariant every done in ordered[..index] { has_drop_within(changes, done.before, done.after) }
    invariant every change in changes, later in ordered[index..] {
      change.after.taken.start <= later.after.taken.start
    }

    last = changes.size - 1
    if last < 0 or not each.before.taken.is_before(changes[last].after.taken) {
      changes.push(each)
    } else {
      changes[last] = changes[last].narrowed_by(each)
    }
  }

  changes
}

// Keeps the readings that are closest to the change: the old lamp's last and highest, and the new
// one's first and lowest. `other` overlaps this drop, and doesn't end before it.
fn Drop.narrowed_by(self, other: Drop) -> Drop {
  is_later = (other.before.taken.end, other.before.hours) > (@before.taken.end, @before.hours)
  is_lower = other.after.taken == @after.taken and other.after.hours < @after.hours
  Drop {
    before: if is_later { other.before } else { @before },
    after: if is_lower { other.after } else { @after },
  }
}

// Of drops that end together, the shortest and then the deepest says most about the change.
fn Drop.rank(self) -> (Moment, Duration, Duration) {
  (@after.taken.start, @after.taken.start - @before.taken.end, @after.hours)
}
