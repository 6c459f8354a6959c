// A lamp's counter only goes back when the lamp is changed, so the records can show a change that
// nobody logged.
import ./records { Record }
import ./service { Event, ServiceLog }
import ./span { Span }

data Reading { taken: Span, time: Text, hours: Duration }

// The lamp was changed at some time between these two readings.
data Drop { before: Reading, after: Reading }

// Other people's records count too. Each channel is followed by itself, since it may have a light
// source of its own, but a change that's found divides the images in all of them.
pub fn unlogged_changes(all_records: [Record], log: ServiceLog) -> List<Event> {
  drops = readings_by_channel(all_records).values().flat_map(readings => drops_in(readings))
  merged(drops.filter(each => not is_logged(each, log))).map(each => Event {
    during: Span { start: each.before.taken.end, end: each.after.taken.start },
    date: "between {each.before.time} and {each.after.time}",
    description: "unlogged lamp change",
    is_lamp_change: true,
  })
}

fn drops_in(readings: [Reading]) -> List<Drop> {
  readings.filter_map(after => {
    earlier_count = readings.partition_point(other => other.taken.is_before(after.taken))
    before = try readings[..earlier_count].last()
    if before.hours > after.hours { Drop { before, after } } else { none }
  })
}

fn is_logged(found: Drop, log: ServiceLog) -> Bool {
  around = Span { start: found.before.taken.start, end: found.after.taken.end }
  log.events.any(event => event.is_lamp_change and event.during.overlaps(around))
}

// Drops that overlap are one change, which came in the time that they have in common. Otherwise an
// image's second channel, taken seconds after its first, would seem to fall within the change.
fn merged(drops: [Drop]) -> List<Drop> {
  var changes = List<Drop>()
  for each in drops.sorted_by(each => each.after.taken.start) {
    last = changes.size - 1
    if last < 0 or not each.before.taken.is_before(changes[last].after.taken) {
      changes.push(each)
    } else if each.before.taken.end > changes[last].before.taken.end {
      changes[last].before = each.before
    }
  }

  changes
}

// Each channel's readings are in the order in which they end.
fn readings_by_channel(all_records: [Record]) -> Map<Text, List<Reading>> {
  var by_channel = Map<Text, List<Reading>>()
  for record in all_records {
    taken = span.parse(record.time) else continue
    hours = record.lamp_hours() else continue
    by_channel.get_or_insert(record.channel, []).push(Reading { taken, time: record.time, hours })
  }

  for _, edit readings in by_channel { readings.sort_by(each => (each.taken.end, each.hours)) }

  by_channel
}
