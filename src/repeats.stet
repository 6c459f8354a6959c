// A record may be given twice, as in an export and a copy that a spreadsheet saved. The copy may
// write its time and numbers in another way.
import ./numbers
import ./records { Record, lamp_column }
import ./span { Span }

// What a record says, however it's written.
data Meaning {
  image: Text,
  channel: Text,
  taken: Span?,
  unreadable_time: Text?,
  counter: Text?,
  others: List<(Text, Text)>,  // the session and the settings, in the order of their columns' names
}

spec fn Meaning.has_reading_of(self, record: Record) -> Bool {
  @image == record.image
    and @channel == record.channel
    and @taken == span.parse(record.time)
    and records.hours_on(@counter) == record.lamp_hours()
}

// `measured` has the settings that have a tolerance.
fn Meaning.of(record: Record, measured: [Text]) -> Meaning {
  claim result.has_reading_of(record)

  taken = span.parse(record.time)
  others = record.values.filter_map((column, cell) => {
    if column == lamp_column { return none }

    // A setting with no tolerance only matches as it's written.
    (column, if measured.has(column) { numbers.tidy(cell) else cell } else { cell })
  })

  Meaning {
    image: record.image,
    channel: record.channel,
    taken,
    unreadable_time: if taken is none { record.time } else { none },
    counter: record.counter(),
    others: others.sorted(),
  }
}

// Whether two records are of one image and channel, and have the same time and counter. That's true
// of identical ones anyway, but the prover can't tell that reading a counter always returns.
spec fn are_one_reading(a: Record, b: Record) -> Bool {
  identical(a, b)
    or (a.image == b.image
      and a.channel == b.channel
      and span.parse(a.time) == span.parse(b.time)
      and a.lamp_hours() == b.lamp_hours())
}

// Keeps the first of the records that mean the same, so that a repeat can't change the report.
pub fn counted_once(take all: List<Record>, measured: [Text]) -> List<Record> {
  // No image is lost, and nor is a reading that could show a lamp change.
  claim every record in old all {
    any kept in result { are_one_reading(kept, record) }
  }

  claim every kept in result { (old all).has(kept) }

  is_repeat = find_repeats(all, measured)
  var kept = List<Record>()
  for index, record in take all {
    if not is_repeat[index] { kept.push(record) }
  }

  kept
}

fn find_repeats(all: [Record], measured: [Text]) -> List<Bool> {
  claim result.size == all.size and every j in 0..all.size {
    not result[j] or any i in 0..j { are_one_reading(all[i], all[j]) }
  }

  // Most images have one record in a channel, and it saves time not to work out what those mean.
  var firsts = Map<(Str, Str), Int>(), seen = Set<Meaning>(), is_repeat = List<Bool>()
  for index, record in all {
    invariant is_repeat.size == index and every j in 0..index {
      not is_repeat[j] or any i in 0..j { are_one_reading(all[i], all[j]) }
    }

    invariant every meaning in seen {
      any at in 0..index { meaning.has_reading_of(all[at]) }
    }

    first = firsts.get_or_insert((record.image, record.channel), index)
    if first < index { seen.add(Meaning.of(all[first], measured)) }
    is_repeat.push(first < index and not seen.add(Meaning.of(record, measured)))
  }

  is_repeat
}
