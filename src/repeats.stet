// A record may be given twice, as in an export and a copy that a spreadsheet saved. The copy may
// write its time and numbers in another way.
import ./numbers
import ./records { Record, lamp_column }
import ./span { Span }

// What a record says, however it's written.
data Meaning {
  image: Text,
  channel: Text,
  taken: Span?,
  unreadable_time: Text?,
  hours: Duration?,            // as the check reads them, so that no reading can be dropped
  values: List<(Text, Text)>,  // in the order of their columns' names
}

spec fn Meaning.has_reading_of(self, record: Record) -> Bool {
  @image == record.image
    and @channel == record.channel
    and @taken == span.parse(record.time)
    and @hours == record.lamp_hours()
}

// `measured` has the settings that have a tolerance.
fn Meaning.of(record: Record, measured: [Text]) -> Meaning {
  claim result.has_reading_of(record)

  taken = span.parse(record.time)
  values =
    record.values.map((column, cell) => (column, standard_form(column, cell, measured) else cell))
  Meaning {
    image: record.image,
    channel: record.channel,
    taken,
    unreadable_time: if taken is none { record.time } else { none },
    hours: record.lamp_hours(),
    values: values.sorted(),
  }
}

// Writes equal numbers alike, in the columns that are read as numbers. Any other setting only
// matches as it's written. This keeps every digit, where a Duration would round.
fn standard_form(column: Str, cell: Str, measured: [Text]) -> Text? {
  if column != lamp_column and not measured.has(column) { return none }

  if numbers.tidy(cell) is some(plain) { return plain }

  // Only the counter can be written like 1e2 or +5.
  if column == lamp_column { "{try (try numbers.with_point(cell)).to_float()}" } else { none }
}

// Whether two records are of one image and channel, and have the same time and counter.
spec fn are_one_reading(a: Record, b: Record) -> Bool {
  a.image == b.image
    and a.channel == b.channel
    and span.parse(a.time) == span.parse(b.time)
    and a.lamp_hours() == b.lamp_hours()
}

// Keeps the first of the records that mean the same, so that a repeat can't change the report.
pub fn counted_once(take all: List<Record>, measured: [Text]) -> List<Record> {
  // No image is lost, and nor is a reading that could show a lamp change.
  claim every record in old all {
    any kept in result { are_one_reading(kept, record) }
  }

  claim every kept in result { (old all).has(kept) }

  is_repeat = find_repeats(all, measured)
  var kept = List<Record>()
  for index, record in take all {
    if not is_repeat[index] { kept.push(record) }
  }

  kept
}

fn find_repeats(all: [Record], measured: [Text]) -> List<Bool> {
  claim result.size == all.size and every j in 0..all.size {
    not result[j] or any i in 0..j { are_one_reading(all[i], all[j]) }
  }

  // Most images have one record in a channel, and it saves time not to work out what those mean.
  var firsts = Map<(Str, Str), Int>(), seen = Set<Meaning>(), is_repeat = List<Bool>()
  for index, record in all {
    invariant is_repeat.size == index and every j in 0..index {
      not is_repeat[j] or any i in 0..j { are_one_reading(all[i], all[j]) }
    }

    invariant every meaning in seen {
      any at in 0..index { meaning.has_reading_of(all[at]) }
    }

    first = firsts.get_or_insert((record.image, record.channel), index)
    if first < index { seen.add(Meaning.of(all[first], measured)) }
    is_repeat.push(first < index and not seen.add(Meaning.of(record, measured)))
  }

  is_repeat
}
