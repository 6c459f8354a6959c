// The acquisition records: a row for each image and color channel.
import ./numbers { without_trailing_zeros }
import ./sheet { InputError, Row, Sheet }

// These two columns describe an image's conditions, but aren't settings that have to match.
pub const session_column = "session"
pub const lamp_column = "lamp_hours"

// The group is here so that one sheet can serve as both the records and the group assignments.
const label_columns = ["image", "channel", "date", "time", "group"]

// `values` has every other column, apart from the cells that say nothing.
pub data Record { image: Text, channel: Text, time: Text, values: Map<Text, Text> }

// `ignored` has the headings of the columns to leave out.
pub fn read(sheets: [Sheet], ignored: [Text]) -> List<Record> {
  // This comes first, since a column to ignore may only be in a second heading row.
  for each in sheets { each.refuse_second_heading(["image", "channel"]) }

  for heading in ignored {
    if label_columns.has(heading) or not sheets.any(each => each.headings.has(heading)) {
      fail InputError { message: "--ignore: the records have no setting called {heading}" }
    }
  }

  sheets.flat_map(each => read_sheet(each, ignored))
}

// Names every setting that has a column, even one that's blank throughout.
pub fn setting_columns(sheets: [Sheet], ignored: [Text]) -> List<Text> {
  skipped = ignored + ["", session_column, lamp_column]
  headings = Set.of(sheets.flat_map(each => each.headings)).keys()
  headings.filter(heading => not label_columns.has(heading) and not skipped.has(heading))
}

fn read_sheet(source: Sheet, ignored: [Text]) -> List<Record> {
  image_column = source.column("image")
  channel_column = source.column("channel")
  time_columns = source.time_columns()
  source.rows.map(written => {
    row = with_missing_blank(written)

    // Even a column with no heading can be left out, by --ignore "".
    if not ignored.has("") { source.refuse_value_with_no_heading(row) }

    var values = Map<Text, Text>()
    for column, heading in source.headings {
      cell = row.cells[column]
      if label_columns.has(heading) or ignored.has(heading) or cell.is_empty() { continue }
      values[heading] = if heading == session_column { cell } else { without_trailing_zeros(cell) }
    }

    Record {
      image: source.required(row, image_column),
      channel: source.required(row, channel_column),
      time: row.joined(time_columns),
      values,
    }
  })
}

// "none" isn't here, since it's a real setting for a filter.
const missing_markers = ["?", "na", "n/a", "#n/a", "nan", "null", "unknown"]

fn with_missing_blank(take row: Row) -> Row {
  for edit cell in row.cells {
    if missing_markers.any(marker => cell.equals_no_case_ascii(marker)) { cell.clear() }
  }

  row
}

// What the lamp's counter says, with equal numbers written alike. This keeps every digit, where a
// Duration would round.
pub fn Record.counter(self) -> Text? {
  cell = try @values.get(lamp_column)
  numbers.tidy_any_form(cell) else cell
}

pub fn Record.lamp_hours(self) -> Duration? { hours_on(@counter()) }

// Returns none if the counter is missing or isn't a number of hours.
pub fn hours_on(counter: Text?) -> Duration? {
  hours = try counter?.to_float()
  if hours >= 0.0 { Duration.from_float_seconds(hours * 3600.0) } else { none }
}
