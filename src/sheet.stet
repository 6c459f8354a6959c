// Reads a CSV file that a person or a microscope's software wrote.
import csv
import unicode

// A mistake in the input that the user has to mend before anything can be checked.
pub data InputError { message: Text }

// Cells are trimmed, and there's one for each heading.
pub data Row { line: Int, cells: List<Text> }

pub data Sheet { name: Text, headings: List<Text>, rows: List<Row> }

// Makes "Lamp hours" and "lamp_hours" the same heading.
pub fn heading_key(heading: Str) -> Text { unicode.name_key(heading).replace(" ", "_") }

// `name` is the file's name, for messages.
pub fn parse(name: Str, contents: [u8]) -> Sheet {
  text = contents.utf8() else fail InputError { message: "{name}: save this file as UTF-8" }
  parse_text(name, text) catch e {
    fail InputError { message: "{name}, line {e.line}: {e.kind.message()}" }
  }
}

fn parse_text(name: Str, text: Str) -> Sheet {
  separator = csv.guess_separator(text)
  leniency = csv.Leniency { trim_around_quotes: true, allow_lone_cr: true }
  repaired = csv.repair(text, separator, leniency)
  var reader = csv.named_reader(repaired, separator), rows = List<Row>()
  reader.rename_columns(heading => heading_key(heading))
  while reader.next() {
    cells = reader.row.map(cell => "{unicode.trim(cell)}")
    if cells.any(cell => not cell.is_empty()) { rows.push(Row { line: reader.line, cells }) }
  }

  Sheet { name, headings: reader.names, rows }
}

pub fn Sheet.column(self, heading: Str) -> Size {
  @headings.find_where(each => each == heading)
    else fail InputError { message: "{@name}: there's no column called {heading}" }
}

pub fn Sheet.error(self, row: Row, problem: Str) -> InputError {
  InputError { message: "{@name}, line {row.line}: {problem}" }
}

pub spec fn Sheet.has_heading_for_each_value(self, row: Row) -> Bool {
  every column, heading in @headings { heading != "" or row.cells.get(column) == "" }
}

// Nothing says what such a value is, and it may have slipped out of the column beside it.
pub fn Sheet.refuse_value_with_no_heading(self, row: Row) {
  claim succeeds == @has_heading_for_each_value(row)

  for column, heading in @headings {
    if heading.is_empty() and not row.cells[column].is_empty() {
      fail @error(row, "column {column + 1} has no heading")
    }
  }
}

// A row that has all of these headings, in any columns, begins a file that was joined to this one.
// Its columns may be in another order, so the rows below it can't be read.
pub fn Sheet.refuse_second_heading(self, headings: [Str]) {
  for row in @rows {
    if headings.all(heading => row.cells.any(cell => is_heading(cell, heading))) {
      fail @error(row, "this is a second heading row: was another file joined to this one?")
    }
  }
}

// A joined file brings its byte-order mark with it. For a heading that's one plain word, this
// matches as `heading_key` does, and saves making a key for every cell.
fn is_heading(cell: Str, heading: Str) -> Bool {
  unicode.trim(cell.trim_prefix("\u{feff}")).equals_no_case_ascii(heading)
}

// Returns a cell that can't be left blank.
pub fn Sheet.required(self, row: Row, column: Size) -> Text {
  if row.cells[column].is_empty() { fail @error(row, "the {@headings[column]} is missing") }
  row.cells[column]
}

// A time may be in a column called date, in one called time, or split between the two.
pub fn Sheet.time_columns(self) -> List<Int> {
  columns = ["date", "time"].filter_map(heading => @headings.find_where(each => each == heading))
  if columns.is_empty() {
    fail InputError { message: "{@name}: there's no column called date or time" }
  }

  columns
}

pub fn Row.joined(self, columns: [Int]) -> Text {
  columns.map(column => @cells[column]).join(" ").trim()
}
