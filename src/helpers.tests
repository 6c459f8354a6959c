// Shorthand that the tests share.
import ./experiment { Experiment }
import ./groups
import ./records
import ./service
import ./sheet { Sheet }
import ./span { Span }

pub fn at(text: Str) -> Span { span.parse(text) else panic("the test's time is valid") }

pub fn sheet_of(text: Str) -> Sheet { sheet.parse("in.csv", text) }

// `table_text` has the records, with a column for the group. `events` has the log's rows.
pub fn experiment_of(table_text: Str, events: Str = "") -> Experiment {
  source = sheet_of(table_text)
  log = service.read(sheet_of("date,event\n{events}"))
  Experiment(records.read([source], []), groups.read(source), log)
}
