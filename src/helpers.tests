// Shorthand that the tests share.
import ./channel { Shot }
import ./experiment { Experiment }
import ./groups
import ./records
import ./service
import ./sets { ImageSet, Tolerance }
import ./sheet { Sheet }
import ./span { Span }

pub fn at(text: Str) -> Span { span.parse(text) else panic("the test's time is valid") }

pub fn sheet_of(text: Str) -> Sheet { sheet.parse("in.csv", text) }

// `table_text` has the records, with a column for the group. `events` has the log's rows.
pub fn experiment_of(table_text: Str, events: Str = "") -> Experiment {
  source = sheet_of(table_text)
  log = service.read(sheet_of("date,event\n{events}"))
  Experiment(
    records.read([source], []),
    records.setting_columns([source], []),
    groups.read(source),
    log,
  )
}

// Makes an image with one setting, in a session that's named after its lamp's age in whole days.
pub fn shot_with(image: Str, group: Str, gain: Int = 1, hours: Int = 0, period: Int = 0) -> Shot {
  Shot {
    image,
    group,
    taken: at("2026-03-02"),
    settings: ["{gain}"],
    period,
    session: "day {hours / 24}",
    lamp_age: hours * 1h,
  }
}

pub fn sets_of(shots: [Shot]) -> List<ImageSet> {
  sets.divide(shots, Tolerance { lamp_age: 50h, splits_sessions: false })
}
