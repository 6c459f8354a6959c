// Shorthand that the tests share.
import ./channel { Shot }
import ./division
import ./experiment { Experiment }
import ./groups
import ./matching { MatchRule }
import ./records
import ./repeats
import ./service
import ./sets { ImageSet }
import ./sheet { Sheet }
import ./span { Span }
import ./tolerances { Request, Tolerance }

// Small ranges, so that drawn values often meet.
pub type Few = Int where 0 <= it <= 2
pub type Either = Int where 0 <= it <= 1

pub const usual = MatchRule { lamp_age: 50h, splits_sessions: false }

pub fn at(text: Str) -> Span { span.parse(text) else panic("the test's time is valid") }

pub fn sheet_of(text: Str) -> Sheet { sheet.parse("in.csv", text) }

// `table_text` has the records, with a column for the group. `events` has the log's rows.
pub fn experiment_of(table_text: Str, events: Str = "") -> Experiment {
  source = sheet_of(table_text)
  log = service.read(sheet_of("date,event\n{events}"))
  Experiment(
    repeats.counted_once(records.read([source], []), []),
    records.setting_columns([source], []),
    groups.read(source),
    log,
    only_mine: false,
  )
}

// Makes an image with one setting, in a session that's named after its lamp's age in whole days.
pub fn shot_with(image: Str, group: Str, gain: Int = 1, hours: Int = 0, period: Int = 0) -> Shot {
  Shot {
    image,
    group,
    taken: at("2026-03-02"),
    settings: ["{gain}"],
    period,
    session: "day {hours / 24}",
    lamp_age: hours * 1h,
  }
}

// Makes an image with the settings a, b and so on.
pub fn measured(image: Str, settings: [Text], hours: Int = 0, group: Str = "x") -> Shot {
  Shot { ..shot_with(image, group, hours: hours), settings }
}

// `options` are such as a=0.2.
pub fn tolerances_of(options: [Text], settings: [Text]) -> List<Tolerance> {
  tolerances.read(options.map(option => Request.of(option)), settings, [])
}

// Lets those settings vary as `options` say, such as a=0.2.
pub fn tolerating(options: [Text], shots: [Shot]) -> MatchRule {
  names: List<Text> = ["a", "b", "c"]
  scales = matching.scales_for(shots, names, tolerances_of(options, names))
  MatchRule { ..usual, scales }
}

pub fn sets_of(shots: [Shot]) -> List<ImageSet> { division.divide(shots, usual) }

// Times of day to mix: of each length, and at both ends of the day. `from` and `to` are the seconds
// since midnight that one stands for, so that a test can put times in order by itself.
pub table Hour | text: Str   | from: Int | to: Int {
  whole_day    | ""          | 0         | 86_400
  first_minute | " 00:00"    | 0         | 60
  nine         | " 09:00"    | 32_400    | 32_460
  within_nine  | " 09:00:30" | 32_430    | 32_431
  after_nine   | " 09:01"    | 32_460    | 32_520
  one          | " 13:01"    | 46_860    | 46_920
  last_minute  | " 23:59"    | 86_340    | 86_400
  last_second  | " 23:59:59" | 86_399    | 86_400
}

type Day = Int where 1 <= it <= 4

pub data When { day: Day, hour: Hour }

pub fn When.text(self) -> Text { "2026-03-0{@day}{@hour.text}" }

pub fn When.from(self) -> Int { @day * 86_400 + @hour.from }
pub fn When.to(self) -> Int { @day * 86_400 + @hour.to }
pub fn When.is_before(self, other: When) -> Bool { @to() <= other.from() }
