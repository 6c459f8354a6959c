// Times as people write them. "2026-03-09" says only that something happened during that day, so
// every written time stands for a span, and two spans that overlap have no known order.
import time

// The end itself isn't part of the span. Times are on the lab's clock, and have no zone.
pub data Span { start: Moment, end: Moment } where start <= end

pub const expected_form = "write it as 2026-03-09 or 2026-03-09 14:30, with no time zone"

pub fn Span.is_before(self, other: Span) -> Bool { @end <= other.start }

pub fn Span.overlaps(self, other: Span) -> Bool {
  claim result == (@start < other.end and other.start < @end)

  not @is_before(other) and not other.is_before(self)
}

pub fn Span.day(self) -> Span { lasting(time.date(@start).start_of_day(), 24h) }

// Reads a date, which may be followed by a space or a T, and then HH:MM or HH:MM:SS. The seconds
// may have a fraction, which is dropped so that no second reaches into the next.
pub fn parse(text: Str) -> Span? {
  claim if result is some(written) { written.start < written.end }

  (date_text, clock_text) = text.replace("T", " ").cut(' ')
  date = try time.Date.parse(date_text)
  written = clock_text else return lasting(date.start_of_day(), 24h)

  // Spreadsheets drop the zero from 09:30.
  clock = if written.find(':') == 1 { "0{written}" } else { "{written}" }
  exact = try time.TimeOfDay.parse(clock)
  start = date.at(time.TimeOfDay { ..exact, ms: 0 })
  lasting(start, if clock.size == "HH:MM".size { 1m } else { 1s })
}

fn lasting(start: Moment, length: Duration) -> Span { Span { start, end: start + length } }

// Writes a moment to the minute, as in 2026-03-09 14:30.
pub fn minute_text(moment: Moment) -> Text {
  clock = time.time_of_day(moment)
  "{time.date(moment)} {clock.hour.zero_pad(2)}:{clock.minute.zero_pad(2)}"
}
