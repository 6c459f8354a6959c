import ./helpers { at }

test "a time lasts as long as its last unit" {
  expect at("2026-03-09").end == at("2026-03-10 00:00").start
  expect at("2026-03-09 14:30").end == at("2026-03-09T14:31").start
  expect at("2026-03-09 14:30:59").end == at("2026-03-09 14:31").start
}

test "a fraction of a second doesn't hide which of two seconds came first" {
  expect at("2026-03-09 14:30:00.9").is_before(at("2026-03-09 14:30:01.1"))
  expect at("2026-03-08 23:59:59.5").is_before(at("2026-03-09"))
}

test "a day has no known order against a time within it" {
  expect at("2026-03-09").overlaps(at("2026-03-09 23:59:59.5"))
  expect at("2026-03-09").is_before(at("2026-03-10 00:00"))
  expect at("2026-03-08 23:59").is_before(at("2026-03-09"))
}

test "a time that could be misread is refused" {
  text = each(
    "",
    "03/09/2026",
    "2026-02-30",
    "2026-03-09 25:00",
    "2026-03-09 2:30 PM",
    "2026-03-09T14:30:00Z",
    "2026-03-09T14:30:00+01:00",
    "2026-03-09T14:30:00.5Z",
  )
  expect parse(text) is none
}

expect minute_text(at("2026-03-09 9:05:41").start) == "2026-03-09 09:05"
expect at("0000-01-01").is_before(at("9999-12-31"))
