import ./helpers { sheet_of }

// Each row is a channel, a time and a reading.
fn changes(rows: [Str], events: Str = "") -> List<Text> {
  text = "image,channel,time,lamp_hours\n{rows.map(row => "a,{row}\n").join("")}"
  log = service.read(sheet_of("date,event\n{events}"))
  unlogged_changes(records.read([sheet_of(text)], []), log).changes.map(event => event.date)
}

test "a counter that goes back is one lamp change, however many images show it" {
  rows = [
    "GFP,2026-03-05,2", "GFP,2026-03-05,1", "GFP,2026-03-02,20", "DAPI,2026-03-02,20",
    "DAPI,2026-03-05,1",
  ]
  expect changes(rows) == ["between 2026-03-02 and 2026-03-05"]
}

test "a change is placed as closely as all the channels allow" {
  rows = [
    "DAPI,2026-03-02 09:00,20",
    "GFP,2026-03-02 09:01,20",
    "DAPI,2026-03-05 09:00,1",
    "GFP,2026-03-05 09:01,1",
  ]
  expect changes(rows) == ["between 2026-03-02 09:01 and 2026-03-05 09:00"]
}

expect changes(["GFP,2026-03-02,9", "GFP,2026-03-03,5", "GFP,2026-03-04,1"]).size == 2

test "only a logged lamp change at the right time explains it" {
  rows = ["GFP,2026-03-02,20", "GFP,2026-03-05,1"]
  expect changes(rows, "{each("2026-03-02", "2026-03-03", "2026-03-05")},new lamp").is_empty()
  expect changes(rows, each("2026-03-06,new lamp", "2026-03-03,stage oiled")).size == 1
}

test "readings that have no order, or are from different channels, show nothing" {
  expect changes(["GFP,2026-03-02,21", "GFP,2026-03-02 09:00,20"]).is_empty()
  expect changes(["GFP,2026-03-02,900", "DAPI,2026-03-03,20", "GFP,2026-03-04,900"]).is_empty()
}

test "a reading that has only a date doesn't hide a drop" {
  rows = ["GFP,2026-03-02 09:00,20", "GFP,2026-03-02,1", "GFP,2026-03-03,2"]
  expect changes(rows) == ["between 2026-03-02 09:00 and 2026-03-03"]
}

test "a logged change explains only the drops that it could be within" {
  rows = ["GFP,2026-03-02 09:00,20", "GFP,2026-03-02,25", "GFP,2026-03-03,2"]
  expect changes(rows, "2026-03-02 08:00,new lamp") == ["between 2026-03-02 09:00 and 2026-03-03"]
}

test "a new lamp's later readings are no further change" {
  rows = ["GFP,2026-03-02,9", "GFP,2026-03-03,30", "GFP,2026-03-04,1", "GFP,2026-03-05,20"]
  expect changes(rows) == ["between 2026-03-03 and 2026-03-04"]
}

test "a long drop counts toward the last change within it, whatever the order of the rows" {
  green = ["GFP,2026-03-02,9", "GFP,2026-03-09,1"]
  blue = ["DAPI,2026-03-01,9", "DAPI,2026-03-04,5", "DAPI,2026-03-09,1"]
  expect changes(each(green[..] + blue, blue[..] + green))
    == ["between 2026-03-01 and 2026-03-04", "between 2026-03-04 and 2026-03-09"]
}
