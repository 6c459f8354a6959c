import ./helpers { sheet_of }

test "a spreadsheet's export is read, whatever its separator" {
  separator = each(",", ";", "\t")
  text = "\u{feff}Image| Lamp hours\r\n|\r\n a.tif |\"12\"\r\n".replace("|", separator)
  expect sheet_of(text).headings == ["image", "lamp_hours"]
  expect sheet_of(text).rows == [Row { line: 3, cells: ["a.tif", "12"] }]
}

test "a date and a time may have a column each" {
  log = sheet_of("time,date\n14:30,2026-03-09\n,2026-03-10\n")
  expect log.rows.map(row => row.joined(log.time_columns())) == ["2026-03-09 14:30", "2026-03-10"]
}

fn refusal(contents: [u8]) -> Text {
  _ = parse("in.csv", contents).column("image") catch e { return e.message }
  "accepted"
}

test "a file that can't be read is refused, with its name and line" {
  expect refusal("") == "in.csv: there's no column called image"
  expect refusal([0xb5, 'm']) == "in.csv: save this file as UTF-8"
  expect refusal("image,gain\na,1\nb,1,2\n").starts_with("in.csv, line 3: ")
  expect refusal("image,gain,Gain\n").starts_with("in.csv, line 1: ")
}
