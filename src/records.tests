import ./helpers { sheet_of }

test "every column that isn't a label is a value, unless it's ignored or says nothing" {
  first = sheet_of("image,channel,time,group,Gain,Stage X\na,GFP,2026-03-02,control,1.50,17\n")
  second = sheet_of("date,image,channel,gain,filter\n2026-03-03,b,GFP,N/A,none\n")
  expect read([first, second], ["stage_x"]) == [
    Record {
      image: "a",
      channel: "GFP",
      time: "2026-03-02",
      values: Map.of_pairs([("gain", "1.5")]),
    },
    Record {
      image: "b",
      channel: "GFP",
      time: "2026-03-03",
      values: Map.of_pairs([("filter", "none")]),
    },
  ]
}

fn hours(cell: Str) -> Duration? {
  read([sheet_of("image;channel;time;lamp_hours\na;GFP;;{cell}\n")], [])[0].lamp_hours()
}

test "lamp hours are a number from zero up" {
  expect hours(each("1.5", "1,5", "1.500")) == 90m
  expect hours(each("", "-1", "1,200", "12 h", "inf", "1e300")) is none
}

fn refusal(text: Str, ignored: [Text]) -> Text {
  _ = read([sheet_of(text)], ignored) catch e { return e.message }
  "accepted"
}

test "a record that can't be told apart from others stops the check" {
  expect refusal("image,channel,time\n,GFP,2026-03-02\n", [])
    == "in.csv, line 2: the image is missing"
  expect refusal("image,channel,time\na,,2026-03-02\n", [])
    == "in.csv, line 2: the channel is missing"
  expect refusal("image,channel\n", []) == "in.csv: there's no column called date or time"
  expect refusal("image,channel,time,\na,GFP,,3\n", []) == "in.csv, line 2: column 4 has no heading"
}

test "a column with no heading may say nothing, or be ignored" {
  expect refusal("image,channel,time,\na,GFP,,NA\n", []) == "accepted"
  expect refusal("image,channel,time,\na,GFP,,3\n", [""]) == "accepted"
}

test "only a setting can be ignored" {
  name = each("gian", "time")
  expect refusal("image,channel,time,gain\n", [name])
    == "--ignore: the records have no setting called {name}"
}

// Returns what's read from a record that has `cell` in each of the chosen columns.
fn outcome(chosen: [Bool], cell: Str) -> (List<Record>, Text) {
  whole = ["a", "GFP", "2026-03-02", "09:00", "s1", "12", "200"]
  cells =
    List.filled_by(whole.size, index => if chosen[index] { "{cell}" } else { "{whole[index]}" })
  text = "image,channel,date,time,session,lamp_hours,gain,group\n{cells.join(",")},x\n"
  found = read([sheet_of(text)], []) catch e { return ([], e.message) }
  (found, "accepted")
}

test "a word for a missing value is the same as a blank, in any columns" (chosen: [Bool; 7]) {
  for word in ["?", "NA", "n/a", "#N/A", "NaN", "NULL", "Unknown"] {
    expect outcome(chosen, word) == outcome(chosen, "")
  }
}
