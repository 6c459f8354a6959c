import ./helpers { at, sheet_of }
import ./sheet { InputError }

fn log_of(rows: Str) -> ServiceLog { read(sheet_of("date,event\n{rows}")) }

test "periods follow the dates, and not the order of the rows" {
  log = log_of("2026-03-20,Objective cleaned\n2026-03-09 12:00,Lamp replaced\n")
  times = ["2026-03-09 11:59", "2026-03-09 12:01", "2026-03-21"]
  expect times.map(text => log.period_name(log.period(at(text)))) == [
    `before "Lamp replaced" (2026-03-09 12:00)`,
    `after "Lamp replaced" (2026-03-09 12:00)`,
    `after "Objective cleaned" (2026-03-20)`,
  ]
  expect log.lamp_installed(at("2026-03-01")) is none
  expect log.lamp_installed(at("2026-03-21")) == at("2026-03-09 12:00").start
}

test "an event with only a date covers its whole day" {
  log = log_of("2026-03-09,lamp change\n")
  expect log.event_during(at(each("2026-03-09 00:00", "2026-03-09 23:59:59"))) is not none
  expect log.event_during(at(each("2026-03-08 23:59:59", "2026-03-10"))) is none
}

test "a long event is found behind shorter ones" {
  log = log_of("2026-03-09,lamp change\n2026-03-09 15:00,stage oiled\n")
  expect log.event_during(at("2026-03-09 10:00"))?.description == "lamp change"
}

test "a lamp change divides time however it's worded" {
  wording = each("LAMP", "new bulb", "HBO 100 getauscht", "note: lamp replaced", "notebook PC")
  expect log_of("2026-03-09,{wording}\n").period(at("2026-03-10")) == 1
}

fn events_in(cells: Str) -> List<(Text, Bool)> {
  log = read(sheet_of("date,part,event,details\n2026-03-09,{cells}\n"))
  log.events.map(event => (event.description, event.is_lamp_change))
}

test "the first cell that tells of a lamp change is quoted, unless the event is one" {
  expect events_in("new bulb,{each("note", "service")},lamp replaced") == [("new bulb", true)]
  expect events_in("lamp,service,lamp replaced") == [("lamp replaced", true)]
  expect events_in("new bulb,Lamp,lamp replaced") == [("Lamp", true)]
  expect events_in("new bulb,note: new lamp,") == [("note: new lamp", true)]
}

test "each cell is judged alone, and only the event can be a bare lamp" {
  expect events_in(each("lamp,note,", "lamp,note: replaced,", "lamp,note,new")).is_empty()
  expect events_in("lamp,replaced,") == [("replaced", false)]
}

test "a lamp change in another column still needs a date and an event" {
  expect read(sheet_of("date,event,details\n,note,new lamp\n")) fails InputError { .. }
  expect events_in(",,new lamp") fails InputError {
    message: "in.csv, line 2: the event is missing",
  }
}

// Words that hold one of the rule's stems, and what each means. A maker may join any of them.
table Word | text: Str  | is_lamp: Bool | is_change: Bool {
  lamp     | "lamp"     | true          | false
  arc_lamp | "ArcLamp"  | true          | false
  bulb     | "bulb"     | true          | false
  clamp    | "CLAMP"    | false         | false
  change   | "change"   | false         | true
  changing | "Changing" | false         | true
  surname  | "Chang"    | false         | false
  new      | "new"      | false         | true
}

type Prefix = multi | p | patch | short
type Suffix = s | fit

// A word with more letters on either side, and perhaps no space after it.
data Compound { prefix: Prefix?, word: Word, suffix: Suffix?, is_joined: Bool }

fn Compound.text(self) -> Text {
  space = if @is_joined { "" } else { " " }
  "{@prefix?.name else ""}{@word.text}{@suffix?.name else ""}{space}"
}

test "a word means the same wherever it comes in a longer one, in any column" (
  words: [Compound; 3],
) {
  wording = words.map(each => each.text()).join("")
  is_meant = words.any(each => each.word.is_lamp) and words.any(each => each.word.is_change)
  for cells in [",note: {wording},", ",note,{wording}"] {
    expect events_in(cells).map(event => event.1) == if is_meant { [true] } else { [] }
  }
}

expect log_of("2026-03-09,Note: out of oil\n2026-03-10,note\n").events.is_empty()
expect log_of("").period_name(0) == "none logged"

test "an event that can't be dated stops the check" {
  expect log_of("9 March,lamp change\n") fails InputError {
    message: "in.csv, line 2: can't read the time \"9 March\": write it as 2026-03-09 or 2026-03-09 14:30, with no time zone",
  }

  expect log_of("2026-03-09,\n") fails InputError {
    message: "in.csv, line 2: the event is missing",
  }
}
