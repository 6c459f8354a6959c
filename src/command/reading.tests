// Runs the whole command on files as people and spreadsheets write them.
import server/scenarios { CommandResult }
import ./harness { Inputs, refusal, two_images }

test "a lamp change in the log's details parts the images, and is quoted" with scenarios {
  expected = """
    Channel GFP
      Lamp age counts from the last lamp change, or else the first image, and may vary by 30 days in
          a set.

      Set 1
        gain: 1
        lamp or service: before "lamp replaced" (2026-03-02 09:30)
        session: 2026-03-02 09:00
        lamp age: 0 days
        1 image of ctl: a

      Set 2
        gain: 1
        lamp or service: after "lamp replaced" (2026-03-02 09:30)
        session: 2026-03-02 09:00
        lamp age: 0 days
        1 image of trt: b

      Groups that the sets connect: ctl | trt

      ctl vs trt: NO FAIR BASIS, since no set contains both groups
        lamp or service tracks the treatment
          ctl: before "lamp replaced" (2026-03-02 09:30)
          trt: after "lamp replaced" (2026-03-02 09:30)

    Summary
      GFP: 1 of 1 comparison flagged; groups differ in lamp or service

    """
  inputs = Inputs { log: "date,event,details,by\n2026-03-02 09:30,note,lamp replaced,Lee\n" }
  expect inputs.run() == CommandResult { exit_code: 1, stdout: expected }
}

const second_heading = "this is a second heading row: was another file joined to this one?"

test "two joined exports are refused" with scenarios {
  joined = """
    image,channel,time,gain,binning
    a,GFP,2026-03-02 09:00,1,2
    image,channel,time,binning,gain
    b,GFP,2026-03-02 10:00,1,2
    """
  expect Inputs { records: [joined] }.run("--only-mine")
    == refusal("r1.csv, line 3: {second_heading}")
}

test "two joined groups files are refused" with scenarios {
  inputs = Inputs { groups: "image,group\na,ctl\nb,trt\n\u{feff}Group,Image\nctl,c\n" }
  expect inputs.run("--csv") == refusal("g.csv, line 4: {second_heading}")
}

type Position = Int where 0 <= it <= 3
type Separator = comma | semicolon | tab

// How another program might write a table.
data Style {
  swaps: [(Position, Position); 2],  // of columns
  separator: Separator,
  has_mark: Bool,
  is_upper: Bool,
  is_padded: Bool,
  is_quoted: Bool,
}

// `rows` have four cells each, between commas, and the first has the headings.
fn Style.write(self, rows: [Str]) -> Text {
  var text = if @has_mark { "\u{feff}" } else { "" }
  for index, row in rows {
    var cells = row.split(',').map(cell => "{cell}")
    for (i, j) in @swaps { cells.swap(i, j) }
    for edit cell in cells {
      if @is_upper and index == 0 { cell = cell.upper_ascii() }
      if @is_padded { cell = " {cell} " }
      if @is_quoted { cell = "\"{cell}\"" }
    }

    text.add(cells.join([",", ";", "\t"][Int(@separator)]))
    text.add("\n")
  }

  text
}

fn expect_refused_at(place: Str, result: CommandResult) {
  expect (result.exit_code, result.stdout) == (2, "")
  expect result.stderr.starts_with("scopecheck: {place}: ")
}

// The second export has a setting that the first doesn't.
const option_choices = [
  "", "--only-mine", "--csv", "--ignore gain", "--ignore zoom", "--tolerance zoom=1",
]

test "a second heading row in the records is refused, however it's written" (
  first: Style,
  second: Style,
  is_split_alike: Bool,
) with scenarios {
  later = if is_split_alike { Style { ..second, separator: first.separator } } else { second }
  joined = first.write(["image,channel,date,gain", "c,GFP,2026-03-02,1"])
    + later.write(["image,channel,date,zoom", "d,GFP,2026-03-02,2"])
  for options in option_choices {
    expect_refused_at("r2.csv, line 3", Inputs { records: [two_images, joined] }.run(options))
  }
}

test "a second heading row in the groups is refused, however it's written" (
  first: Style,
  second: Style,
  is_split_alike: Bool,
) with scenarios {
  later = if is_split_alike { Style { ..second, separator: first.separator } } else { second }
  joined = first.write(["image,group,dish,by", "a,ctl,1,Lee", "b,trt,2,Lee"])
    + later.write(["image,group,well,by", "c,trt,3,Lee"])
  expect_refused_at("g.csv, line 4", Inputs { groups: joined }.run())
}

test "a row with just one of the headings' words is an image" (style: Style) with scenarios {
  records = ["image,channel,date,gain", "image,GFP,2026-03-02,1", "channel,GFP,2026-03-02,1"]
  groups = ["image,group,dish,by", "image,channel,1,Lee", "channel,group,2,Lee"]
  expected = "image,channel,group,set,problem\nimage,GFP,channel,1,\nchannel,GFP,group,1,\n"
  inputs = Inputs { records: [style.write(records)], groups: style.write(groups) }
  expect inputs.run("--csv") == CommandResult { stdout: expected }
}

test "a note about an amplifier doesn't explain a drop in the counter" with scenarios {
  records = """
    image,channel,time,gain,lamp_hours
    x,GFP,2026-03-02 09:00,1,100
    y,GFP,2026-03-09 09:00,1,2
    a,DAPI,2026-03-04 09:00,1,
    b,DAPI,2026-03-09 09:00,1,
    c,DAPI,2026-03-04 09:10,1,
    d,DAPI,2026-03-09 09:10,1,
    """
  expected = """
    The lamp's counter went back between 2026-03-02 09:00 and 2026-03-09 09:00. That counts as a
        lamp change, though the log has none there.

    Channel DAPI
      Lamp age counts from the last lamp change, or else the first image, and may vary by 30 days in
          a set.

      Set 1
        gain: 1
        lamp or service: after "unlogged lamp change" (between 2026-03-02 09:00 and 2026-03-09
            09:00)
        session: 2026-03-09 09:00
        lamp age: 7 days
        1 image of ctl: b
        1 image of trt: d

      Lacking data
        could have been taken before or after "unlogged lamp change" (between 2026-03-02 09:00 and
            2026-03-09 09:00): a, c

      Groups that the sets connect: ctl + trt

      ctl vs trt: compare within set 1 (1 vs 1 image)

    Summary
      DAPI: 0 of 1 comparison flagged, 2 images lacking data
      Left out: 2 images that the groups file doesn't name

    """
  inputs = Inputs {
    records: [records],
    groups: "image,group\na,ctl\nb,ctl\nc,trt\nd,trt\n",
    log: "date,event\n2026-03-03,note: new {each("MultiClamp ", "")}amplifier\n",
  }

  expect inputs.run("--only-mine") == CommandResult { exit_code: 1, stdout: expected }
}

test "only the notes that are about a new lamp part the images" with scenarios {
  records = """
    image,channel,time,gain
    a,GFP,2026-03-02 09:00,1
    b,GFP,2026-03-02 10:00,1
    c,GFP,2026-03-02 11:00,1
    d,GFP,2026-03-02 12:00,1
    e,GFP,2026-03-02 13:00,1
    image,GFP,2026-03-02 14:00,1
    """
  log = """
    date,event,part,by
    2026-03-02 09:10,note: pCLAMP installed,,
    2026-03-02 09:20,note: lamp checked by Dr Chang,,
    2026-03-02 09:30,note: checked,lamp,Dr Newman
    2026-03-02 09:40,note,new patchclamp rig,
    2026-03-02 10:30,note: new arclamp,,
    2026-03-02 12:30,note,bulb exchanged,Chang
    """
  expected = """
    image,channel,group,set,problem
    a,GFP,ctl,1,
    b,GFP,trt,1,
    c,GFP,ctl,2,
    d,GFP,trt,2,
    e,GFP,ctl,3,
    image,GFP,trt,3,

    """
  groups = "image,group\na,ctl\nb,trt\nc,ctl\nd,trt\ne,ctl\nimage,trt\n"
  expect Inputs { records: [records], groups, log }.run("--csv")
    == CommandResult { stdout: expected }
}

test "a value under no heading is refused in the log" with scenarios {
  inputs = Inputs { log: "date,event,\n2026-03-02 09:30,note: oil refilled,lamp replaced\n" }
  expect inputs.run() == refusal("l.csv, line 2: column 3 has no heading")
}

test "a value under no heading is refused in the groups" with scenarios {
  inputs = Inputs { groups: "image,group,\na,ctl,trt\nb,trt,\n" }
  expect inputs.run() == refusal("g.csv, line 2: column 3 has no heading")
}

// Adds a column with no heading, which has `value` on one line and a space on the others.
fn with_unnamed_column(text: Str, column: Size, line: Int, value: Str) -> Text {
  var lines = List<Text>()
  for index, written in text.lines() {
    var cells = written.split(',').map(cell => "{cell}")
    cells.insert(column, if index + 1 == line { value } else { " " })
    lines.push(cells.join(","))
  }

  lines.join("\n")
}

// The rows that would otherwise be passed over count too: a note, and an image with no group.
test "in any file, a column with no heading is refused exactly when it has a value" with scenarios {
  groups = "image,group\na,ctl\nb,trt\nc,\n"
  plain = Inputs {
    records: ["{two_images}c,GFP,2026-03-02 11:00,1\n"],
    groups,
    log: "date,event\n2026-03-01,new lamp\n2026-03-02,note\n,note: no oil\n",
  }

  (file, column, line, value) = (each("r1", "g", "l"), each(0..3), each(2..5), each("", "x"))
  var inputs = copy plain
  match file {
    "r1" => inputs.records[0] = with_unnamed_column(plain.records[0], column, line, value)
    "g" => inputs.groups = with_unnamed_column(groups, column, line, value)
    else => inputs.log = with_unnamed_column(plain.log, column, line, value)
  }

  refused = refusal("{file}.csv, line {line}: column {column + 1} has no heading")
  expect inputs.run() == if value.is_empty() { plain.run() } else { refused }
}

test "a spreadsheet's copy of a record is a repeat, unless a time or number differs"
    with scenarios {
  export = """
    image,channel,time,power_mw,lamp_hours
    a,GFP,2026-03-02 09:00,5,4.5
    b,GFP,2026-03-02 09:10,5.1,4.6
    c,GFP,2026-03-02 09:20,5,4.8
    d,GFP,2026-03-02 09:30,5,5
    """
  saved = """
    image,channel,time,power_mw,lamp_hours
    a,GFP,2026-03-02 9:00,5,"4,5"
    b,GFP,2026-03-02T09:10,"5,1",4.6
    c,GFP,2026-03-02 09:20:00,5,4.8
    d,GFP,2026-03-02 09:30,5.1,5
    """
  expected = """
    image,channel,group,set,problem
    a,GFP,ctl,1,
    b,GFP,trt,1,
    c,GFP,ctl,,two records that disagree
    d,GFP,trt,,two records that disagree

    """
  inputs = Inputs {
    records: [export, saved],
    groups: "image,group,\na,ctl,\nb,trt,\nc,ctl,\nd,trt,\n",
    log: "date,event,\n2026-03-01,lamp replaced,\n",
  }

  expect inputs.run("--tolerance power_mw=0.2 --csv")
    == CommandResult { exit_code: 1, stdout: expected }
}
