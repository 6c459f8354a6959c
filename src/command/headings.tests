// Second heading rows, and columns that have no heading.
import server/scenarios { CommandResult }
import ./harness { Inputs, refusal, two_images }

const second_heading = "this is a second heading row: was another file joined to this one?"

test "two joined exports are refused" with scenarios {
  joined = """
    image,channel,time,gain,binning
    a,GFP,2026-03-02 09:00,1,2
    image,channel,time,binning,gain
    b,GFP,2026-03-02 10:00,1,2
    """
  expect Inputs { records: [joined] }.run("--only-mine")
    == refusal("r1.csv, line 3: {second_heading}")
}

test "two joined groups files are refused" with scenarios {
  inputs = Inputs { groups: "image,group\na,ctl\nb,trt\n\u{feff}Group,Image\nctl,c\n" }
  expect inputs.run("--csv") == refusal("g.csv, line 4: {second_heading}")
}

type Position = Int where 0 <= it <= 3
type Separator = comma | semicolon | tab

// How another program might write a table.
data Style {
  swaps: [(Position, Position); 2],  // of columns
  separator: Separator,
  has_mark: Bool,
  is_upper: Bool,
  is_padded: Bool,
  is_quoted: Bool,
}

// `rows` have four cells each, between commas, and the first has the headings.
fn Style.write(self, rows: [Str]) -> Text {
  var text = if @has_mark { "\u{feff}" } else { "" }
  for index, row in rows {
    var cells = row.split(',').map(cell => "{cell}")
    for (i, j) in @swaps { cells.swap(i, j) }
    for edit cell in cells {
      if @is_upper and index == 0 { cell = cell.upper_ascii() }
      if @is_padded { cell = " {cell} " }
      if @is_quoted { cell = "\"{cell}\"" }
    }

    text.add(cells.join([",", ";", "\t"][Int(@separator)]))
    text.add("\n")
  }

  text
}

fn expect_refused_at(place: Str, result: CommandResult) {
  expect (result.exit_code, result.stdout) == (2, "")
  expect result.stderr.starts_with("scopecheck: {place}: ")
}

// The second export has a setting that the first doesn't.
const option_choices = [
  "", "--only-mine", "--csv", "--ignore gain", "--ignore zoom", "--tolerance zoom=1",
]

test "a second heading row in the records is refused, however it's written" (
  first: Style,
  second: Style,
  is_split_alike: Bool,
) with scenarios {
  later = if is_split_alike { Style { ..second, separator: first.separator } } else { second }
  joined = first.write(["image,channel,date,gain", "c,GFP,2026-03-02,1"])
    + later.write(["image,channel,date,zoom", "d,GFP,2026-03-02,2"])
  for options in option_choices {
    expect_refused_at("r2.csv, line 3", Inputs { records: [two_images, joined] }.run(options))
  }
}

test "a second heading row in the groups is refused, however it's written" (
  first: Style,
  second: Style,
  is_split_alike: Bool,
) with scenarios {
  later = if is_split_alike { Style { ..second, separator: first.separator } } else { second }
  joined = first.write(["image,group,dish,by", "a,ctl,1,Lee", "b,trt,2,Lee"])
    + later.write(["image,group,well,by", "c,trt,3,Lee"])
  expect_refused_at("g.csv, line 4", Inputs { groups: joined }.run())
}

test "a row with just one of the headings' words is an image" (style: Style) with scenarios {
  records = ["image,channel,date,gain", "image,GFP,2026-03-02,1", "channel,GFP,2026-03-02,1"]
  groups = ["image,group,dish,by", "image,channel,1,Lee", "channel,group,2,Lee"]
  expected = "image,channel,group,set,problem\nimage,GFP,channel,1,\nchannel,GFP,group,1,\n"
  inputs = Inputs { records: [style.write(records)], groups: style.write(groups) }
  expect inputs.run("--csv") == CommandResult { stdout: expected }
}

test "a value under no heading is refused in the log" with scenarios {
  inputs = Inputs { log: "date,event,\n2026-03-02 09:30,note: oil refilled,lamp replaced\n" }
  expect inputs.run() == refusal("l.csv, line 2: column 3 has no heading")
}

test "a value under no heading is refused in the groups" with scenarios {
  inputs = Inputs { groups: "image,group,\na,ctl,trt\nb,trt,\n" }
  expect inputs.run() == refusal("g.csv, line 2: column 3 has no heading")
}

// Adds a column with no heading, which has `value` on one line and a space on the others.
fn with_unnamed_column(text: Str, column: Size, line: Int, value: Str) -> Text {
  var lines = List<Text>()
  for index, written in text.lines() {
    var cells = written.split(',').map(cell => "{cell}")
    cells.insert(column, if index + 1 == line { value } else { " " })
    lines.push(cells.join(","))
  }

  lines.join("\n")
}

// The rows that would otherwise be passed over count too: a note, and an image with no group.
test "in any file, a column with no heading is refused exactly when it has a value" with scenarios {
  groups = "image,group\na,ctl\nb,trt\nc,\n"
  plain = Inputs {
    records: ["{two_images}c,GFP,2026-03-02 11:00,1\n"],
    groups,
    log: "date,event\n2026-03-01,new lamp\n2026-03-02,note\n,note: no oil\n",
  }

  (file, column, line, value) = (each("r1", "g", "l"), each(0..3), each(2..5), each("", "x"))
  var inputs = copy plain
  match file {
    "r1" => inputs.records[0] = with_unnamed_column(plain.records[0], column, line, value)
    "g" => inputs.groups = with_unnamed_column(groups, column, line, value)
    else => inputs.log = with_unnamed_column(plain.log, column, line, value)
  }

  refused = refusal("{file}.csv, line {line}: column {column + 1} has no heading")
  expect inputs.run() == if value.is_empty() { plain.run() } else { refused }
}
