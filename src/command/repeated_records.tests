// What the command makes of a record that's given twice.
import server/scenarios { CommandResult }
import ./harness { Inputs }
import ./plans { Plan }

test "a spreadsheet's copy of a record is a repeat, unless a time or number differs"
    with scenarios {
  export = """
    image,channel,time,power_mw,lamp_hours
    a,GFP,2026-03-02 09:00,5,4.5
    b,GFP,2026-03-02 09:10,5.1,4.6
    c,GFP,2026-03-02 09:20,5,4.8
    d,GFP,2026-03-02 09:30,5,5
    """
  saved = """
    image,channel,time,power_mw,lamp_hours
    a,GFP,2026-03-02 9:00,5,"4,5"
    b,GFP,2026-03-02T09:10,"5,1",4.6
    c,GFP,2026-03-02 09:20:00,5,4.8
    d,GFP,2026-03-02 09:30,5.1,5
    """
  expected = """
    image,channel,group,set,problem
    a,GFP,ctl,1,
    b,GFP,trt,1,
    c,GFP,ctl,,two records that disagree
    d,GFP,trt,,two records that disagree

    """
  inputs = Inputs {
    records: [export, saved],
    groups: "image,group,\na,ctl,\nb,trt,\nc,ctl,\nd,trt,\n",
    log: "date,event,\n2026-03-01,lamp replaced,\n",
  }

  expect inputs.run("--tolerance power_mw=0.2 --csv")
    == CommandResult { exit_code: 1, stdout: expected }
}

// Other ways to write a time, and a whole number.
data Spelling { has_t: Bool, has_short_hour: Bool, has_fraction: Bool, number: NumberForm }
type NumberForm = plain | point | comma | leading_zero | exponent

fn Spelling.time(self, cell: Str) -> Text {
  var text = if @has_fraction and cell.count(":") == 2 { "{cell}.25" } else { "{cell}" }
  if @has_short_hour { text = text.replace(" 0", " ") }
  if @has_t { text.replace(" ", "T") } else { text }
}

fn Spelling.digits(self, cell: Str, allows_exponent: Bool) -> Text {
  if cell.is_empty() { return "" }
  match @number {
    :point => "{cell}.00"
    :comma => "{cell},0"
    :leading_zero => "0{cell}"
    :exponent if allows_exponent => "{cell}0e-1"
    else => cell
  }
}

// Writes some of the plan's records again, with semicolons and with the columns in reverse.
fn copies(plan: Plan, picks: [(u8, Spelling)]) -> Text {
  lines = plan.inputs().records[0].lines().map(line => line.split(',').map(cell => "{cell}"))
  var text = "{lines[0].reversed().join(";")}\n"
  for (pick, spelling) in picks {
    var cells = copy lines[1 + Int(pick) % (lines.size - 1)]
    for column, heading in lines[0] {
      cell = cells[column]
      cells[column] = match heading {
        "time" => spelling.time(cell)
        "power" if plan.power_tolerance is not none => spelling.digits(cell, false)
        "heat" if plan.heat_tolerance is not none => spelling.digits(cell, false)
        "lamp_hours" => spelling.digits(cell, true)
        else => cell
      }
    }

    text.add("{cells.reversed().join(";")}\n")
  }

  text
}

test "giving records again, written in other ways, changes nothing that's printed" (
  plan: Plan,
  picks: List<(u8, Spelling)>,
) with scenarios {
  original = plan.inputs()
  repeated = Inputs { ..original, records: original.records + [copies(plan, picks)] }
  for options in [plan.options(), "{plan.options()} --csv"] {
    once = original.run(options)
    expect once.exit_code <= 1
    expect repeated.run(options) == once
  }
}

test "a counter may be repeated as 1e2 or 0101, but a gain of 01 isn't 1" with scenarios {
  records = """
    image,channel,time,gain,lamp_hours
    a,GFP,2026-03-02 09:00,1,100
    b,GFP,2026-03-02 09:10,1,100.5
    c,GFP,2026-03-02 09:20,1,101
    d,GFP,2026-03-02 09:30,1,101
    a,GFP,2026-03-02 09:00,1,1e2
    b,GFP,2026-03-02 09:10,1,+100.5
    c,GFP,2026-03-02 09:20,1.0,0101
    d,GFP,2026-03-02 09:30,01,101
    """
  expected = """
    image,channel,group,set,problem
    a,GFP,ctl,1,
    b,GFP,trt,1,
    c,GFP,ctl,1,
    d,GFP,trt,,two records that disagree

    """
  groups = "image,group\na,ctl\nb,trt\nc,ctl\nd,trt\n"
  result = Inputs { records: [records], groups }.run("--csv")
  expect result == CommandResult { exit_code: 1, stdout: expected }
}
