// Gives the whole command a drawn experiment, and then copies of its records too.
import server/scenarios { run_command }
import /src/main as command
import ./plans { Plan }

// Other ways to write a time, and a whole number.
data Spelling { has_t: Bool, has_short_hour: Bool, has_fraction: Bool, number: NumberForm }
type NumberForm = plain | point | comma | leading_zero | exponent

fn Spelling.time(self, cell: Str) -> Text {
  var text = if @has_fraction and cell.count(":") == 2 { "{cell}.25" } else { "{cell}" }
  if @has_short_hour { text = text.replace(" 0", " ") }
  if @has_t { text.replace(" ", "T") } else { text }
}

fn Spelling.digits(self, cell: Str, allows_exponent: Bool) -> Text {
  if cell.is_empty() { return "" }
  match @number {
    :point => "{cell}.00"
    :comma => "{cell},0"
    :leading_zero => "0{cell}"
    :exponent if allows_exponent => "{cell}0e-1"
    else => cell
  }
}

// Writes some of the plan's records again, with semicolons and with the columns in reverse.
fn copies(plan: Plan, picks: [(u8, Spelling)]) -> Text {
  lines = plan.files()[0].1.lines().map(line => line.split(',').map(cell => "{cell}"))
  var text = "{lines[0].reversed().join(";")}\n"
  for (pick, spelling) in picks {
    var cells = copy lines[1 + Int(pick) % (lines.size - 1)]
    for column, heading in lines[0] {
      cell = cells[column]
      cells[column] = match heading {
        "time" => spelling.time(cell)
        "power" if plan.power_tolerance is not none => spelling.digits(cell, false)
        "heat" if plan.heat_tolerance is not none => spelling.digits(cell, false)
        "lamp_hours" => spelling.digits(cell, true)
        else => cell
      }
    }

    text.add("{cells.reversed().join(";")}\n")
  }

  text
}

test "giving records again, written in other ways, changes nothing that's printed" (
  plan: Plan,
  picks: List<(u8, Spelling)>,
) with scenarios {
  files = plan.files() + [("copies", copies(plan, picks))]
  scenarios.run(command.main, autostart: false, files: files.map(x => (x.0[..], x.1.bytes)), () => {
    for line in [plan.arguments(), "{plan.arguments()} --csv"] {
      once = run_command(line)
      expect once.exit_code <= 1
      expect run_command("{line} copies") == once
    }
  })
}
