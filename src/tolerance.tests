// Runs the whole command with --tolerance.
import server/scenarios { CommandResult, run_command }
import /src/main as command

const groups = "image,group\nc1,control\nc2,control\nc3,control\nd1,drug\nd2,drug\nd3,drug\n"

// The groups name just the images that have a record.
fn run(records: Str, options: Str, more_events: Str = "") -> CommandResult {
  named = groups.lines().filter(line => records.contains(line.cut(',').0))
  files: List<(Text, Text)> = [
    ("r.csv", records),
    ("g.csv", named.join("\n")),
    ("l.csv", "date,event\n2026-01-12,lamp replaced\n{more_events}"),
  ]
  var result = CommandResult {}
  scenarios.run(command.main, autostart: false, files: files.map(x => (x.0[..], x.1.bytes)), () => {
    result = run_command("r.csv --groups g.csv --log l.csv {options}")
  })

  result
}

const two_channels = """
  image,channel,time,Exposure ms,Power mW,lamp_hours
  c1,GFP,2026-03-02 09:00,201,1.05,100
  c2,GFP,2026-03-02 09:10,200.0,1.10,100
  d1,GFP,2026-03-02 09:20,202,1.0,100
  d2,GFP,2026-03-02 09:30,200.5,1.04,101
  c1,BF,2026-03-02 09:00,10,,100
  c2,BF,2026-03-02 09:10,10.0,,100
  d1,BF,2026-03-02 09:20,10,,100
  d2,BF,2026-03-02 09:30,10,,101
  """

test "a drift is cut at its widest gap, and a tie keeps the lower pair" with scenarios {
  records = """
    image,channel,time,power_mw,lamp_hours
    c1,GFP,2026-03-02 09:00,5.0,100
    c2,GFP,2026-03-02 09:10,5.15,101
    d1,GFP,2026-03-02 09:20,5.2,102
    d2,GFP,2026-03-02 09:30,5.3,103
    c1,DAPI,2026-03-02 09:00,5.0,100
    c2,DAPI,2026-03-02 09:10,5.4,101
    d1,DAPI,2026-03-02 09:20,5.2,102
    d2,DAPI,2026-03-02 09:30,5.2,103
    """
  expected = """
    image,channel,group,set,problem
    c1,GFP,control,1,stray
    c2,GFP,control,2,
    d1,GFP,drug,2,
    d2,GFP,drug,2,
    c1,DAPI,control,1,
    d1,DAPI,drug,1,
    d2,DAPI,drug,1,
    c2,DAPI,control,2,stray

    """
  result = run(records, "--tolerance power_mw=0.2 --csv")
  expect result == CommandResult { exit_code: 1, stdout: expected }
}

test "images from another lamp age don't split a set" with scenarios {
  records = """
    image,channel,time,power_mw,lamp_hours
    c1,GFP,2026-03-02 09:00,1.05,10
    d1,GFP,2026-03-02 10:00,1.12,11
    c2,GFP,2026-04-20 09:00,1.0,200
    d2,GFP,2026-04-20 10:00,1.0,201
    """
  expected = """
    image,channel,group,set,problem
    c1,GFP,control,1,
    d1,GFP,drug,1,
    c2,GFP,control,2,
    d2,GFP,drug,2,

    """
  result = run(records, "--tolerance power_mw=0.1 --csv")
  expect result == CommandResult { stdout: expected }
}

test "negative numbers and decimal commas are compared exactly" with scenarios {
  records = """
    image;channel;time;sensor_temp;lamp_hours
    c1;GFP;2026-03-02 09:00;-20;100
    d1;GFP;2026-03-02 10:00;-20,2;101
    d2;GFP;2026-03-02 11:00;NA;102
    c2;GFP;2026-03-11 09:00;-20;5
    d3;GFP;2026-03-11 10:00;-20.20000000000000001;6
    """
  expected = """
    image,channel,group,set,problem
    c1,GFP,control,1,
    d1,GFP,drug,1,
    c2,GFP,control,2,stray
    d3,GFP,drug,3,stray
    d2,GFP,drug,,no sensor_temp recorded

    """
  result = run(records, "--tolerance sensor_temp=1% --csv", "2026-03-09,lamp replaced\n")
  expect result == CommandResult { exit_code: 1, stdout: expected }
}

fn refusal(options: Str) -> Text {
  result = run(two_channels, options)
  expect (result.exit_code, result.stdout) == (2, "")
  result.stderr.trim_prefix("scopecheck: --tolerance: ").trim()
}

test "only a setting can have a tolerance" with scenarios {
  name = each("lamp_hours", "session", "time", "group", "gain")
  expect refusal("--tolerance {name}=5") == "the records have no setting called {name}"
}

test "a mistake in a tolerance names the column" with scenarios {
  (options, problem) = each(
    ("--tolerance 'Power mW=2%' --tolerance power_mw=0.1", "has two tolerances"),
    ("--tolerance power_mw=0.1 --ignore 'Power mW'", "is also ignored"),
    ("--tolerance power_mw", "needs an amount"),
    ("--tolerance power_mw=101%", "needs an amount"),
  )
  expect refusal(options).starts_with("power_mw {problem}")
}
