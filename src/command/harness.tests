// The tests in this folder run the whole command, on a simulated machine that this file sets up.
import server/scenarios { CommandResult, run_command }
import /src/main as command

pub const two_images = """
  image,channel,time,gain
  a,GFP,2026-03-02 09:00,1
  b,GFP,2026-03-02 10:00,1

  """

// The files are called r1.csv, r2.csv and so on, g.csv and l.csv.
pub data Inputs {
  records: List<Text> = [two_images],
  groups: Text? = "image,group\na,ctl\nb,trt\n",  // if none, r1.csv is given as the groups too
  log: Text = "date,event\n",
}

pub const fair = """
  image,group,channel,time,exposure,lamp_hours
  c1,control,GFP,2026-03-02 09:00,200,120
  t1,treated,GFP,2026-03-02 09:30,200.0,120.5
  c2,control,GFP,2026-03-04 09:00,200,130
  t2,treated,GFP,2026-03-04 09:30,200,130.5
  """

// For records that have a column for the group.
pub fn with_groups(records: Str, log: Str = "date,event\n2026-02-01,lamp change\n") -> Inputs {
  Inputs { records: [records], groups: none, log }
}

pub fn Inputs.command_line(self, options: Str = "") -> Text {
  names = List.filled_by(@records.size, index => records_name(index))
  groups_name = if @groups is none { "r1.csv" } else { "g.csv" }
  "{names.join(" ")} --groups {groups_name} --log l.csv {options}"
}

fn records_name(index: Int) -> Text { "r{index + 1}.csv" }

// Runs a test's commands on a machine that has these files.
pub fn Inputs.with_files(self, scene: fn()) {
  var files = List.filled_by(@records.size, index => (records_name(index), @records[index]))
  if @groups is some(groups) { files.push(("g.csv", groups)) }
  files.push(("l.csv", @log))
  scenarios.run(command.main, autostart: false, files: files.map(x => (x.0[..], x.1.bytes)), scene)
}

pub fn Inputs.run(self, options: Str = "") -> CommandResult {
  var result = CommandResult {}
  @with_files(() => { result = run_command(@command_line(options)) })
  result
}

// What the command does about a mistake in the input.
pub fn refusal(message: Str) -> CommandResult {
  CommandResult { exit_code: 2, stderr: "scopecheck: {message}\n" }
}
