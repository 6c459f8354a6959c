// Runs the whole command on files as people and spreadsheets write them.
import server/scenarios { CommandResult, run_command }
import /src/main as command

const two_images = "image,channel,time,gain\na,GFP,2026-03-02 09:00,1\nb,GFP,2026-03-02 10:00,1\n"

// Each text in `records` is a file: r1.csv, r2.csv and so on.
data Inputs {
  records: List<Text> = [two_images],
  groups: Text = "image,group\na,ctl\nb,trt\n",
  log: Text = "date,event\n",
}

fn Inputs.run(self, options: Str = "") -> CommandResult {
  var files: List<(Text, Text)> = [("g.csv", @groups), ("l.csv", @log)]
  var line = "--groups g.csv --log l.csv {options}"
  for index, text in @records {
    files.push(("r{index + 1}.csv", text))
    line.add(" r{index + 1}.csv")
  }

  var result = CommandResult {}
  scenarios.run(command.main, autostart: false, files: files.map(x => (x.0[..], x.1.bytes)), () => {
    result = run_command(line)
  })

  result
}

test "a lamp change in the log's details parts the images, and is quoted" with scenarios {
  expected = """
    Channel GFP
      Lamp age counts from the last lamp change, or else the first image, and may vary by 30 days in
          a set.

      Set 1
        gain: 1
        lamp or service: before "lamp replaced" (2026-03-02 09:30)
        session: 2026-03-02 09:00
        lamp age: 0 days
        1 image of ctl: a

      Set 2
        gain: 1
        lamp or service: after "lamp replaced" (2026-03-02 09:30)
        session: 2026-03-02 09:00
        lamp age: 0 days
        1 image of trt: b

      Groups that the sets connect: ctl | trt

      ctl vs trt: NO FAIR BASIS, since no set contains both groups
        lamp or service tracks the treatment
          ctl: before "lamp replaced" (2026-03-02 09:30)
          trt: after "lamp replaced" (2026-03-02 09:30)

    Summary
      GFP: 1 of 1 comparison flagged; groups differ in lamp or service

    """
  inputs = Inputs { log: "date,event,details,by\n2026-03-02 09:30,note,lamp replaced,Lee\n" }
  expect inputs.run() == CommandResult { exit_code: 1, stdout: expected }
}

fn refusal(message: Str) -> CommandResult {
  CommandResult { exit_code: 2, stderr: "scopecheck: {message}\n" }
}

const second_heading = "this is a second heading row: was another file joined to this one?"

test "two joined exports are refused" with scenarios {
  joined = """
    image,channel,time,gain,binning
    a,GFP,2026-03-02 09:00,1,2
    image,channel,time,binning,gain
    b,GFP,2026-03-02 10:00,1,2
    """
  expect Inputs { records: [joined] }.run("--only-mine")
    == refusal("r1.csv, line 3: {second_heading}")
}

test "two joined groups files are refused" with scenarios {
  inputs = Inputs { groups: "image,group\na,ctl\nb,trt\n\u{feff}Group,Image\nctl,c\n" }
  expect inputs.run("--csv") == refusal("g.csv, line 4: {second_heading}")
}
