// What the command does when its input is wrong, or its output can't be written.
import server/scenarios { run_command, start_command, write_file }
import ./harness { Inputs, fair, refusal, two_images, with_groups }

test "a mistake in the input exits with 2, and prints no report" with scenarios {
  expect with_groups(fair).run("more.csv") == refusal("more.csv: no such file or folder")
  expect with_groups(fair, log: fair).run() == refusal("l.csv: there's no column called event")
  expect with_groups(fair).run("--lamp-hours -1").exit_code == 2
  expect Inputs { records: [] }.run().exit_code == 2

  groups = "image,group\nc1.tif,control\nt1.tif,treated\n"
  expect Inputs { ..with_groups(fair), groups }.run()
    == refusal("no image in the groups has a record: the names have to match exactly")
}

test "a mistake in a tolerance is only reported if there's no other" with scenarios {
  option = "--tolerance gain=much"
  expect Inputs {}.run(option).stderr.contains("gain needs an amount")

  undated = Inputs { log: "date,event\nyesterday,lamp replaced\n" }
  unmatched = Inputs { groups: "image,group\nx,ctl\ny,trt\n" }
  unnamed = Inputs { records: ["{two_images},GFP,2026-03-02,1\n"] }
  for (inputs, problem) in [
    (undated, "l.csv, line 2: can't read the time \"yesterday\""),
    (unmatched, "no image in the groups has a record"),
    (unnamed, "r1.csv, line 4: the image is missing"),
  ] {
    result = inputs.run(option)
    expect (result.exit_code, result.stdout) == (2, "")
    expect result.stderr.starts_with("scopecheck: {problem}")
  }

  expect Inputs {}.run("{option} --ignore 'Stage X'")
    == refusal("--ignore: the records have no setting called stage_x")
}

test "images whose channel is unknown aren't taken to be in the same one" with scenarios {
  expect with_groups(fair.replace("GFP", "unknown")).run().exit_code == 2
}

test "a reader that goes away ends the tool with 141" with scenarios {
  with_groups(fair).with_files(() => {
    process = start_command(with_groups(fair).command_line())
    process.close_output()
    expect process.wait_for_exit(1m) == 141
  })
}

// Changes one byte of the records or the log, or cuts the file off there.
test "damaged input never crashes the checker" (position: u16, new_byte: u8?, is_log: Bool)
    with scenarios {
  var input = copy (if is_log { "date,event\n2026-03-03 09:15,new lamp\n" } else { fair }).bytes
  index = Int(position) % input.size
  if new_byte is some(byte) { input[index] = byte } else { input.truncate(index) }
  with_groups(fair).with_files(() => {
    write_file(if is_log { "l.csv" } else { "r1.csv" }, input)
    result = run_command(with_groups(fair).command_line())
    expect result.exit_code <= 2
    expect result.stdout.contains("Summary") == (result.exit_code < 2)
  })
}
