// These tests run the real main on a simulated machine.
import server/scenarios { CommandResult, run_command, start_command, write_file }
import ./command/harness { Inputs, refusal }

const fair = """
  image,group,channel,time,exposure,lamp_hours
  c1,control,GFP,2026-03-02 09:00,200,120
  t1,treated,GFP,2026-03-02 09:30,200.0,120.5
  c2,control,GFP,2026-03-04 09:00,200,130
  t2,treated,GFP,2026-03-04 09:30,200,130.5
  """

// The records serve as the groups too.
fn inputs(records: Str = fair, log: Str = "date,event\n2026-02-01,lamp change\n") -> Inputs {
  Inputs { records: [records], groups: none, log }
}

test "a fair experiment gets no warning" with scenarios {
  expected = """
    Channel GFP
      Lamp age is read from the counter, and may vary by 50 hours in a set.

      Set 1
        exposure: 200
        lamp or service: after "lamp change" (2026-02-01)
        session: 2026-03-02 09:00 (2 images), 2026-03-04 09:00 (2 images)
        lamp age: 120 to 130.5 hours
        2 images of control: c1, c2
        2 images of treated: t1, t2

      Groups that the sets connect: control + treated

      control vs treated: compare within set 1 (2 vs 2 images)

    Summary
      GFP: no warnings

    """
  expect inputs().run() == CommandResult { stdout: expected }
}

test "the options change what's comparable" with scenarios {
  expect inputs().run("--split-sessions").stdout.contains("Set 2")
  expect inputs().run("--lamp-hours 10").stdout.contains("Set 2")
  expect not inputs().run("--lamp-hours 11 --lamp-days 1").stdout.contains("Set 2")
  expect inputs().run("--ignore lamp_hours --lamp-days 1").stdout.contains("Set 2")
}

test "a lamp change between the groups leaves no fair basis" with scenarios {
  changes = ["2026-03-02 09:15", "2026-03-03", "2026-03-04 09:15"].map(at => "{at},new lamp\n")
  result = inputs(log: "date,event\n{changes.join("")}").run()
  expect result.exit_code == 1
  expect result.stdout.contains("Groups that the sets connect: control | treated\n")
  expect result.stdout.contains("control vs treated: NO FAIR BASIS")
  expect result.stdout.contains("GFP: 1 of 1 comparison flagged")
}

test "a group with no usable image is still compared" with scenarios {
  with_sham = inputs("{fair}\ns1,sham,GFP,,200,131\n")
  expect with_sham.run().stdout.contains("GFP: 2 of 3 comparisons flagged")
  expect with_sham.run().stdout.contains("Every image of sham lacks data.")
  expect with_sham.run("--control control").stdout.contains("GFP: 1 of 2 comparisons flagged")
  expect with_sham.run("--control Sham") == refusal("--control: there's no group called Sham")
}

test "a stray image is shown with what sets it apart" with scenarios {
  expected = """
      Stray images
        t3 (treated): in set 2, apart from set 1
          exposure: 250 vs 200
          lamp age: 171 hours vs 120 to 130.5 hours
    """
  result = inputs("{fair}\nt3,treated,GFP,2026-03-20 09:00,250,171\n").run()
  expect result.exit_code == 1
  expect result.stdout.contains(expected)
  expect result.stdout.contains("GFP: 0 of 1 comparison flagged, 1 stray image\n")
}

test "groups from different sessions get a warning, though they share a set" with scenarios {
  expected = """
      control vs treated: compare within set 1 (2 vs 2 images)
        session tracks the treatment
          control: 2026-03-02 09:00
          treated: 2026-03-04 09:00

    Summary
      GFP: 0 of 1 comparison flagged; groups differ in session
    """
  swapped = fair.replace("t1,treated", "t1,control").replace("c2,control", "c2,treated")
  result = inputs(swapped).run()
  expect result.exit_code == 1
  expect result.stdout.contains(expected)
}

test "a flagged comparison is explained even if no one setting tracks the treatment"
    with scenarios {
  crossed = """
    image,group,channel,date,gain,zoom
    a,control,GFP,2026-03-02,1,1
    b,control,GFP,2026-03-02,2,2
    c,treated,GFP,2026-03-02,1,2
    d,treated,GFP,2026-03-02,2,1
    """
  result = inputs(crossed).run()
  expect result.stdout.contains("set 1 and set 2, which differ in\n      zoom: 1 vs 2\n")
}

test "a lamp change that nobody logged still divides the images" with scenarios {
  report_text = inputs(fair.replace("130.5", "0.5")).run("--lamp-hours 1000").stdout
  expect report_text.starts_with(
    "The lamp's counter went back between 2026-03-04 09:00 and 2026-03-04 09:30."
  )
  expect report_text.contains("t2 (treated): in set 2, apart from set 1")
}

test "an image that lacks data is a warning, and its name can't disturb the terminal"
    with scenarios {
  result = inputs("{fair}\nt\u{1b}3,treated,GFP,2026-03-04 09:40,,131\n").run()
  expect result.exit_code == 1
  expect result.stdout.contains("  Lacking data\n    no exposure recorded: t\u{fffd}3\n")
}

test "a setting that's blank throughout a channel is named" with scenarios {
  given =
    inputs("image,group,channel,date,gain,laser\na,x,DIC,2026-03-02,1,\nb,y,DIC,2026-03-02,1,NA")
  expect given.run().exit_code == 0
  expect given.run().stdout.contains("  Never recorded here, so not compared: laser\n")
  expect not given.run("--ignore laser").stdout.contains("laser")
}

test "--csv lists each image's set, or what it lacks" with scenarios {
  expected = """
    image,channel,group,set,problem
    c1,GFP,control,1,
    t1,GFP,treated,1,
    c2,GFP,control,1,
    t2,GFP,treated,1,
    "t,3",GFP,treated,2,stray
    x,GFP,,,not assigned to a group

    """
  records = "{fair}\n\"t,3\",treated,GFP,2026-03-05,250,131\nx,,GFP,2026-03-05,1,131\n"
  expect inputs(records).run("--csv") == CommandResult { exit_code: 1, stdout: expected }
}

test "a mistake in the input exits with 2, and prints no report" with scenarios {
  expect inputs().run("more.csv") == refusal("more.csv: no such file or folder")
  expect inputs(log: fair).run() == refusal("l.csv: there's no column called event")
  expect inputs().run("--lamp-hours -1").exit_code == 2
  expect Inputs { records: [] }.run().exit_code == 2
  expect Inputs { ..inputs(), groups: "image,group\nc1.tif,control\nt1.tif,treated\n" }.run()
    == refusal("no image in the groups has a record: the names have to match exactly")
}

test "images whose channel is unknown aren't taken to be in the same one" with scenarios {
  expect inputs(fair.replace("GFP", "unknown")).run().exit_code == 2
}

test "a second service log isn't read in place of the first" with scenarios {
  given = inputs(log: "date,event\n2026-03-02 09:15,new lamp\n")
  given.with_files(() => {
    write_file("second.csv", "date,event\n2026-02-01,lamp change\n")
    result = run_command(given.command_line("--log second.csv"))
    expect (result.exit_code, result.stdout) == (2, "")
    expect result.stderr.contains("--log was given twice")
  })
}

test "only --ignore and --tolerance can be repeated" with scenarios {
  expect inputs().run("--groups r1.csv").exit_code == 2
  expect inputs().run("--control control --control treated").exit_code == 2
  expect inputs().run("--ignore lamp_hours --ignore lamp_hours").exit_code == 0
}

test "a reader that goes away ends the tool with 141" with scenarios {
  inputs().with_files(() => {
    process = start_command(inputs().command_line())
    process.close_output()
    expect process.wait_for_exit(1m) == 141
  })
}

// Changes one byte of the records or the log, or cuts the file off there.
test "damaged input never crashes the checker" (position: u16, new_byte: u8?, is_log: Bool)
    with scenarios {
  var input = copy (if is_log { "date,event\n2026-03-03 09:15,new lamp\n" } else { fair }).bytes
  index = Int(position) % input.size
  if new_byte is some(byte) { input[index] = byte } else { input.truncate(index) }
  inputs().with_files(() => {
    write_file(if is_log { "l.csv" } else { "r1.csv" }, input)
    result = run_command(inputs().command_line())
    expect result.exit_code <= 2
    expect result.stdout.contains("Summary") == (result.exit_code < 2)
  })
}
