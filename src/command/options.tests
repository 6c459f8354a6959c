// The options, apart from --tolerance and --only-mine, which have files of their own.
import server/scenarios { CommandResult, run_command, write_file }
import ./harness { fair, with_groups }

test "the options change what's comparable" with scenarios {
  expect with_groups(fair).run("--split-sessions").stdout.contains("Set 2")
  expect with_groups(fair).run("--lamp-hours 10").stdout.contains("Set 2")
  expect not with_groups(fair).run("--lamp-hours 11 --lamp-days 1").stdout.contains("Set 2")
  expect with_groups(fair).run("--ignore lamp_hours --lamp-days 1").stdout.contains("Set 2")
}

test "--csv lists each image's set, or what it lacks" with scenarios {
  expected = """
    image,channel,group,set,problem
    c1,GFP,control,1,
    t1,GFP,treated,1,
    c2,GFP,control,1,
    t2,GFP,treated,1,
    "t,3",GFP,treated,2,stray
    x,GFP,,,not assigned to a group

    """
  records = "{fair}\n\"t,3\",treated,GFP,2026-03-05,250,131\nx,,GFP,2026-03-05,1,131\n"
  expect with_groups(records).run("--csv") == CommandResult { exit_code: 1, stdout: expected }
}

test "a second service log isn't read in place of the first" with scenarios {
  given = with_groups(fair, log: "date,event\n2026-03-02 09:15,new lamp\n")
  given.with_files(() => {
    write_file("second.csv", "date,event\n2026-02-01,lamp change\n")
    result = run_command(given.command_line("--log second.csv"))
    expect (result.exit_code, result.stdout) == (2, "")
    expect result.stderr.contains("--log was given twice")
  })
}

test "only --ignore and --tolerance can be repeated" with scenarios {
  expect with_groups(fair).run("--groups r1.csv").exit_code == 2
  expect with_groups(fair).run("--control control --control treated").exit_code == 2
  expect with_groups(fair).run("--ignore lamp_hours --ignore lamp_hours").exit_code == 0
}
