// The options, apart from --tolerance and --only-mine, which have files of their own.
import server/scenarios { CommandResult, run_command, write_file }
import ./harness { Inputs, fair, with_groups }

test "the options change what's comparable" with scenarios {
  expect with_groups(fair).run("--split-sessions").stdout.contains("Set 2")
  expect with_groups(fair).run("--lamp-hours 10").stdout.contains("Set 2")
  expect not with_groups(fair).run("--lamp-hours 11 --lamp-days 1").stdout.contains("Set 2")
  expect with_groups(fair).run("--ignore lamp_hours --lamp-days 1").stdout.contains("Set 2")
}

test "--csv lists each image's set, or what it lacks" with scenarios {
  expected = """
    image,channel,group,set,problem
    c1,GFP,control,1,
    t1,GFP,treated,1,
    c2,GFP,control,1,
    t2,GFP,treated,1,
    "t,3",GFP,treated,2,stray
    x,GFP,,,not assigned to a group

    """
  records = "{fair}\n\"t,3\",treated,GFP,2026-03-05,250,131\nx,,GFP,2026-03-05,1,131\n"
  expect with_groups(records).run("--csv") == CommandResult { exit_code: 1, stdout: expected }
}

test "a second service log isn't read in place of the first" with scenarios {
  given = with_groups(fair, log: "date,event\n2026-03-02 09:15,new lamp\n")
  given.with_files(() => {
    write_file("second.csv", "date,event\n2026-02-01,lamp change\n")
    result = run_command(given.command_line("--log second.csv"))
    expect (result.exit_code, result.stdout) == (2, "")
    expect result.stderr.contains("--log was given twice")
  })
}

test "only --ignore and --tolerance can be repeated" with scenarios {
  expect with_groups(fair).run("--groups r1.csv").exit_code == 2
  expect with_groups(fair).run("--control control --control treated").exit_code == 2
  expect with_groups(fair).run("--ignore lamp_hours --ignore lamp_hours").exit_code == 0
}

test "an ignored column is named as a heading is, and sessions can be split" with scenarios {
  records = """
    image,channel,time,session,gain,stage_x
    a,GFP,2026-03-02 09:00,Mon,1,10
    b,GFP,2026-03-02 09:10,Mon,1,20
    c,GFP,2026-03-03 09:00,Tue,1,30
    d,GFP,2026-03-03 09:10,Tue,1,40
    """
  expected = """
    image,channel,group,set,problem
    a,GFP,ctl,1,
    b,GFP,trt,1,
    c,GFP,ctl,2,
    d,GFP,trt,2,

    """
  groups = "image,group\na,ctl\nb,trt\nc,ctl\nd,trt\n"
  result = Inputs { records: [records], groups }.run("--ignore 'Stage X' --split-sessions --csv")
  expect result == CommandResult { stdout: expected }
}

test "--lamp-days limits a set where there's no counter" with scenarios {
  records = """
    image,channel,date,gain
    a,GFP,2026-03-02,1
    b,GFP,2026-03-09,1
    c,GFP,2026-03-17,1
    d,GFP,2026-03-18,1
    """
  expected = """
    image,channel,group,set,problem
    a,GFP,ctl,1,
    b,GFP,trt,1,
    c,GFP,ctl,2,
    d,GFP,trt,2,

    """
  groups = "image,group\na,ctl\nb,trt\nc,ctl\nd,trt\n"
  log = "date,event\n2026-03-01,lamp replaced\n"
  result = Inputs { records: [records], groups, log }.run("--lamp-days 7 --csv")
  expect result == CommandResult { exit_code: 1, stdout: expected }
}
