// Runs the whole command with --only-mine.
import server/scenarios { CommandResult }
import ./harness { Inputs, refusal }

const my_groups = "image,group\nc1,control\nc2,control\nd1,drug\nd2,drug\n"

fn inputs(records: [Text], groups: Str = my_groups) -> Inputs {
  Inputs { records, groups, log: "date,event\n2026-01-12,lamp replaced\n" }
}

const everybody = """
  image,channel,time,gain,lamp_hours
  c1,GFP,2026-03-02 09:00,1,100
  c2,GFP,2026-03-02 09:10,1,100
  d1,GFP,2026-03-02 09:20,1,100
  d2,GFP,2026-03-02 09:30,1,101
  c1,DAPI,2026-03-02 09:00,1,100
  c2,DAPI,2026-03-02 09:10,1,100
  d1,DAPI,2026-03-02 09:20,1,100
  d2,DAPI,2026-03-02 09:30,1,101
  x1,GFP,2026-03-02 14:00,4,102
  x1,DAPI,2026-03-02 14:00,4,102
  x2,Cy5,2026-03-03 10:00,2,105

  """

test "other people's images are no warning, and each is counted once" with scenarios {
  expected = """
    Channel GFP
      Lamp age is read from the counter, and may vary by 50 hours in a set.

      Set 1
        gain: 1
        lamp or service: after "lamp replaced" (2026-01-12)
        session: 2026-03-02 09:00
        lamp age: 100 to 101 hours
        2 images of control: c1, c2
        2 images of drug: d1, d2

      Groups that the sets connect: control + drug

      control vs drug: compare within set 1 (2 vs 2 images)

    Channel DAPI
      Lamp age is read from the counter, and may vary by 50 hours in a set.

      Set 1
        gain: 1
        lamp or service: after "lamp replaced" (2026-01-12)
        session: 2026-03-02 09:00
        lamp age: 100 to 101 hours
        2 images of control: c1, c2
        2 images of drug: d1, d2

      Groups that the sets connect: control + drug

      control vs drug: compare within set 1 (2 vs 2 images)

    Summary
      GFP: no warnings
      DAPI: no warnings
      Left out: 2 images that the groups file doesn't name

    """
  expect inputs([everybody]).run("--only-mine") == CommandResult { stdout: expected }
}

test "the CSV has just my images, and no count of the others" with scenarios {
  expected = """
    image,channel,group,set,problem
    c1,GFP,control,1,
    c2,GFP,control,1,
    d1,GFP,drug,1,
    d2,GFP,drug,1,
    c1,DAPI,control,1,
    c2,DAPI,control,1,
    d1,DAPI,drug,1,
    d2,DAPI,drug,1,

    """
  expect inputs([everybody]).run("--only-mine --csv") == CommandResult { stdout: expected }
}

test "without the switch, other people's images lack data" with scenarios {
  expected = """
    image,channel,group,set,problem
    c1,GFP,control,1,
    c2,GFP,control,1,
    d1,GFP,drug,1,
    d2,GFP,drug,1,
    x1,GFP,,,not assigned to a group
    x2,GFP,,,not assigned to a group
    c1,DAPI,control,1,
    c2,DAPI,control,1,
    d1,DAPI,drug,1,
    d2,DAPI,drug,1,
    x1,DAPI,,,not assigned to a group
    x2,DAPI,,,not assigned to a group

    """
  expect inputs([everybody]).run("--csv") == CommandResult { exit_code: 1, stdout: expected }
}

test "names match exactly, and an image whose group is blank is still mine" with scenarios {
  records = """
    image,channel,time,gain,lamp_hours
    c1,GFP,2026-03-02 09:00,1,100
    c2,GFP,2026-03-02 09:10,1,100
    d1,GFP,2026-03-02 09:20,1,100
    D2,GFP,2026-03-02 09:30,1,101
    test,GFP,2026-03-02 09:40,1,101

    """
  report = """
    Channel GFP
      Lamp age is read from the counter, and may vary by 50 hours in a set.

      Set 1
        gain: 1
        lamp or service: after "lamp replaced" (2026-01-12)
        session: 2026-03-02 09:00
        lamp age: 100 hours
        2 images of control: c1, c2
        1 image of drug: d1

      Lacking data
        no record in this channel: d2
        not assigned to a group: test

      Groups that the sets connect: control + drug

      control vs drug: compare within set 1 (2 vs 1 image)

    Summary
      GFP: 0 of 1 comparison flagged, 2 images lacking data
      Left out: 1 image that the groups file doesn't name

    """
  listing = """
    image,channel,group,set,problem
    c1,GFP,control,1,
    c2,GFP,control,1,
    d1,GFP,drug,1,
    d2,GFP,drug,,no record in this channel
    test,GFP,,,not assigned to a group

    """
  groups = "{my_groups}test,\n"
  expect inputs([records], groups).run("--only-mine")
    == CommandResult { exit_code: 1, stdout: report }
  expect inputs([records], groups).run("--csv --only-mine")
    == CommandResult { exit_code: 1, stdout: listing }
}

const just_mine = """
  image,channel,time,gain,lamp_hours
  c1,GFP,2026-03-02 09:00,1,100
  c2,GFP,2026-03-02 09:10,1,100
  d1,GFP,2026-03-02 09:20,1,100
  d2,GFP,2026-03-02 09:30,1,101

  """

test "nothing is said if no image is left out" with scenarios {
  expected = """
    Channel GFP
      Lamp age is read from the counter, and may vary by 50 hours in a set.

      Set 1
        gain: 1
        lamp or service: after "lamp replaced" (2026-01-12)
        session: 2026-03-02 09:00
        lamp age: 100 to 101 hours
        2 images of control: c1, c2
        2 images of drug: d1, d2

      Groups that the sets connect: control + drug

      control vs drug: compare within set 1 (2 vs 2 images)

    Summary
      GFP: no warnings

    """
  expect inputs([just_mine]).run("--only-mine") == CommandResult { stdout: expected }
}

test "it works with several files and other options" with scenarios {
  first = """
    image,channel,time,power_mw,lamp_hours
    c1,GFP,2026-03-02 09:00,4.97,100
    c2,GFP,2026-03-02 09:10,5.03,100
    x1,GFP,2026-03-02 09:15,7.5,100
    x2,GFP,yesterday,,

    """
  second = """
    image,channel,time,power_mw,lamp_hours
    x1,GFP,2026-03-02 09:15,7.5,100
    x3,GFP,2026-03-02 09:17,5,100
    d1,GFP,2026-03-02 09:20,10.01,100
    d2,GFP,2026-03-02 09:30,9.98,101

    """
  expected = """
    Channel GFP
      Lamp age is read from the counter, and may vary by 50 hours in a set.
      power_mw may vary by 0.2 in a set.

      Set 1
        power_mw: 4.97 to 5.03
        lamp or service: after "lamp replaced" (2026-01-12)
        session: 2026-03-02 09:00
        lamp age: 100 hours
        2 images of control: c1, c2

      Set 2
        power_mw: 9.98 to 10.01
        lamp or service: after "lamp replaced" (2026-01-12)
        session: 2026-03-02 09:00
        lamp age: 100 to 101 hours
        2 images of drug: d1, d2

      Groups that the sets connect: control | drug

      control vs drug: NO FAIR BASIS, since no set contains both groups
        power_mw tracks the treatment
          control: 4.97 to 5.03
          drug: 9.98 to 10.01

    Summary
      GFP: 1 of 1 comparison flagged; groups differ in power_mw
      Left out: 3 images that the groups file doesn't name

    """
  expect inputs([first, second]).run("--only-mine --tolerance power_mw=0.2 --control control")
    == CommandResult { exit_code: 1, stdout: expected }
}

test "records with none of my images still stop the check" with scenarios {
  records = "image,channel,time,gain,lamp_hours\nx1,GFP,2026-03-02 14:00,4,102\n"
  expect inputs([records]).run("--only-mine")
    == refusal("no image in the groups has a record: the names have to match exactly")
}

test "a mistake in someone else's row still stops the check" with scenarios {
  records = just_mine + each("x1,,2026-03-02,1,1", ",GFP,2026-03-02,1,1", "x1,GFP,2026-03-02,1,1,9")
  result = inputs([records]).run("--only-mine")
  expect result.exit_code == 2
  expect result == inputs([records]).run()
}

test "like the other switches, it can be given twice" with scenarios {
  expect inputs([everybody]).run("--only-mine --only-mine")
    == inputs([everybody]).run("--only-mine")
}

test "--help describes the switch" with scenarios {
  line = inputs([]).run("--help").stdout.lines().first_where(each => each.contains("--only-mine"))
  expect line?.ends_with("leave out the images that the groups file doesn't name") == true
}

test "a lamp change that only other people's counters show still parts my images" with scenarios {
  channel = each("GFP", "Cy5")
  records = """
    {just_mine}
    x1,{channel},2026-03-02 09:12,4,100
    x2,{channel},2026-03-02 09:15,4,0
    """
  result = inputs([records]).run("--only-mine")
  expect result.exit_code == 1
  expect result.stdout.starts_with(
    "The lamp's counter went back between 2026-03-02 09:12 and 2026-03-02 09:15."
  )
  expect result.stdout.contains("control vs drug: NO FAIR BASIS")
  expect result.stdout.ends_with("  Left out: 2 images that the groups file doesn't name\n")
}
