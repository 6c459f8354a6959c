// Runs the whole command with --tolerance.
import server/scenarios { CommandResult }
import ./harness { Inputs }

const two_each = "image,group\nc1,control\nc2,control\nd1,drug\nd2,drug\n"
const third_drug = "{two_each}d3,drug\n"
const old_lamp = "date,event\n2026-01-12,lamp replaced\n"

fn inputs(records: Str, groups: Str = two_each, log: Str = old_lamp) -> Inputs {
  Inputs { records: [records], groups, log }
}

const two_channels = """
  image,channel,time,Exposure ms,Power mW,lamp_hours
  c1,GFP,2026-03-02 09:00,201,1.05,100
  c2,GFP,2026-03-02 09:10,200.0,1.10,100
  d1,GFP,2026-03-02 09:20,202,1.0,100
  d2,GFP,2026-03-02 09:30,200.5,1.04,101
  c1,BF,2026-03-02 09:00,10,,100
  c2,BF,2026-03-02 09:10,10.0,,100
  d1,BF,2026-03-02 09:20,10,,100
  d2,BF,2026-03-02 09:30,10,,101
  """

test "each tolerance is named where it applies, in the order given and as typed" with scenarios {
  expected = """
    Channel GFP
      Lamp age is read from the counter, and may vary by 50 hours in a set.
      power_mw may vary by 0.10 in a set.
      exposure_ms may vary by 1% in a set.

      Set 1
        exposure_ms: 200 to 202
        power_mw: 1 to 1.1
        lamp or service: after "lamp replaced" (2026-01-12)
        session: 2026-03-02 09:00
        lamp age: 100 to 101 hours
        2 images of control: c1, c2
        2 images of drug: d1, d2

      Groups that the sets connect: control + drug

      control vs drug: compare within set 1 (2 vs 2 images)

    Channel BF
      Lamp age is read from the counter, and may vary by 50 hours in a set.
      exposure_ms may vary by 1% in a set.
      Never recorded here, so not compared: power_mw

      Set 1
        exposure_ms: 10
        lamp or service: after "lamp replaced" (2026-01-12)
        session: 2026-03-02 09:00
        lamp age: 100 to 101 hours
        2 images of control: c1, c2
        2 images of drug: d1, d2

      Groups that the sets connect: control + drug

      control vs drug: compare within set 1 (2 vs 2 images)

    Summary
      GFP: no warnings
      BF: no warnings

    """
  result = inputs(two_channels).run("--tolerance 'Power mW'=0.10 --tolerance exposure_ms=1%")
  expect result == CommandResult { stdout: expected }
}

test "a stray is only said to differ in the settings that don't all match" with scenarios {
  records = """
    image,channel,time,exposure_ms,power_mw,lamp_hours
    c1,GFP,2026-03-02 09:00,200,5.00,100
    c2,GFP,2026-03-02 09:10,200.002,4.97,101
    d1,GFP,2026-03-02 09:20,199.998,5.03,101
    d2,GFP,2026-03-02 09:30,200,5.01,102
    d3,GFP,2026-03-02 09:40,200.001,5.18,102
    """
  expected = """
    Channel GFP
      Lamp age is read from the counter, and may vary by 50 hours in a set.
      exposure_ms may vary by 0.01 in a set.
      power_mw may vary by 0.2 in a set.

      Set 1
        exposure_ms: 199.998 to 200.002
        power_mw: 4.97 to 5.03
        lamp or service: after "lamp replaced" (2026-01-12)
        session: 2026-03-02 09:00
        lamp age: 100 to 102 hours
        2 images of control: c1, c2
        2 images of drug: d1, d2

      Set 2
        exposure_ms: 200.001
        power_mw: 5.18
        lamp or service: after "lamp replaced" (2026-01-12)
        session: 2026-03-02 09:00
        lamp age: 102 hours
        1 image of drug: d3

      Stray images
        d3 (drug): in set 2, apart from set 1
          power_mw: 5.18 vs 4.97 to 5.03

      Groups that the sets connect: control + drug

      control vs drug: compare within set 1 (2 vs 2 images)

    Summary
      GFP: 0 of 1 comparison flagged, 1 stray image

    """
  result = inputs(records, third_drug).run("--tolerance exposure_ms=0.01 --tolerance power_mw=0.2")
  expect result == CommandResult { exit_code: 1, stdout: expected }
}

test "a setting's values are given as a range, and then the others" with scenarios {
  records = """
    image,channel,time,power_mw,lamp_hours
    c1,GFP,2026-03-02 09:00,off,100
    c2,GFP,2026-03-02 09:10,5.03,100
    c3,GFP,2026-03-02 09:20,4.97,100
    d1,GFP,2026-03-02 09:30,10.1,100
    d2,GFP,2026-03-02 09:40,9.9,100
    """
  expected = """
    Channel GFP
      Lamp age is read from the counter, and may vary by 50 hours in a set.
      power_mw may vary by 5% in a set.

      Set 1
        power_mw: off
        lamp or service: after "lamp replaced" (2026-01-12)
        session: 2026-03-02 09:00
        lamp age: 100 hours
        1 image of control: c1

      Set 2
        power_mw: 4.97 to 5.03
        lamp or service: after "lamp replaced" (2026-01-12)
        session: 2026-03-02 09:00
        lamp age: 100 hours
        2 images of control: c2, c3

      Set 3
        power_mw: 9.9 to 10.1
        lamp or service: after "lamp replaced" (2026-01-12)
        session: 2026-03-02 09:00
        lamp age: 100 hours
        2 images of drug: d1, d2

      Stray images
        c1 (control): in set 1, apart from set 2
          power_mw: off vs 4.97 to 5.03

      Groups that the sets connect: control | drug

      control vs drug: NO FAIR BASIS, since no set contains both groups
        power_mw tracks the treatment
          control: 4.97 to 5.03, off
          drug: 9.9 to 10.1

    Summary
      GFP: 1 of 1 comparison flagged, 1 stray image; groups differ in power_mw

    """
  result = inputs(records, "{two_each}c3,control\n").run("--tolerance power_mw=5%")
  expect result == CommandResult { exit_code: 1, stdout: expected }
}

test "two sets differ by their lowest and highest values, whenever those were taken"
    with scenarios {
  records = """
    image,channel,time,power,lamp_hours
    c1,GFP,2026-03-02 09:00,5.1,100
    c2,GFP,2026-03-02 09:10,5,101
    d1,GFP,2026-03-02 09:20,5.12,102
    d2,GFP,2026-03-02 09:30,5.1,103
    d3,GFP,2026-03-02 09:40,5.25,104
    """
  result = inputs(records, third_drug).run("--tolerance power=0.2")
  expect result.stdout.contains("      power: 5.25 vs 5 to 5.12\n")
}

test "values that aren't numbers are given in the order taken" with scenarios {
  records = """
    image,channel,time,power
    c1,GFP,2026-03-02 09:20,auto
    c2,GFP,2026-03-02 09:10,off
    c3,GFP,2026-03-02 09:30,off
    d1,GFP,2026-03-02 09:00,5.0
    """
  groups = "image,group\nc1,control\nc2,control\nc3,control\nd1,drug\n"
  result = inputs(records, groups).run("--tolerance power=1")
  expect result.stdout.contains("control: off, auto\n      drug: 5\n")
}

test "a drift is cut at its widest gap, and a tie keeps the lower pair" with scenarios {
  records = """
    image,channel,time,power_mw,lamp_hours
    c1,GFP,2026-03-02 09:00,5.0,100
    c2,GFP,2026-03-02 09:10,5.15,101
    d1,GFP,2026-03-02 09:20,5.2,102
    d2,GFP,2026-03-02 09:30,5.3,103
    c1,DAPI,2026-03-02 09:00,5.0,100
    c2,DAPI,2026-03-02 09:10,5.4,101
    d1,DAPI,2026-03-02 09:20,5.2,102
    d2,DAPI,2026-03-02 09:30,5.2,103
    """
  expected = """
    image,channel,group,set,problem
    c1,GFP,control,1,stray
    c2,GFP,control,2,
    d1,GFP,drug,2,
    d2,GFP,drug,2,
    c1,DAPI,control,1,
    d1,DAPI,drug,1,
    d2,DAPI,drug,1,
    c2,DAPI,control,2,stray

    """
  result = inputs(records).run("--tolerance power_mw=0.2 --csv")
  expect result == CommandResult { exit_code: 1, stdout: expected }
}

test "images from another lamp age don't split a set" with scenarios {
  records = """
    image,channel,time,power_mw,lamp_hours
    c1,GFP,2026-03-02 09:00,1.05,10
    d1,GFP,2026-03-02 10:00,1.12,11
    c2,GFP,2026-04-20 09:00,1.0,200
    d2,GFP,2026-04-20 10:00,1.0,201
    """
  expected = """
    image,channel,group,set,problem
    c1,GFP,control,1,
    d1,GFP,drug,1,
    c2,GFP,control,2,
    d2,GFP,drug,2,

    """
  result = inputs(records).run("--tolerance power_mw=0.1 --csv")
  expect result == CommandResult { stdout: expected }
}

test "negative numbers and decimal commas are compared exactly" with scenarios {
  records = """
    image;channel;time;sensor_temp;lamp_hours
    c1;GFP;2026-03-02 09:00;-20;100
    d1;GFP;2026-03-02 10:00;-20,2;101
    d2;GFP;2026-03-02 11:00;NA;102
    c2;GFP;2026-03-11 09:00;-20;5
    d3;GFP;2026-03-11 10:00;-20.20000000000000001;6
    """
  expected = """
    image,channel,group,set,problem
    c1,GFP,control,1,
    d1,GFP,drug,1,
    c2,GFP,control,2,stray
    d3,GFP,drug,3,stray
    d2,GFP,drug,,no sensor_temp recorded

    """
  log = "{old_lamp}2026-03-09,lamp replaced\n"
  result = inputs(records, third_drug, log).run("--tolerance sensor_temp=1% --csv")
  expect result == CommandResult { exit_code: 1, stdout: expected }
}

fn problem_with(options: Str) -> Text {
  result = inputs(two_channels).run(options)
  expect (result.exit_code, result.stdout) == (2, "")
  result.stderr.trim_prefix("scopecheck: --tolerance: ").trim()
}

test "only a setting can have a tolerance" with scenarios {
  name = each("lamp_hours", "session", "time", "group", "gain")
  expect problem_with("--tolerance {name}=5") == "the records have no setting called {name}"
}

test "a mistake in a tolerance names the column" with scenarios {
  (options, problem) = each(
    ("--tolerance 'Power mW=2%' --tolerance power_mw=0.1", "has two tolerances"),
    ("--tolerance power_mw=0.1 --ignore 'Power mW'", "is also ignored"),
    ("--tolerance power_mw", "needs an amount"),
    ("--tolerance power_mw=101%", "needs an amount"),
  )
  expect problem_with(options).starts_with("power_mw {problem}")
}

test "05, -0 and a decimal comma only match other spellings under a tolerance" with scenarios {
  records = """
    image;channel;time;gain;power
    a;GFP;2026-03-02 09:00;5;
    b;GFP;2026-03-02 09:01;5.0;
    c;GFP;2026-03-02 09:02;05;
    d;GFP;2026-03-02 09:03;.5;
    e;GFP;2026-03-02 09:04;0.50;
    f;GFP;2026-03-02 09:05;0,5;
    g;GFP;2026-03-02 09:06;0;
    h;GFP;2026-03-02 09:07;-0.0;
    a;DAPI;2026-03-02 09:00;;5
    b;DAPI;2026-03-02 09:01;;5.0
    c;DAPI;2026-03-02 09:02;;05
    d;DAPI;2026-03-02 09:03;;.5
    e;DAPI;2026-03-02 09:04;;0.50
    f;DAPI;2026-03-02 09:05;;0,5
    g;DAPI;2026-03-02 09:06;;0
    h;DAPI;2026-03-02 09:07;;-0.0
    """
  expected = """
    image,channel,group,set,problem
    a,GFP,ctl,1,
    b,GFP,trt,1,
    c,GFP,ctl,2,stray
    d,GFP,ctl,3,
    e,GFP,trt,3,
    f,GFP,trt,4,stray
    g,GFP,ctl,5,stray
    h,GFP,trt,6,stray
    a,DAPI,ctl,1,
    b,DAPI,trt,1,
    c,DAPI,ctl,1,
    d,DAPI,ctl,2,
    e,DAPI,trt,2,
    f,DAPI,trt,2,
    g,DAPI,ctl,3,
    h,DAPI,trt,3,

    """
  groups = "image,group\na,ctl\nb,trt\nc,ctl\nd,ctl\ne,trt\nf,trt\ng,ctl\nh,trt\n"
  result = Inputs { records: [records], groups }.run("--tolerance power=0 --csv")
  expect result == CommandResult { exit_code: 1, stdout: expected }
}
