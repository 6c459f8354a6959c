// What the report says of sets, strays, images that lack data and comparisons.
import server/scenarios { CommandResult }
import ./harness { Inputs, fair, refusal, with_groups }

test "a fair experiment gets no warning" with scenarios {
  expected = """
    Channel GFP
      Lamp age is read from the counter, and may vary by 50 hours in a set.

      Set 1
        exposure: 200
        lamp or service: after "lamp change" (2026-02-01)
        session: 2026-03-02 09:00 (2 images), 2026-03-04 09:00 (2 images)
        lamp age: 120 to 130.5 hours
        2 images of control: c1, c2
        2 images of treated: t1, t2

      Groups that the sets connect: control + treated

      control vs treated: compare within set 1 (2 vs 2 images)

    Summary
      GFP: no warnings

    """
  expect with_groups(fair).run() == CommandResult { stdout: expected }
}

test "a lamp change between the groups leaves no fair basis" with scenarios {
  changes = ["2026-03-02 09:15", "2026-03-03", "2026-03-04 09:15"].map(at => "{at},new lamp\n")
  result = with_groups(fair, log: "date,event\n{changes.join("")}").run()
  expect result.exit_code == 1
  expect result.stdout.contains("Groups that the sets connect: control | treated\n")
  expect result.stdout.contains("control vs treated: NO FAIR BASIS")
  expect result.stdout.contains("GFP: 1 of 1 comparison flagged")
}

test "a group with no usable image is still compared" with scenarios {
  with_sham = with_groups("{fair}\ns1,sham,GFP,,200,131\n")
  expect with_sham.run().stdout.contains("GFP: 2 of 3 comparisons flagged")
  expect with_sham.run().stdout.contains("Every image of sham lacks data.")
  expect with_sham.run("--control control").stdout.contains("GFP: 1 of 2 comparisons flagged")
  expect with_sham.run("--control Sham") == refusal("--control: there's no group called Sham")
}

test "a stray image is shown with what sets it apart" with scenarios {
  expected = """
      Stray images
        t3 (treated): in set 2, apart from set 1
          exposure: 250 vs 200
          lamp age: 171 hours vs 120 to 130.5 hours
    """
  result = with_groups("{fair}\nt3,treated,GFP,2026-03-20 09:00,250,171\n").run()
  expect result.exit_code == 1
  expect result.stdout.contains(expected)
  expect result.stdout.contains("GFP: 0 of 1 comparison flagged, 1 stray image\n")
}

test "groups from different sessions get a warning, though they share a set" with scenarios {
  expected = """
      control vs treated: compare within set 1 (2 vs 2 images)
        session tracks the treatment
          control: 2026-03-02 09:00
          treated: 2026-03-04 09:00

    Summary
      GFP: 0 of 1 comparison flagged; groups differ in session
    """
  swapped = fair.replace("t1,treated", "t1,control").replace("c2,control", "c2,treated")
  result = with_groups(swapped).run()
  expect result.exit_code == 1
  expect result.stdout.contains(expected)
}

test "a flagged comparison is explained even if no one setting tracks the treatment"
    with scenarios {
  crossed = """
    image,group,channel,date,gain,zoom
    a,control,GFP,2026-03-02,1,1
    b,control,GFP,2026-03-02,2,2
    c,treated,GFP,2026-03-02,1,2
    d,treated,GFP,2026-03-02,2,1
    """
  result = with_groups(crossed).run()
  expect result.stdout.contains("set 1 and set 2, which differ in\n      zoom: 1 vs 2\n")
}

test "a lamp change that nobody logged still divides the images" with scenarios {
  report_text = with_groups(fair.replace("130.5", "0.5")).run("--lamp-hours 1000").stdout
  expect report_text.starts_with(
    "The lamp's counter went back between 2026-03-04 09:00 and 2026-03-04 09:30."
  )
  expect report_text.contains("t2 (treated): in set 2, apart from set 1")
}

test "an image that lacks data is a warning, and its name can't disturb the terminal"
    with scenarios {
  result = with_groups("{fair}\nt\u{1b}3,treated,GFP,2026-03-04 09:40,,131\n").run()
  expect result.exit_code == 1
  expect result.stdout.contains("  Lacking data\n    no exposure recorded: t\u{fffd}3\n")
}

test "a setting that's blank throughout a channel is named" with scenarios {
  given = with_groups(
    "image,group,channel,date,gain,laser\na,x,DIC,2026-03-02,1,\nb,y,DIC,2026-03-02,1,NA"
  )
  expect given.run().exit_code == 0
  expect given.run().stdout.contains("  Never recorded here, so not compared: laser\n")
  expect not given.run("--ignore laser").stdout.contains("laser")
}

test "a stray is said to differ in lamp age, but not in a session that divides no sets"
    with scenarios {
  records = """
    image,channel,time,gain,lamp_hours
    a,GFP,2026-03-02 09:00,1,100
    b,GFP,2026-03-04 09:00,1,110
    c,GFP,2026-03-04 09:10,1,110
    d,GFP,2026-03-09 09:00,1,120.5
    """
  expected = """
    Channel GFP
      Lamp age is read from the counter, and may vary by 10 hours in a set.

      Set 1
        gain: 1
        lamp or service: none logged
        session: 2026-03-02 09:00 (1 image), 2026-03-04 09:00 (2 images)
        lamp age: 100 to 110 hours
        2 images of ctl: a, c
        1 image of trt: b

      Set 2
        gain: 1
        lamp or service: none logged
        session: 2026-03-09 09:00
        lamp age: 120.5 hours
        1 image of trt: d

      Stray images
        d (trt): in set 2, apart from set 1
          lamp age: 120.5 hours vs 100 to 110 hours

      Groups that the sets connect: ctl + trt

      ctl vs trt: compare within set 1 (2 vs 1 image)
        session partly tracks the treatment
          ctl: 2026-03-02 09:00 (1 image), 2026-03-04 09:00 (1 image)
          trt: 2026-03-04 09:00 (1 image), 2026-03-09 09:00 (1 image)
        lamp age partly tracks the treatment
          ctl: 100 to 110 hours
          trt: 110 to 120.5 hours

    Summary
      GFP: 0 of 1 comparison flagged, 1 stray image; groups differ in session, lamp age

    """
  groups = "image,group\na,ctl\nb,trt\nc,ctl\nd,trt\n"
  result = Inputs { records: [records], groups }.run("--lamp-hours 10")
  expect result == CommandResult { exit_code: 1, stdout: expected }
}

test "groups that only a third one connects have no fair basis" with scenarios {
  records = """
    image,channel,time,gain,lamp_hours
    a,GFP,2026-03-02 09:00,1,100
    b,GFP,2026-03-02 09:10,1,100
    c,GFP,2026-03-02 09:20,2,100
    d,GFP,2026-03-02 09:30,2,100
    """
  expected = """
    Channel GFP
      Lamp age is read from the counter, and may vary by 50 hours in a set.

      Set 1
        gain: 1
        lamp or service: none logged
        session: 2026-03-02 09:00
        lamp age: 100 hours
        1 image of ctl: a
        1 image of low: b

      Set 2
        gain: 2
        lamp or service: none logged
        session: 2026-03-02 09:00
        lamp age: 100 hours
        1 image of low: c
        1 image of high: d

      Groups that the sets connect: ctl + low + high

      ctl vs low: compare within set 1 (1 vs 1 image)
        gain partly tracks the treatment
          ctl: 1
          low: 1 (1 image), 2 (1 image)

      ctl vs high: NO FAIR BASIS, since no set contains both groups
        They're connected only through other groups.
        gain tracks the treatment
          ctl: 1
          high: 2

    Summary
      GFP: 1 of 2 comparisons flagged; groups differ in gain

    """
  groups = "image,group\na,ctl\nb,low\nc,low\nd,high\n"
  result = Inputs { records: [records], groups }.run("--control ctl")
  expect result == CommandResult { exit_code: 1, stdout: expected }
}

test "a stray is shown with each setting that sets it apart" with scenarios {
  records = """
    image,channel,time,gain,zoom,lamp_hours
    a,GFP,2026-03-02 09:00,1,1,100
    b,GFP,2026-03-02 09:10,1,2,100
    c,GFP,2026-03-02 09:20,2,2,100
    d,GFP,2026-03-02 09:30,2,1,100
    """
  expected = """
    Channel GFP
      Lamp age is read from the counter, and may vary by 50 hours in a set.

      Set 1
        gain: 1
        zoom: 1
        lamp or service: none logged
        session: 2026-03-02 09:00
        lamp age: 100 hours
        1 image of ctl: a

      Set 2
        gain: 1
        zoom: 2
        lamp or service: none logged
        session: 2026-03-02 09:00
        lamp age: 100 hours
        1 image of trt: b

      Set 3
        gain: 2
        zoom: 2
        lamp or service: none logged
        session: 2026-03-02 09:00
        lamp age: 100 hours
        1 image of ctl: c

      Set 4
        gain: 2
        zoom: 1
        lamp or service: none logged
        session: 2026-03-02 09:00
        lamp age: 100 hours
        1 image of trt: d

      Stray images
        c (ctl): in set 3, apart from set 1
          gain: 2 vs 1
          zoom: 2 vs 1
        d (trt): in set 4, apart from set 2
          gain: 2 vs 1
          zoom: 1 vs 2

      Groups that the sets connect: ctl | trt

      ctl vs trt: NO FAIR BASIS, since no set contains both groups
        Their main sets are set 1 and set 2, which differ in
          zoom: 1 vs 2

    Summary
      GFP: 1 of 1 comparison flagged, 2 stray images

    """
  groups = "image,group\na,ctl\nb,trt\nc,ctl\nd,trt\n"
  result = Inputs { records: [records], groups }.run()
  expect result == CommandResult { exit_code: 1, stdout: expected }
}
