// Which entries of the log part the images.
import server/scenarios { CommandResult }
import ./harness { Inputs }

test "a lamp change in the log's details parts the images, and is quoted" with scenarios {
  expected = """
    Channel GFP
      Lamp age counts from the last lamp change, or else the first image, and may vary by 30 days in
          a set.

      Set 1
        gain: 1
        lamp or service: before "lamp replaced" (2026-03-02 09:30)
        session: 2026-03-02 09:00
        lamp age: 0 days
        1 image of ctl: a

      Set 2
        gain: 1
        lamp or service: after "lamp replaced" (2026-03-02 09:30)
        session: 2026-03-02 09:00
        lamp age: 0 days
        1 image of trt: b

      Groups that the sets connect: ctl | trt

      ctl vs trt: NO FAIR BASIS, since no set contains both groups
        lamp or service tracks the treatment
          ctl: before "lamp replaced" (2026-03-02 09:30)
          trt: after "lamp replaced" (2026-03-02 09:30)

    Summary
      GFP: 1 of 1 comparison flagged; groups differ in lamp or service

    """
  inputs = Inputs { log: "date,event,details,by\n2026-03-02 09:30,note,lamp replaced,Lee\n" }
  expect inputs.run() == CommandResult { exit_code: 1, stdout: expected }
}

test "a note about an amplifier doesn't explain a drop in the counter" with scenarios {
  records = """
    image,channel,time,gain,lamp_hours
    x,GFP,2026-03-02 09:00,1,100
    y,GFP,2026-03-09 09:00,1,2
    a,DAPI,2026-03-04 09:00,1,
    b,DAPI,2026-03-09 09:00,1,
    c,DAPI,2026-03-04 09:10,1,
    d,DAPI,2026-03-09 09:10,1,
    """
  expected = """
    The lamp's counter went back between 2026-03-02 09:00 and 2026-03-09 09:00. That counts as a
        lamp change, though the log has none there.

    Channel DAPI
      Lamp age counts from the last lamp change, or else the first image, and may vary by 30 days in
          a set.

      Set 1
        gain: 1
        lamp or service: after "unlogged lamp change" (between 2026-03-02 09:00 and 2026-03-09
            09:00)
        session: 2026-03-09 09:00
        lamp age: 7 days
        1 image of ctl: b
        1 image of trt: d

      Lacking data
        could have been taken before or after "unlogged lamp change" (between 2026-03-02 09:00 and
            2026-03-09 09:00): a, c

      Groups that the sets connect: ctl + trt

      ctl vs trt: compare within set 1 (1 vs 1 image)

    Summary
      DAPI: 0 of 1 comparison flagged, 2 images lacking data
      Left out: 2 images that the groups file doesn't name

    """
  inputs = Inputs {
    records: [records],
    groups: "image,group\na,ctl\nb,ctl\nc,trt\nd,trt\n",
    log: "date,event\n2026-03-03,note: new {each("MultiClamp ", "")}amplifier\n",
  }

  expect inputs.run("--only-mine") == CommandResult { exit_code: 1, stdout: expected }
}

test "only the notes that are about a new lamp part the images" with scenarios {
  records = """
    image,channel,time,gain
    a,GFP,2026-03-02 09:00,1
    b,GFP,2026-03-02 10:00,1
    c,GFP,2026-03-02 11:00,1
    d,GFP,2026-03-02 12:00,1
    e,GFP,2026-03-02 13:00,1
    image,GFP,2026-03-02 14:00,1
    """
  log = """
    date,event,part,by
    2026-03-02 09:10,note: pCLAMP installed,,
    2026-03-02 09:20,note: lamp checked by Dr Chang,,
    2026-03-02 09:30,note: checked,lamp,Dr Newman
    2026-03-02 09:40,note,new patchclamp rig,
    2026-03-02 10:30,note: new arclamp,,
    2026-03-02 12:30,note,bulb exchanged,Chang
    """
  expected = """
    image,channel,group,set,problem
    a,GFP,ctl,1,
    b,GFP,trt,1,
    c,GFP,ctl,2,
    d,GFP,trt,2,
    e,GFP,ctl,3,
    image,GFP,trt,3,

    """
  groups = "image,group\na,ctl\nb,trt\nc,ctl\nd,trt\ne,ctl\nimage,trt\n"
  expect Inputs { records: [records], groups, log }.run("--csv")
    == CommandResult { stdout: expected }
}
