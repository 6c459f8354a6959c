import ./helpers { When, at, experiment_of }

const usual = Criteria { lamp_hours: 50h, lamp_days: 720h, splits_sessions: false }

fn set_names(found: Findings) -> List<Text> {
  found.sets.map(set => set.shots.map(shot => shot.image).join(" "))
}

test "a lamp change parts images that are otherwise alike, in every channel" {
  study = experiment_of(
    """
      image,group,channel,time,gain
      a,control,GFP,2026-03-09 11:59,1
      a,control,DAPI,2026-03-09 11:59,1
      b,treated,GFP,2026-03-09 12:00,1
      b,treated,DAPI,2026-03-09 12:01,1
      c,treated,GFP,2026-03-09 12:01,1
      """,
    "2026-03-09 12:00,lamp change",
  )
  found = check(study, usual)
  expect found.map(each => set_names(each)) == [["a", "c"], ["a", "b"]]
  expect found.map(each => each.lacking.map(lack => lack.image)) == [["b"], ["c"]]
}

test "lamp age goes by the counter in a channel that has one, and by the calendar otherwise" {
  study = experiment_of("""
    image,group,channel,date,gain,lamp_hours
    a,control,GFP,2026-03-01,1,10
    b,treated,GFP,2026-03-02,1,70
    c,treated,GFP,2026-05-01,1,75
    a,control,DIC,2026-03-01,1,
    b,treated,DIC,2026-03-02,1,
    c,treated,DIC,2026-05-01,1,
    """)
  expect check(study, usual).map(each => set_names(each)) == [["a", "b c"], ["a b", "c"]]
}

type Hours = Int where 0 <= it <= 4

// An image in one of two channels. One that isn't `ours` has no group.
data Taken { when: When, is_red: Bool, hours: Hours, is_ours: Bool }

test "two images never share a set if the later one has the lower counter" (
  images: List<Taken>,
  logged: (When, Bool)?,
) {
  var rows = "image,group,channel,time,gain,lamp_hours\nx,x,DIC,,1,\ny,y,DIC,,1,\n"
  for index, each in images {
    (group, channel) = (if each.is_ours { "x" } else { "" }, if each.is_red { "R" } else { "G" })
    rows.add("{index},{group},{channel},{each.when.text()},1,{each.hours}\n")
  }

  entry = if logged is some((when, is_lamp)) {
    "{when.text()},{if is_lamp { "new lamp" } else { "oiled" }}"
  } else {
    ""
  }

  for found in check(experiment_of(rows, entry), usual) {
    for set in found.sets {
      members = set.shots.map(shot => images[shot.image.to_int() else panic("it's numbered")])
      expect members.all(a => members.all(b => not a.when.is_before(b.when) or a.hours <= b.hours))
    }
  }
}

test "the images of a day on which the lamp may have been changed are in no set" {
  study = experiment_of("""
    image,group,channel,date,gain,lamp_hours
    a,control,GFP,2026-03-01,1,20
    old_lamp,control,GFP,2026-03-02,1,21
    new_lamp,treated,GFP,2026-03-02,1,1
    b,treated,GFP,2026-03-03,1,2
    """)
  found = check(study, usual)[0]
  expect set_names(found) == ["a", "b"]
  expect found.lacking.map(each => each.image) == ["old_lamp", "new_lamp"]
}

// Changing a lamp takes more than a minute, so the images here are at least two minutes apart.
table Pause | length: Duration {
  short     | 2m + 1s
  long      | 8h
}

table Precision | unit: Duration | size: Size {
  day           | 24h            | 10
  minute        | 1m             | 16
  second        | 1s             | 19
}

// One lamp lights them all, but its counter isn't recorded for the last.
type Color = red | green | uncounted

// What really happened: a pause, in which the lamp burned for `burned` hours, and then an image.
data Step { pause: Pause, burned: Hours, color: Color, precision: Precision }
data Truth { color: Color, is_new_lamp: Bool, hours: Int, written: Text, from: Int, to: Int }

fn history(old_lamp: [Step], new_lamp: [Step]) -> List<Truth> {
  var now = at("2026-03-01").start, hours = 3, images = List<Truth>()
  for index, step in old_lamp + new_lamp {
    if index == old_lamp.size { hours = 0 }
    now += step.pause.length
    hours += step.burned
    unit = step.precision.unit.seconds()
    from = now.seconds() / unit * unit
    images.push(Truth {
      color: step.color,
      is_new_lamp: index >= old_lamp.size,
      hours,
      written: "{now}".first_bytes(step.precision.size),
      from,
      to: from + unit,
    })
  }

  images
}

// This knows when the lamp was really changed, and not how the checker looks for that.
test "once a counter shows an unlogged change, no set in any channel has both lamps" (
  old_lamp: List<Step>,
  new_lamp: List<Step>,
) {
  images = history(old_lamp, new_lamp)
  counted = images.filter(each => each.color is not :uncounted)
  is_shown = counted.any(a => {
    counted.any(b => a.color == b.color and a.to <= b.from and a.hours > b.hours)
  })

  if not is_shown { return }

  var rows = "image,group,channel,time,gain,lamp_hours\nx,x,DIC,,1,\ny,y,DIC,,1,\n"
  for index, each in images {
    hours = if each.color is :uncounted { "" } else { "{each.hours}" }
    rows.add("{index},x,{each.color.name},{each.written},1,{hours}\n")
  }

  for found in check(experiment_of(rows), usual) {
    for set in found.sets {
      members = set.shots.map(shot => images[shot.image.to_int() else panic("it's numbered")])
      expect members.all(each => each.is_new_lamp == members[0].is_new_lamp)
    }
  }
}

test "a day stays in doubt when another channel puts the change at its start" {
  study = experiment_of("""
    image,group,channel,time,gain,lamp_hours
    a,control,GFP,2026-03-01,1,20
    old_lamp,control,GFP,2026-03-02,1,21
    new_lamp,treated,GFP,2026-03-02 15:00,1,1
    c,,DAPI,2026-03-01,1,20
    d,,DAPI,2026-03-02,1,1
    """)
  expect set_names(check(study, usual)[0]) == ["a"]
}

// The other person's readings leave open whether the change was on March 2, March 5 or in between.
test "an image with no counter is in no set if the lamp may have been changed on its day" {
  day = each("2026-03-02", "2026-03-05")
  study = experiment_of("""
    image,group,channel,time,gain,lamp_hours
    old_lamp,,GFP,2026-03-02,1,200
    new_lamp,,GFP,2026-03-05,1,1
    before,control,DIC,2026-03-01 19:00,1,
    morning,control,DIC,{day} 08:00,1,
    evening,treated,DIC,{day} 19:00,1,
    after,treated,DIC,2026-03-06 08:00,1,
    """)
  expect set_names(check(study, usual)[0]) == ["before", "after"]
}

test "a change that another channel shows parts the two lamps' images from its day" {
  study = experiment_of("""
    image,group,channel,date,gain,lamp_hours
    a,,DAPI,2026-03-01,1,20
    b,,DAPI,2026-03-02,1,1
    old_lamp,control,GFP,2026-03-02,1,21
    new_lamp,treated,GFP,2026-03-02,1,1
    """)
  expect set_names(check(study, usual)[0]) == ["new_lamp"]
}

test "all channels' readings narrow the doubt about a day, whatever the order of the rows" {
  blue = "a,,DAPI,2026-03-02,1,20\nb,,DAPI,2026-03-05,1,1\n"
  red = "c,,Cy5,2026-03-02,1,24\nd,,Cy5,2026-03-05,1,3\n"
  study = experiment_of("""
    image,group,channel,date,gain,lamp_hours
    {each(blue + red, red + blue)}
    unsure,control,GFP,2026-03-02,1,1
    old_lamp,control,GFP,2026-03-02,1,2
    new_lamp,treated,GFP,2026-03-05,1,23
    unsure_too,treated,GFP,2026-03-05,1,24
    """)
  expect set_names(check(study, usual)[0]) == ["old_lamp", "new_lamp"]
}

test "a reading whose time of day is NA still shows a lamp change" {
  study = experiment_of("""
    image,group,channel,date,time,gain,lamp_hours
    a,control,GFP,2026-03-02,09:00,1,30
    other,,GFP,2026-03-04,NA,1,2
    b,treated,GFP,2026-03-20,09:00,1,40
    """)
  expect set_names(check(study, usual)[0]) == ["a", "b"]
}

test "a new clamp doesn't explain a drop in the lamp's counter" {
  study = experiment_of(
    """
      image,group,channel,time,gain,lamp_hours
      old_lamp,,GFP,2026-03-01 09:00,1,200
      new_lamp,,GFP,2026-03-09 09:00,1,1
      a,control,DIC,2026-03-03 09:00,1,
      b,treated,DIC,2026-03-08 09:00,1,
      """,
    "2026-03-02,Replaced stage clamp",
  )
  expect set_names(check(study, usual)[0]).is_empty()
}
