import ./helpers { When, experiment_of }

const usual = Criteria { lamp_hours: 50h, lamp_days: 720h, splits_sessions: false }

fn set_names(found: Findings) -> List<Text> {
  found.sets.map(set => set.shots.map(shot => shot.image).join(" "))
}

test "a lamp change parts images that are otherwise alike, in every channel" {
  study = experiment_of(
    """
      image,group,channel,time,gain
      a,control,GFP,2026-03-09 11:59,1
      a,control,DAPI,2026-03-09 11:59,1
      b,treated,GFP,2026-03-09 12:00,1
      b,treated,DAPI,2026-03-09 12:01,1
      c,treated,GFP,2026-03-09 12:01,1
      """,
    "2026-03-09 12:00,lamp change",
  )
  found = check(study, usual)
  expect found.map(each => set_names(each)) == [["a", "c"], ["a", "b"]]
  expect found.map(each => each.lacking.map(lack => lack.image)) == [["b"], ["c"]]
}

test "lamp age goes by the counter in a channel that has one, and by the calendar otherwise" {
  study = experiment_of("""
    image,group,channel,date,gain,lamp_hours
    a,control,GFP,2026-03-01,1,10
    b,treated,GFP,2026-03-02,1,70
    c,treated,GFP,2026-05-01,1,75
    a,control,DIC,2026-03-01,1,
    b,treated,DIC,2026-03-02,1,
    c,treated,DIC,2026-05-01,1,
    """)
  expect check(study, usual).map(each => set_names(each)) == [["a", "b c"], ["a b", "c"]]
}

type Hours = Int where 0 <= it <= 4

// An image in one of two channels. One that isn't `ours` has no group.
data Taken { when: When, is_red: Bool, hours: Hours, is_ours: Bool }

test "two images never share a set if the later one has the lower counter" (
  images: List<Taken>,
  logged: (When, Bool)?,
) {
  var rows = "image,group,channel,time,gain,lamp_hours\nx,x,DIC,,1,\ny,y,DIC,,1,\n"
  for index, each in images {
    (group, channel) = (if each.is_ours { "x" } else { "" }, if each.is_red { "R" } else { "G" })
    rows.add("{index},{group},{channel},{each.when.text()},1,{each.hours}\n")
  }

  entry = if logged is some((when, is_lamp)) {
    "{when.text()},{if is_lamp { "new lamp" } else { "oiled" }}"
  } else {
    ""
  }

  for found in check(experiment_of(rows, entry), usual) {
    for set in found.sets {
      members = set.shots.map(shot => images[shot.image.to_int() else panic("it's numbered")])
      expect members.all(a => members.all(b => not a.when.is_before(b.when) or a.hours <= b.hours))
    }
  }
}
