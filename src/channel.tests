import ./helpers { experiment_of }

test "an image that can't be placed is listed with the reason" {
  study = experiment_of(
    """
      image,group,channel,time,gain,laser,lamp_hours
      whole,control,GFP,2026-03-02 09:00,1,,10
      whole,control,GFP,2026-03-02 09:00,1.0,,10
      foreign,,GFP,2026-03-02 09:00,1,20,10
      foreign,,Cy5,2026-03-02 09:00,1,20,10
      other_color,treated,DAPI,2026-03-02 09:00,1,5,10
      twice,treated,GFP,2026-03-02 09:00,1,,10
      twice,treated,GFP,2026-03-02 09:00,2,,10
      no_gain,treated,GFP,2026-03-02 09:00,unknown,,10
      no_time,treated,GFP,,1,,10
      odd_time,treated,GFP,Monday,1,,10
      no_hours,treated,GFP,2026-03-02 09:00,1,,
      odd_hours,treated,GFP,2026-03-02 09:00,1,,old
      that_day,treated,GFP,2026-03-09 09:00,1,,10
      """,
    "2026-03-09,lamp change",
  )
  green = Channel.of(study, "GFP")
  expect study.channels.keys() == ["GFP", "DAPI"]
  expect green.columns.settings == ["gain"]
  expect green.shots.map(shot => shot.image) == ["whole"]
  expect green.lacking == [
    Lacking { image: "foreign", reason: :no_group },
    Lacking { image: "other_color", reason: :no_record },
    Lacking { image: "twice", reason: :records_disagree },
    Lacking { image: "no_gain", reason: :missing("gain") },
    Lacking { image: "no_time", reason: :missing("time") },
    Lacking { image: "odd_time", reason: :unreadable("time", "Monday") },
    Lacking { image: "no_hours", reason: :missing("lamp_hours") },
    Lacking { image: "odd_hours", reason: :unreadable("lamp_hours", "old") },
    Lacking { image: "that_day", reason: :during_event(`"lamp change" (2026-03-09)`) },
  ]
}

test "records with no settings at all don't pass for matching ones" {
  study = experiment_of("image,group,channel,date\na,x,GFP,2026-03-02\nb,y,GFP,2026-03-02")
  expect Channel.of(study, "GFP").lacking.map(each => each.reason) == [:no_settings, :no_settings]
}

test "sessions and lamp ages that aren't recorded come from the times" {
  study = experiment_of(
    """
      image,group,channel,time,gain
      late,control,GFP,2026-03-02 23:00,1
      later,treated,GFP,2026-03-03 03:00,1
      morning,control,GFP,2026-03-03 07:01,1
      new_lamp,treated,GFP,2026-03-11,1
      """,
    "2026-03-09,lamp change\n2026-03-10,lamp aligned",
  )
  shots = Channel.of(study, "GFP").shots
  expect shots.map(shot => shot.session)
    == ["2026-03-02 23:00", "2026-03-02 23:00", "2026-03-03 07:01", "2026-03-11 00:00"]
  expect shots.map(shot => shot.lamp_age) == [0s, 4h, 8h + 1m, 48h]
}
