fn alone(event: Str) -> Kind { kind_of(event, [event]) }

table Subject  | text: Str        | is_lamp: Bool {
  lamp         | "Hg-lamp"        | true
  lamps        | "LAMPS"          | true
  arc_lamp     | "arclamp"        | true
  bulb         | "lightbulb"      | true
  both         | "clamp and lamp" | true
  clamp        | "stage Clamp"    | false
  patch_clamps | "(patch-clamps)" | false
  filter       | "filter"         | false
}

table Deed  | text: Str           | is_change: Bool {
  replaced  | "replaced"          | true
  exchanged | "Exchanged"         | true
  renewed   | "renewed"           | true
  put_back  | "reinstalled"       | true
  unchanged | "checked,unchanged" | false
  knew      | "Tom knew"          | false
  aligned   | "aligned"           | false
}

test "an entry is a lamp change when its words mean a lamp and a change" {
  (subject, deed) = (each(Subject.all), each(Deed.all))
  wording = each("{subject.text} {deed.text}", "{deed.text}: {subject.text}")
  is_meant = subject.is_lamp and deed.is_change
  note = "note: {wording}"
  expect alone(wording) == if is_meant { Kind.lamp_change(wording) } else { :service }
  expect alone(note) == if is_meant { Kind.lamp_change(note) } else { :note }
}

expect alone("Replaced Hg burner") is :lamp_change(_) and alone("lamp aligned") is :service

test "a word that begins in a misleading way is skipped whole, and no other is" {
  expect alone(each("lamp unchangednew", "new knewlamp", "bulb knewly-unchanging")) is :service
  expect alone(each("lamp unchanged/new", "knew-new lamp", "lamp blinknew")) is :lamp_change(_)
}
