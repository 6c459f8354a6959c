// Small experiments for the generator to draw, and the files and options that stand for them.
import ../helpers { Either, Few, When }
import ./harness { Inputs }

// Where a day and a minute share an end, the rules don't say which of them a change is placed by.
// findings.tests tries those times.
type Time = When where it.hour is not :first_minute | :last_minute | :last_second

type Measured = Int where 0 <= it <= 4

data Exposure {
  when: Time,
  gain: Either,
  zoom: Either,
  power: Measured,
  heat: Measured,
  session: Either,
  hours: Few,
}

data Image { group: Few, red: Exposure, green: Exposure }
type Images = List<Image> where it.size <= 10

// Most images have to be whole, or there'd be no sets, so flaws are drawn apart from them.
type Flaw = no_group | no_record | no_time | no_gain | no_session | no_hours | repeated | disputed
type Flaws = List<(u8, Flaw)> where it.size <= 2

// Images that the groups file doesn't name. One number may be drawn for several records.
type Foreign = List<(Few, Color, Exposure)> where it.size <= 3
type Color = red | green | blue

// `cells` has an entry's part, event and details.
pub table Wording | cells: Str            | divides: Bool | is_lamp: Bool {
  lamp            | ",Replaced bulb,"     | true          | true
  lamp_note       | ",note: new lamp,"    | true          | true
  lamp_in_part    | "new burner,service," | true          | true
  lamp_in_details | ",note,lamp swapped"  | true          | true
  service         | ",lamp aligned,"      | true          | false
  note            | ",Note: no oil,"      | false         | false
  scattered_words | "lamp,note,new oil"   | false         | false
}

type Entries = List<(Time, Wording)> where it.size <= 3
pub type Counter = absent | steady | jumpy

pub data Plan {
  // The first two images are of groups 0 and 1, so that there's always something to compare.
  first: Image,
  second: Image,
  others: Images,
  flaws: Flaws,
  foreign: Foreign,
  log: Entries,
  counter: Counter,
  has_green: Bool,
  has_sessions: Bool,
  is_gain_steady: Bool,
  ignores_zoom: Bool,
  splits_sessions: Bool,
  only_mine: Bool,
  control: Either?,
  lamp_hours: Few,
  lamp_days: Few,

  // These two settings only vary if they have a tolerance.
  power_tolerance: Few?,
  heat_tolerance: Few?,
}

// A row of the records. What's none is left blank.
pub data Row {
  image: Int,
  channel: Text,
  when: When?,
  gain: Int?,
  zoom: Int,
  power: Int,
  heat: Int,
  session: Int?,
  hours: Int?,
}

pub fn Plan.images(self) -> List<Image> {
  [Image { ..@first, group: 0 }, Image { ..@second, group: 1 }] + @others
}

// Other people's images are numbered after the named ones.
pub fn Plan.foreign_images(self) -> List<Int> {
  Set.of(@foreign.map(each => @images().size + each.0)).keys()
}

// Has groups 0 and 1 take the same images, and may then add one more.
pub fn Plan.balanced(self, has_extra: Bool) -> Plan {
  twins = @others.first_items(2)
    .flat_map(each => { [Image { ..each, group: 0 }, Image { ..each, group: 1 }] })

  others = if has_extra { twins + [@second] } else { twins }
  flaws: Flaws = if has_extra { [] } else { @flaws }
  foreign: Foreign = if @only_mine { @foreign } else { [] }
  Plan { ..self, second: @first, others, flaws, foreign }
}

// Makes all the images alike, apart from their measured settings and their counters.
pub fn Plan.drifting(self, power_tolerance: Few, heat_tolerance: Few) -> Plan {
  var plan = Plan { ..self, power_tolerance, heat_tolerance, log: [], counter: :jumpy }
  plan.is_gain_steady = true
  plan.ignores_zoom = true
  plan.splits_sessions = false
  plan.second.red.when = @first.red.when
  for edit image in plan.others { image.red.when = @first.red.when }
  for edit record in plan.foreign { record.2.when = @first.red.when }
  plan
}

// The first two images have no flaws.
fn Plan.has(self, image: Int, flaw: Flaw) -> Bool {
  image >= 2 and @flaws.any(each => each.1 == flaw and Int(each.0) % @others.size == image - 2)
}

pub fn Plan.group(self, image: Int) -> Int? {
  images = @images()
  named = try images.get(image)
  if @has(image, :no_group) { none } else { Int(named.group) }
}

pub fn Plan.channels(self) -> List<Text> {
  if @has_green { ["red", "green"] } else { ["red"] }
}

// The flaws in a record are all in the red channel.
pub fn Plan.rows(self) -> List<Row> {
  var rows = List<Row>()
  for index, image in @images() {
    if @has_green { rows.push(@row(index, "green", image.green)) }
    if @has(index, :no_record) { continue }

    var red = @row(index, "red", image.red)
    if @has(index, :no_time) { red.when = none }
    if @has(index, :no_gain) { red.gain = none }
    if @has(index, :no_session) { red.session = none }
    if @has(index, :no_hours) { red.hours = none }
    rows.push(red)
    if @has(index, :repeated) { rows.push(red) }
    if @has(index, :disputed) { rows.push(Row { ..red, gain: 7 }) }
  }

  for (number, color, taken) in @foreign {
    rows.push(@row(@images().size + number, color.name, taken))
  }

  rows
}

fn Plan.row(self, image: Int, channel: Str, taken: Exposure) -> Row {
  Row {
    image,
    channel,
    when: taken.when,
    gain: if @is_gain_steady { 1 } else { Int(taken.gain) },
    zoom: taken.zoom,
    power: if @power_tolerance is none { 1 } else { taken.power },
    heat: if @heat_tolerance is none { 1 } else { taken.heat },
    session: if @has_sessions { Int(taken.session) } else { none },
    hours: match @counter {
      :absent => none
      :steady => Int(taken.when.day)
      :jumpy => Int(taken.when.day) + taken.hours
    },
  }
}

fn cell(number: Int?) -> Text {
  if number is some(value) { "{value}" } else { "" }
}

pub fn Plan.inputs(self) -> Inputs {
  var records = "image,channel,time,gain,zoom,power,heat,session,lamp_hours\n"
  for row in @rows() {
    numbers =
      [row.gain, row.zoom, row.power, row.heat, row.session, row.hours].map(number => cell(number))
    records.add("i{row.image},{row.channel},{row.when?.text() else ""},{numbers.join(",")}\n")
  }

  var groups = "image,group\n", log = "date,part,event,details\n"
  for image in 0..@images().size {
    groups.add("i{image},{if @group(image) is some(group) { "g{group}" } else { "" }}\n")
  }

  for (when, wording) in @log { log.add("{when.text()},{wording.cells}\n") }

  Inputs { records: [records], groups, log }
}

pub fn Plan.options(self) -> Text {
  var line = "--lamp-hours {@lamp_hours} --lamp-days {@lamp_days}"
  if @ignores_zoom { line.add(" --ignore zoom") }
  if @splits_sessions { line.add(" --split-sessions") }
  if @only_mine { line.add(" --only-mine") }
  if @control is some(group) { line.add(" --control g{group}") }
  if @power_tolerance is some(amount) { line.add(" --tolerance power={amount}") }
  if @heat_tolerance is some(amount) { line.add(" --tolerance heat={amount}") }
  line
}
