// Compares the whole command with a slow model of the rules in README.md and NOTES.md, which calls
// none of the program's code. Times are in seconds.
import server/scenarios
import ../helpers { Few, When }
import ./plans { Plan }

data Event { from: Int, to: Int, is_lamp: Bool, shown_by: Drop? = none }

fn Event.overlaps(self, when: When) -> Bool { @from < when.to() and when.from() < @to }

// Whether the event may have come on the image's day, and the image's counter doesn't tell its
// side.
fn Event.leaves_in_doubt(self, when: When, hours: Int?) -> Bool {
  Drop { before, after } = @shown_by else return false
  day = When { ..when, hour: :whole_day }
  (before.when == day and not (hours is some(own) and own > after.hours))
    or (after.when == day and not (hours is some(own) and own < before.hours))
}

fn logged_events(plan: Plan) -> List<Event> {
  plan.log
    .filter(((_, wording)) => wording.divides)
    .map(((when, wording)) => Event { from: when.from(), to: when.to(), is_lamp: wording.is_lamp })
}

data Reading { channel: Text, when: When, hours: Int }
data Drop { before: Reading, after: Reading }

// Whether the log says that two readings are of one lamp.
fn are_one_lamp(plan: Plan, a: Reading, b: Reading) -> Bool {
  (from, to) = (min(a.when.from(), b.when.from()), max(a.when.to(), b.when.to()))
  a.channel == b.channel
    and not logged_events(plan).any(event => event.is_lamp and event.from < to and from < event.to)
}

// Finds the fewest changes that explain the drops, and gives each the two readings closest to it.
fn changes_in(drops: [Drop]) -> List<Drop> {
  first = drops.min_by(each => (each.after.when.from(), each.after.hours)) else return []
  unexplained = drops.filter(each => not each.before.when.is_before(first.after.when))
  next = unexplained.map(each => each.after.when.from()).min() else Int.max_value()
  last = drops
      .filter(each => each.after.when.from() < next)
      .max_by(each => (each.before.when.to(), each.before.hours))
    else panic("the first drop is among them")
  rest = drops.filter(each => each.after.when.from() >= next)
  [Drop { before: last.before, after: first.after }] + changes_in(rest)
}

fn unlogged_events(plan: Plan) -> List<Event> {
  readings = plan.rows().filter_map(row => {
    Reading { channel: row.channel, when: try row.when, hours: try row.hours }
  })

  drops = readings
    .flat_map(before => readings.map(after => Drop { before, after }))
    .filter(each => each.before.when.is_before(each.after.when))
    .filter(each => each.before.hours > each.after.hours)
    .filter(each => are_one_lamp(plan, each.before, each.after))

  var mixed_days = Set<Int>()
  for reading in readings {
    for change in changes_in(drops.filter(each => are_one_lamp(plan, each.after, reading))) {
      day = reading.when.day
      if (day == change.before.when.day and reading.hours <= change.after.hours)
          or (day == change.after.when.day and reading.hours >= change.before.hours) {
        mixed_days.add(day)
      }
    }
  }

  changes_in(drops).map(change => {
    (before, after) = (change.before.when, change.after.when)
    covers_before = before.hour is :whole_day and mixed_days.has(before.day)
    covers_after = after.hour is :whole_day and mixed_days.has(after.day)
    Event {
      from: if covers_before { before.from() } else { before.to() },
      to: if covers_after { after.to() } else { after.from() },
      is_lamp: true,
      shown_by: change,
    }
  })
}

// An image that has all its data in a channel.
data Placed {
  image: Int,
  group: Int,
  from: Int,
  gain: Int,
  zoom: Int,
  power: Int,
  heat: Int,
  period: Int,
  session: Int,
  age: Int,
}

// When each of the groups' images was taken, in any channel.
fn all_times(plan: Plan) -> List<Int> {
  plan.rows().filter(row => plan.group(row.image) is not none).filter_map(row => row.when?.from())
}

fn session_at(times: [Int], now: Int) -> Int {
  earlier = times.filter(time => now - 4 * 3600 <= time < now).min() else return now
  session_at(times, earlier)
}

fn placed(plan: Plan, events: [Event], channel: Str, image: Int) -> Placed? {
  rows = plan.rows().filter(row => row.image == image and row.channel == channel)
  row = try rows.first()
  when = try row.when
  if rows.any(other => other != row) or events.any(event => event.overlaps(when)) { return none }
  if events.any(event => event.leaves_in_doubt(when, row.hours)) { return none }

  times = all_times(plan)
  past = events.filter(event => event.to <= when.from())
  lamp_from = past.filter(event => event.is_lamp).max_by(event => event.to)?.from else times.min()
  Placed {
    image,
    group: try plan.group(image),
    from: when.from(),
    gain: try row.gain,
    zoom: if plan.ignores_zoom { 0 } else { row.zoom },
    power: row.power,
    heat: row.heat,
    period: past.size,
    session: if plan.has_sessions { try row.session } else { session_at(times, when.from()) },
    age: if plan.counter is :absent { when.from() - try lamp_from } else { try row.hours },
  }
}

fn age_limit(plan: Plan) -> Int {
  if plan.counter is :absent { plan.lamp_days * 86_400 } else { plan.lamp_hours }
}

fn are_alike(plan: Plan, a: Placed, b: Placed) -> Bool {
  (a.gain, a.zoom, a.period) == (b.gain, b.zoom, b.period)
    and (a.session == b.session or not plan.splits_sessions)
}

// What may vary within a set, in the order in which it's cut.
type Drifting = heat | power | age

fn Drifting.of_image(self, image: Placed) -> Int {
  match self {
    :heat => image.heat
    :power => image.power
    :age => image.age
  }
}

fn Drifting.limit(self, plan: Plan) -> Int {
  match self {
    :heat => plan.heat_tolerance else 0
    :power => plan.power_tolerance else 0
    :age => age_limit(plan)
  }
}

// Neighboring values are joined while they fit, the closest first.
fn cut(plan: Plan, images: [Placed], drifting: Drifting) -> List<List<Placed>> {
  levels = Set.of(images.map(each => drifting.of_image(each))).keys().sorted()
  var ranges = levels.map(level => (level, level))
  gaps = List.filled_by(levels.size - 1, index => (levels[index], levels[index + 1]))
  for (low, high) in gaps.sorted_by(gap => gap.1 - gap.0) {
    at = ranges.find_where(range => range.1 == low) else panic("a range ends at each open gap")
    expect ranges[at + 1].0 == high
    if ranges[at + 1].1 - ranges[at].0 <= drifting.limit(plan) {
      ranges[at].1 = ranges.remove(at + 1).1
    }
  }

  ranges.map(range => images.filter(each => range.0 <= drifting.of_image(each) <= range.1))
}

fn could_be_one(plan: Plan, first: [Placed], second: [Placed]) -> Bool {
  first.all(a => second.all(b => {
    Drifting.all.all(each => (each.of_image(a) - each.of_image(b)).abs() <= each.limit(plan))
  }))
}

// The images that are alike are cut by each thing that drifts. Each piece then joins the first set
// that it fits.
fn set_of(plan: Plan, images: [Placed], wanted: Placed) -> List<Placed> {
  var pieces: List<List<Placed>> = [images.filter(other => are_alike(plan, wanted, other))]
  for drifting in Drifting.all {
    pieces = pieces.flat_map(piece => cut(plan, piece, drifting))
  }

  var sets = List<List<Placed>>()
  for piece in pieces {
    if sets.find_where(set => could_be_one(plan, set, piece)) is some(at) {
      sets[at].extend(piece)
    } else {
      sets.push(piece)
    }
  }

  found = sets.first_where(set => set.has(wanted)) else panic("each image is in a piece")
  found.sorted_by(each => each.image)
}

// Returns the cells of the image's only row in the listing.
fn listed(listing: Str, image: Int, channel: Str) -> List<Text> {
  rows = listing.lines().filter(line => line.starts_with("i{image},{channel},"))
  expect rows.size == 1
  rows[0].split(',').map(cell => "{cell}")
}

// The images that aren't in the groups file, but are to be listed all the same.
fn listed_foreign(plan: Plan) -> List<Int> {
  if plan.only_mine { [] } else { plan.foreign_images() }
}

// Checks a channel's rows in the listing, and returns its sets in the order of their numbers.
fn checked_sets(plan: Plan, channel: Str, listing: Str) -> List<List<Placed>> {
  events = logged_events(plan) + unlogged_events(plan)
  found = List.filled_by(plan.images().size, image => placed(plan, events, channel, image))
  numbers = List.filled_by(found.size, image => listed(listing, image, channel)[3].to_int())
  expect numbers.map(number => number is none) == found.map(each => each is none)

  images = found.filter_map(each => each)
  sets = List.filled_by(numbers.filter_map(number => number).max() else 0, index => {
    images.filter(each => numbers[each.image] == index + 1)
  })

  for set in sets { expect set == set_of(plan, images, set[0]) }
  expect sets.filter_map(set => set.map(each => each.from).min()).is_sorted()
  sets
}

fn has_third_group(plan: Plan) -> Bool {
  List.filled_by(plan.images().size, image => plan.group(image)).has(2)
}

fn pairs(plan: Plan) -> List<(Int, Int)> {
  all: List<(Int, Int)> = if has_third_group(plan) { [(0, 1), (0, 2), (1, 2)] } else { [(0, 1)] }
  all.filter(pair => plan.control is none or plan.control == pair.0 or plan.control == pair.1)
}

fn count(set: [Placed], group: Int) -> Int { set.count(each => each.group == group) }

fn meet(sets: [List<Placed>], first: Int, second: Int) -> Bool {
  sets.any(set => count(set, first) > 0 and count(set, second) > 0)
}

fn verdict(sets: [List<Placed>], first: Int, second: Int) -> Text {
  var places = List<Text>()
  for index, set in sets {
    (ours, theirs) = (count(set, first), count(set, second))
    if ours > 0 and theirs > 0 {
      places.push("set {index + 1} ({ours} vs {theirs.with_noun("image", "images")})")
    }
  }

  if places.is_empty() { "NO FAIR BASIS" } else { "compare within {places.join(", ")}" }
}

fn is_shared(set: [Placed]) -> Bool { set.any(each => each.group != set[0].group) }

fn is_stray(sets: [List<Placed>], index: Int) -> Bool {
  group = sets[index][0].group
  if is_shared(sets[index]) { return false }
  if sets.any(set => is_shared(set) and count(set, group) > 0) { return true }

  size = sets[index].size
  sets[..index].any(set => count(set, group) >= size) or sets.any(set => count(set, group) > size)
}

fn connected(plan: Plan, sets: [List<Placed>]) -> Text {
  (a, b, c) = (meet(sets, 0, 1), meet(sets, 0, 2), meet(sets, 1, 2))
  if not has_third_group(plan) {
    return if a { "g0 + g1" } else { "g0 | g1" }
  }

  match (a, b, c) {
    (false, false, false) => "g0 | g1 | g2"
    (true, false, false) => "g0 + g1 | g2"
    (false, true, false) => "g0 + g2 | g1"
    (false, false, true) => "g0 | g1 + g2"
    else => "g0 + g1 + g2"
  }
}

// Repeats each group's values until there are as many of both, and pairs off all that it can.
fn tracking(ours: [Int], theirs: [Int], limit: Int) -> Text? {
  var unpaired = theirs.flat_map(value => List.filled(ours.size, value)).sorted()
  total = unpaired.size
  for value in ours.flat_map(value => List.filled(theirs.size, value)).sorted() {
    if unpaired.find_where(other => (other - value).abs() <= limit) is some(at) {
      unpaired.remove(at)
    }
  }

  if total == 0 or 2 * unpaired.size < total { return none }
  if unpaired.size == total { "tracks the treatment" } else { "partly tracks the treatment" }
}

const factor_names = ["gain", "zoom", "power", "heat", "lamp or service", "session", "lamp age"]

fn values(sets: [List<Placed>], group: Int, factor: Int) -> List<Int> {
  members = sets.flat_map(set => set.filter(each => each.group == group))
  members.map(
    each => [
      each.gain,
      each.zoom,
      each.power,
      each.heat,
      each.period,
      each.session,
      each.age,
    ][factor]
  )
}

fn tracked(plan: Plan, sets: [List<Placed>], first: Int, second: Int) -> List<Text> {
  var lines = List<Text>()
  for factor, name in factor_names {
    limit = match name {
      "power" => Drifting.power.limit(plan)
      "heat" => Drifting.heat.limit(plan)
      "lamp age" => age_limit(plan)
      else => 0
    }

    words = tracking(values(sets, first, factor), values(sets, second, factor), limit) else continue
    lines.push("{name} {words}")
  }

  lines
}

// Returns the report's paragraphs about a channel.
fn paragraphs(report: Str, channel: Str) -> List<Text> {
  part = report.split_text("Channel ").first_where(each => each.starts_with(channel))
    else panic("each channel is reported")
  part.split_text("\n\n").map(each => "{each.trim()}")
}

// Checks all that's said of a channel, and returns whether any of it is a warning.
fn check_channel(plan: Plan, channel: Str, listing: Str, report: Str) -> Bool {
  sets = checked_sets(plan, channel, listing)
  var warns = sets.sum(set => set.size) < plan.images().size
  for image in listed_foreign(plan) {
    expect listed(listing, image, channel)[2..] == ["", "", "not assigned to a group"]
    warns = true
  }

  for index, set in sets {
    problem = if is_stray(sets, index) { "stray" } else { "" }
    expect set.all(each => listed(listing, each.image, channel)[4] == problem)
    warns = warns or is_stray(sets, index)
  }

  said = paragraphs(report, channel)
  expect said.has("Groups that the sets connect: {connected(plan, sets)}")

  comparisons = said.filter(each => each.words().get(1) == "vs")
  expect comparisons.size == pairs(plan).size
  for index, (first, second) in pairs(plan) {
    unwrapped = comparisons[index].words().list().join(" ")
    expect unwrapped.starts_with("g{first} vs g{second}: {verdict(sets, first, second)}")

    expected = tracked(plan, sets, first, second)
    lines = comparisons[index].lines().map(line => "{line.trim()}")
    expect lines.filter(line => line.ends_with("treatment")) == expected
    warns = warns or not meet(sets, first, second) or expected.size > 0
  }

  expect report.contains("  {channel}: no warnings\n") == not warns
  warns
}

fn check_left_out(plan: Plan, report: Str) {
  left_out = if plan.only_mine { plan.foreign_images() } else { List<Int>() }
  words = report.replace(",", " ").words().map(word => "{word}")
  expect not left_out.any(image => words.has("i{image}"))

  if left_out.is_empty() {
    expect not report.contains("Left out")
  } else {
    counted = if left_out.size == 1 { "1 image" } else { "{left_out.size} images" }
    expect report.ends_with("\n  Left out: {counted} that the groups file doesn't name\n")
  }
}

fn check_against_model(plan: Plan) {
  inputs = plan.inputs()
  listing = inputs.run("{plan.options()} --csv")
  report = inputs.run(plan.options())
  image_count = plan.images().size + listed_foreign(plan).size
  expect listing.stdout.lines().size == 1 + plan.channels().size * image_count
  check_left_out(plan, report.stdout)
  expect report.stdout.count("The lamp's counter went back") == unlogged_events(plan).size

  warns = plan.channels().map(name => check_channel(plan, name, listing.stdout, report.stdout))
  expect report.exit_code == listing.exit_code == if warns.has(true) { 1 } else { 0 }
}

test "the whole command matches the model" (plan: Plan) with scenarios { check_against_model(plan) }

// Few drawn experiments deserve no warning, so these are made to be one step from that at most.
test "it matches the model on experiments that are nearly fair" (plan: Plan, has_extra: Bool)
    with scenarios {
  check_against_model(plan.balanced(has_extra))
}

// Most drawn images are parted by something else, which leaves the tolerances little to decide.
test "it matches the model where only the drifts part the images" (
  plan: Plan,
  power: Few,
  heat: Few,
) with scenarios {
  check_against_model(plan.drifting(power, heat))
}
