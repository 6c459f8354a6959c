// Puts the findings into words.
import printf
import unicode/wrapping
import ./channel { Shot }
import ./comparisons { Comparison }
import ./experiment { Experiment }
import ./factors { Factor }
import ./findings { Findings }
import ./sets { ImageSet }
import ./strays

const page_width = 100

type Page { text: Text = "" }

// Adds a line, and wraps it if it's long. Names come from the input, so they're made safe to show.
fn Page.line(edit self, depth: Size, line: Str) {
  safe = printf.replace_control_chars(line)
  room = page_width - 2 * depth - 4
  pieces = wrapping.at_spaces(safe, F64(room), piece => F64(piece.char_count()))
  for index, piece in pieces {
    @text.add(" ".repeat(2 * depth + if index == 0 { 0 } else { 4 }))
    @text.add("{piece}\n")
  }
}

fn Page.heading(edit self, depth: Size, title: Str) {
  if not @text.is_empty() { @text.add("\n") }
  @line(depth, title)
}

pub fn write(study: Experiment, channels: [Findings]) -> Text {
  var page = Page {}
  for change in study.unlogged_changes {
    page.line(
      0,
      "The lamp's counter went back {change.date}. That counts as a lamp change, though the log has none there.",
    )
  }

  for found in channels {
    page.heading(0, "Channel {found.channel}")
    page.sets(study, found)
    page.lacking(found)
    page.strays(study, found)
    page.comparisons(study, found)
  }

  page.heading(0, "Summary")
  for found in channels { page.line(1, "{found.channel}: {summary(found)}") }
  if study.left_out.size > 0 {
    page.line(1, "Left out: {images(study.left_out.size)} that the groups file doesn't name")
  }

  page.text
}

fn summary(found: Findings) -> Text {
  if not found.has_warnings() { return "no warnings" }

  flagged = found.comparisons.count(each => each.is_flagged())
  made = found.comparisons.size.with_noun("comparison", "comparisons")
  var parts: List<Text> = ["{flagged} of {made} flagged"]
  tracked = Set.of(
    found.comparisons.flat_map(pair => pair.tracked.map(each => each.factor.name(found.columns)))
  )
  stray_count = found.strays.sum(each => found.sets[each.set].shots.size)
  if stray_count > 0 {
    parts.push(stray_count.with_noun("stray image", "stray images"))
  }

  if found.lacking.size > 0 { parts.push("{images(found.lacking.size)} lacking data") }
  counts = parts.join(", ")
  if tracked.size == 0 { counts } else { "{counts}; groups differ in {tracked.keys().join(", ")}" }
}

fn images(count: Int) -> Text { count.with_noun("image", "images") }

fn set_name(index: Int) -> Text { "set {index + 1}" }

fn values(factor: Factor, shots: [Shot], study: Experiment, found: Findings) -> Text {
  factor.values(shots, found.columns, found.match_rule, study.log)
}

// Gives a set's values without counting its images, since a large set may be named for each stray.
fn range(factor: Factor, set: ImageSet, study: Experiment, found: Findings) -> Text {
  (low, high) = set.extremes(factor)
  values(factor, [low, high], study, found)
}

fn Page.sets(edit self, study: Experiment, found: Findings) {
  columns = found.columns
  limit = "{factors.age_number(found.match_rule.lamp_age, columns)} {factors.age_unit(columns)}"
  source = if columns.has_lamp_counter {
    "is read from the counter"
  } else {
    "counts from the last lamp change, or else the first image"
  }

  @line(1, "Lamp age {source}, and may vary by {limit} in a set.")
  for _, scale in found.match_rule.scales {
    @line(1, "{scale.tolerance.column} may vary by {scale.tolerance.as_typed} in a set.")
  }

  blank = study.setting_columns.filter(name => not columns.settings.has(name))
  if blank.size > 0 {
    @line(1, "Never recorded here, so not compared: {blank.join(", ")}")
  }

  for index, set in found.sets {
    @heading(1, "Set {index + 1}")
    for factor in factors.all_in(columns) {
      @line(2, "{factor.name(columns)}: {values(factor, set.shots, study, found)}")
    }

    by_time = set.shots.sorted_by(shot => shot.taken.start)
    for group, shots in by_time.group_by(shot => shot.group) {
      @line(2, "{images(shots.size)} of {group}: {shots.map(shot => shot.image).join(", ")}")
    }
  }
}

fn Page.lacking(edit self, found: Findings) {
  if found.lacking.is_empty() { return }

  @heading(1, "Lacking data")
  for reason, lacking in found.lacking.group_by(each => each.reason.text()) {
    @line(2, "{reason}: {lacking.map(each => each.image).join(", ")}")
  }
}

fn Page.strays(edit self, study: Experiment, found: Findings) {
  if found.strays.is_empty() { return }

  @heading(1, "Stray images")
  for each in found.strays {
    names = found.sets[each.set].shots.map(shot => shot.image).join(", ")
    @line(
      2,
      "{names} ({each.group}): in {set_name(each.set)}, apart from {set_name(each.main_set)}",
    )
    @differences(3, each.set, each.main_set, study, found)
  }
}

fn Page.differences(
  edit self,
  depth: Size,
  first: Size,
  second: Size,
  study: Experiment,
  found: Findings,
) {
  (ours, theirs) = (found.sets[first], found.sets[second])
  for factor in factors.all_in(found.columns) {
    if not ours.differs_from(theirs, factor, found.match_rule) { continue }

    (left, right) = (range(factor, ours, study, found), range(factor, theirs, study, found))
    @line(depth, "{factor.name(found.columns)}: {left} vs {right}")
  }
}

fn Page.comparisons(edit self, study: Experiment, found: Findings) {
  groups = study.assignments.names
  connected_to = comparisons.connected_groups(found.sets, groups)
  connected = groups.group_by(group => connected_to[group]).map((_, members) => members.join(" + "))
  @heading(1, "Groups that the sets connect: {connected.join(" | ")}")

  by_group = found.sets
    .flat_map(set => set.shots)
    .sorted_by(shot => shot.taken.start)
    .group_by(shot => shot.group)
  main_sets = strays.main_sets(found.sets)
  for pair in found.comparisons {
    @heading(1, "{pair.first} vs {pair.second}: {verdict(pair, found)}")
    if pair.is_flagged() and connected_to[pair.first] == connected_to[pair.second] {
      @line(2, "They're connected only through other groups.")
    }

    for group in [pair.first, pair.second] {
      if not by_group.has(group) { @line(2, "Every image of {group} lacks data.") }
    }

    for each in pair.tracked {
      partly = if each.extent is :partly { "partly " } else { "" }
      @line(2, "{each.factor.name(found.columns)} {partly}tracks the treatment")
      for group in [pair.first, pair.second] {
        @line(3, "{group}: {values(each.factor, by_group[group], study, found)}")
      }
    }

    // Groups can miss each other through a mix of factors, none of which parts them by itself.
    is_unexplained = pair.is_flagged()
      and not pair.tracked.any(each => each.extent is :wholly and each.factor is not :session)
    if is_unexplained
        and main_sets.get(pair.first) is some(ours)
        and main_sets.get(pair.second) is some(theirs) {
      @line(2, "Their main sets are {set_name(ours)} and {set_name(theirs)}, which differ in")
      @differences(3, ours, theirs, study, found)
    }
  }
}

fn verdict(pair: Comparison, found: Findings) -> Text {
  if pair.is_flagged() { return "NO FAIR BASIS, since no set contains both groups" }

  places = pair.shared_sets.map(index => {
    set = found.sets[index]
    "{set_name(index)} ({set.count(pair.first)} vs {images(set.count(pair.second))})"
  })

  "compare within {places.join(", ")}"
}
