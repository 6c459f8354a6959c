// Lists each image's set as CSV, for joining to brightness measurements.
import csv
import ./experiment { Experiment }
import ./findings { Findings }

// Cells are written exactly, so that image names still match the ones in other files.
pub fn write(study: Experiment, channels: [Findings]) -> Text {
  var out = csv.Writer.for_programs(',', line_ending: :lf)
  out.write_row(["image", "channel", "group", "set", "problem"])
  for found in channels {
    stray_sets = Set.of(found.strays.map(each => Int(each.set)))
    for index, set in found.sets {
      problem = if stray_sets.has(index) { "stray" } else { "" }
      for shot in set.shots {
        out.write_row([shot.image, found.channel, shot.group, "{index + 1}", problem])
      }
    }

    for each in found.lacking {
      group = study.assignments.group_of(each.image) else ""
      out.write_row([each.image, found.channel, group, "", each.reason.text()])
    }
  }

  out.take_text()
}
