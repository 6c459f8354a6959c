// Compares the whole command with a slow model of the spec, which calls none of the program's code.
import server/scenarios { run_command }
import /src/main as command

type Few = Int where 0 <= it <= 2
type Day = Int where 1 <= it <= 5

// An image with one record in each channel that it has a gain for. A gain of 0 is left blank.
data Image { group: Few, day: Day, red_gain: Few?, green_gain: Few? }

fn Image.gain(self, channel: Str) -> Few? {
  if channel == "red" { @red_gain } else { @green_gain }
}

fn has_data(image: Image, channel: Str, lamp_changes: [Day]) -> Bool {
  image.gain(channel) is some(1 | 2) and not lamp_changes.has(image.day)
}

fn share_a_set(a: Image, b: Image, channel: Str, lamp_changes: [Day]) -> Bool {
  has_data(a, channel, lamp_changes)
    and has_data(b, channel, lamp_changes)
    and a.gain(channel) == b.gain(channel)
    and lamp_changes.all(day => (a.day < day) == (b.day < day))
}

fn files_for(images: [Image], lamp_changes: [Day]) -> List<(Text, List<u8>)> {
  var records = "image,channel,date,gain\n", groups = "image,group\n", log = "date,event\n"
  for index, image in images {
    groups.add("i{index},g{image.group}\n")
    for channel in ["red", "green"] {
      gain = image.gain(channel) else continue
      records.add("i{index},{channel},2026-03-0{image.day},{["", "1", "2"][gain]}\n")
    }
  }

  for day in lamp_changes { log.add("2026-03-0{day},lamp change\n") }

  [("r", records.into_bytes()), ("g", groups.into_bytes()), ("l", log.into_bytes())]
}

// Returns the set of the image's only row in the listing, which is blank if it lacks data.
fn listed_set(listing: Str, index: Int, channel: Str) -> Text {
  rows = listing.lines().filter(line => line.starts_with("i{index},{channel},"))
  expect rows.size == 1
  rows[0].split(',').get(3) else panic("a row has five cells")
}

// The first three images are fixed in group and channels, so that there's always something to
// compare.
test "sets, lacking data and flags match the model" (
  drawn: List<Image>,
  days: (Day, Day, Day),
  changes: (Day?, Day?),
) with scenarios {
  images = [
    Image { group: 0, day: days.0, red_gain: 1, green_gain: 1 },
    Image { group: 1, day: days.1, red_gain: 1, green_gain: 2 },
    Image { group: 2, day: days.2, red_gain: 0, green_gain: none },
  ] + drawn
  lamp_changes = [changes.0, changes.1].filter_map(day => day)
  files = files_for(images, lamp_changes)
  scenarios.run(
    command.main,
    autostart: false,
    files: files.map(file => (file.0[..], file.1[..])),
    () => {
      listing = run_command("r --groups g --log l --csv").stdout
      report = run_command("r --groups g --log l").stdout
      expect listing.lines().size == 1 + 2 * images.size

      for channel in ["red", "green"] {
        sets = List.filled_by(images.size, index => listed_set(listing, index, channel))
        for i, a in images {
          for j, b in images {
            expect (sets[i] != "" and sets[i] == sets[j])
              == share_a_set(a, b, channel, lamp_changes)
          }
        }

        section = report.split_text("Channel ").first_where(part => part.starts_with(channel))
          else panic("each channel is reported")
        for (first, second) in [(0, 1), (0, 2), (1, 2)] {
          is_fair = images.any(a => images.any(b => {
            a.group == first and b.group == second and share_a_set(a, b, channel, lamp_changes)
          }))

          verdict = if is_fair { "compare within" } else { "NO FAIR BASIS" }
          expect section.contains("g{first} vs g{second}: {verdict}")
        }
      }
    },
  )
}
