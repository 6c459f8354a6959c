# Notes

## Rules that must always hold
1. Images taken on opposite sides of a lamp change never share a set, whichever column of the log
   tells of it. If I can't tell which side an image is on, it's in no set. Two images never share a
   set if the later one has the lower counter.
2. Each image that my groups file names is in exactly one set per color channel, or is listed as
   lacking data. So is every other image in the records, without `--only-mine`. One that has all its
   data is never listed.
3. A comparison is flagged whenever no set contains both groups, and only then.
4. Every two images in a set match in each setting, and have lamp ages within the limit. They never
   differ in a setting by more than its tolerance, or at all if it has none. A value that's missing
   never counts as a match.
5. I'm told that a setting, session or lamp age tracks the treatment (and not just partly) exactly
   when both groups have images in sets, and no value of one matches any of the other.
6. The checker never exits with 0 when it has something to warn me about.
7. No two sets of a channel could be joined into one that keeps all these rules.
8. With `--only-mine`, no image is listed that my groups file doesn't name, and the number left out
   is exact.
9. A heading row is never taken for an image.
10. Giving a record again, with its time and numbers meaning the same, changes no set or warning.

## Other rules
These are the ones that neither SPEC.md nor README.md gives.

### Reading the files
- Names of images, groups and channels match exactly, so `Aa` and `aa` are two groups. Headings
  ignore case, and a space in one is the same as an underscore.
- In a number, a point is always a decimal mark, and zeros at the end of a decimal don't count, so
  1.200 is 1.2. Otherwise a setting with no tolerance matches as it's written, so 05 isn't 5, -0
  isn't 0 and 1,50 isn't 1,5. With a tolerance, and in `lamp_hours`, 05, .5 and 5. are numbers, and
  a comma is a decimal mark unless exactly three digits follow. Only `lamp_hours` can be written
  like +5 or 1e2. A tolerance's amount can't have a comma, and a session's name isn't a number.
- In the records, a blank, `?`, `NA`, `N/A`, `#N/A`, `NaN`, `null` or `unknown` is a missing value,
  in any column and in capitals or not, so a channel can't be called `Na`. `none` is a real value.
  In the groups and the log only a blank is missing, since NA can be a treatment.
- In any file, a column with no heading stops the check exactly when it has a value.
- A second heading row is one with the cells `image` and `channel` in the records, or `image` and
  `group` in the groups. They may be in any columns, are matched as headings are, and may follow a
  byte-order mark. It stops the check whatever the options.
- These stop the check too, whoever's row they're in: a log entry that can't be dated, a missing
  image, channel or event, an image in two groups, fewer than two groups, and groups none of whose
  images has a record.
- A time stands for its whole last unit: a day, a minute or a second. A fraction is dropped.
- Of a record and its repeats, the report quotes the first. If two for one image and channel differ,
  it lacks data, even if they're within a tolerance. Two times agree if they stand for the same day,
  minute or second, so 09:00:00 isn't 09:00. Two values agree if they're the same by the rule on
  numbers above.

### Options
- An option that's given twice stops the check, apart from `--ignore`, `--tolerance` and those that
  take no value. So there's only one log.
- A tolerance stops the check if its amount is bad or absent, or if its column isn't a setting in
  the records, is also ignored or already has one. The message names the column.
- With `--only-mine`, an image that's left out is counted even if it's only in a channel that I
  never used.

### Lamp changes
- An event is a lamp change if it's just "lamp", "bulb" or "burner". So is any entry with a cell
  that has one of those along with a form of change, replace, new, swap or install. Each cell is
  judged alone. Unless the event is itself a lamp change, the report quotes the first such cell.
- Those words count within a longer one too, as in "lightbulb" or "exchanged", but not in one that
  begins like "unchanged" or "knew". "Lamp" never counts in "clamp", wherever in a word that comes,
  except in "arclamp". "Chang" counts only in "change" or "changing".
- A counter may go back by any amount to show a change, unless it's `--ignore`d. The report mentions
  such a change, but by itself it isn't a warning. Drops that overlap in time are one change, in the
  time that they have in common.
- Such a change is put in the gap between its two readings, and never within the minute or second of
  one. If one has only a date, the change may have come on that day. An image from that day then
  lacks data, in any channel, unless its record's own counter can't be the other lamp's. They all do
  if a channel that shows the drop has a reading on that day that fits the other lamp.

### Sets
- The channels are those in which an image that has a group was taken. Of any other image, only the
  lamp counter is used.
- A setting that none of the groups' images has in a channel isn't compared there. If that leaves no
  setting, every image lacks data in that channel.
- Without a `session` column, a pause of over 4 hours between the groups' images begins a session.
  Without `lamp_hours`, lamp age is the days since the last lamp change, or since the first image if
  the log has none before it. For both, an image that has only a date counts as taken at midnight.
- Lamp age that drifts is cut as a setting is. The closest values are those with the least plain
  difference, even under a percentage. Two images within the limit can end up in different sets.
- Which images go together doesn't depend on their groups, or on the order of the rows, the columns
  or the options.

### The report
- A group's main set has the most of its images among the sets that it shares with another group,
  or among all of its sets if it shares none. A tie goes to the earlier set.
- One image of each group in a set is enough for a fair basis.
- Only images that are in a set count toward what tracks the treatment, even partly. The session can
  track it with or without `--split-sessions`.
- The report names each setting that has a column but isn't compared in a channel. It names each
  tolerance that applies there, in the options' order and as typed. After such a setting's range it
  gives any other values once each, in the order taken.
- It only says that two sets differ in something if some two of their images don't match in it.
- `--csv` writes names exactly, and doesn't guard against a spreadsheet reading one as a formula.
