# Notes

## Rules that must always hold
1. Images taken on opposite sides of a lamp change never share a set, whichever column of the log
   tells of it. If I can't tell which side an image is on, it's in no set. Two images never share a
   set if the later one has the lower counter.
2. Each image that my groups file names is in exactly one set per color channel, or is listed as
   lacking data. So is every other image in the records, without `--only-mine`. One that has all its
   data is never listed.
3. A comparison is flagged whenever no set contains both groups, and only then.
4. Every two images in a set match in each setting, and have lamp ages within the limit. They never
   differ in a setting by more than its tolerance, or at all if it has none. A value that's missing
   never counts as a match.
5. I'm told that a setting, session or lamp age tracks the treatment (and not just partly) exactly
   when both groups have images in sets, and no value of one matches any of the other.
6. The checker never exits with 0 when it has something to warn me about.
7. No two sets of a channel could be joined into one that keeps all these rules.
8. With `--only-mine`, no image is listed that my groups file doesn't name, and the number left out
   is exact.
9. A heading row is never taken for an image.
10. Giving a record again, with its time and numbers meaning the same, changes no set or warning.

## Other rules
- Names of images, groups and channels match exactly, so `Aa` and `aa` are two groups. Headings
  ignore case, and a space in one is the same as an underscore.
- A setting with no tolerance matches exactly, apart from zeros at the end of a decimal, so 200.0 is
  200.
- With a tolerance, two plain decimals match if they differ by that amount or less, worked out
  exactly. A percentage is of the one that's nearer to zero. Any other value matches only itself.
  05, .5 and 5. are plain decimals, but +5 isn't.
- A point is always a decimal mark, so 1.200 lamp hours is 1.2. A comma is one only in `lamp_hours`
  and in a setting that has a tolerance, and not before exactly three digits. In another setting,
  1,50 doesn't match 1,5. A tolerance's amount can't have one.
- In the records, a blank, `?`, `NA`, `N/A`, `#N/A`, `NaN`, `null` or `unknown` is a missing value,
  in any column and in capitals or not, so a channel can't be called `Na`. `none` is a real value.
  Among the groups only a blank is missing, since NA can be a treatment.
- A setting that none of the groups' images has in a channel isn't compared there, and the report
  says so. If that leaves no setting, every image lacks data in that channel.
- The channels are those in which an image that has a group was taken. Other images are listed as
  lacking a group, unless `--only-mine` leaves them out, and only their lamp counter is used.
- An image that's left out counts once, however many records, channels or files it's in, and even if
  it's only in a channel that I never used. Its rows are still read, so a mistake that stops the
  check does so there too, and a column that only they fill is still named as not compared. The
  count is written like the Summary's others, as in `1,200 images`.
- A record that's repeated counts once, and the report quotes the first. If two for one image and
  channel differ, it lacks data, even if they're within a tolerance. Two times agree if they stand
  for the same day, minute or second, so 9:00 is 09:00, but 09:00:00 isn't. In `lamp_hours` and in a
  setting that has a tolerance, equal numbers agree, such as 4,5 and 4.5. Any other setting has to
  match as it would in a set.
- An image whose time or lamp hours can't be read lacks data. These stop the check instead: a log
  entry that can't be dated, a missing image, channel or event, values under no heading, an image in
  two groups, fewer than two groups, and groups none of whose images has a record.
- A column with no heading is fine in any file if it has no values. `NA` and the like are values in
  the groups and the log.
- A second heading row stops the check, whatever the options. In the records that's a row with the
  cells `image` and `channel`, and in the groups one with `image` and `group`. They may be in any
  columns, are matched as headings are, and may follow a byte-order mark.
- An option that's given twice stops the check, apart from `--ignore`, `--tolerance` and those that
  take no value. So there's only one log.
- A tolerance stops the check if its amount is bad or absent, or if its column isn't a setting in
  the records, is also ignored or already has one. The message names the column.
- A counter that can't be read or dated shows no lamp change, and nor does one that's `--ignore`d.
- A time stands for its whole last unit: a day, a minute or a second. A fraction is dropped. A time
  of 00:00:00 is real, so a lamp change that's logged so comes before all of that day's images.
- A new session only starts a new set with `--split-sessions`. Groups that were taken in different
  sessions get a warning either way.
- Without a `session` column, a pause of over 4 hours between the groups' images begins a session.
  An image that has only a date counts as taken at midnight, for this and for lamp age.
- Without `lamp_hours`, lamp age is the days since the last lamp change, or since the first image if
  the log has none before it.
- An event is a lamp change if it's just "lamp", "bulb" or "burner", or has one of those along with
  a form of change, replace, new, swap or install. That holds even for a note. They count within a
  word too, as in "lightbulb" or "exchanged", but not in one that begins like "unchanged" or "knew".
  "Lamp" never counts in "clamp", wherever in a word that comes, except in "arclamp". "Chang" counts
  only in "change" or "changing".
- An entry is also a lamp change if one of its other cells has both such words. Each cell is judged
  alone, and there a bare "lamp" isn't enough. Unless the event is itself a lamp change, the report
  quotes the first such cell in its place. The entry still needs an event.
- A counter that goes back by any amount, between any two readings of one channel, with no lamp
  change logged there, counts as one in every channel. The report mentions it, but by itself it
  isn't a warning. Drops that overlap in time are one change, in the time that they have in common.
- Such a change is put in the gap between its two readings. If one has only a date, the change may
  have come on that day. An image from that day then lacks data, in any channel, unless its record's
  own counter can't be the other lamp's. They all do if a channel that shows the drop has a reading
  on that day that fits the other lamp. Logging the change, with its time, settles it.
- A counter that leaps isn't a lamp change, so readings of 45 and 1 that have only the same date
  share a set.
- A lamp is taken not to have been changed within the minute or second of a reading.
- Where lamp age or a setting drifts past its limit, the closest values are joined first, by their
  plain difference and the lower pair on a tie, so that the sets are cut at wide gaps. Two images
  within the limit can therefore be in different sets.
- Which images go together doesn't depend on their groups, or on the order of the rows, the columns
  or the options.
- A group's main set has the most of its images among the sets that it shares with another group,
  or among all of its sets if it shares none. A tie goes to the earlier set.
- Only images that are in a set count toward what tracks the treatment. Two lamp ages match there if
  they're within the limit, and two values of a setting if they're within its tolerance.
- The report names each tolerance that applies in a channel, in the options' order and as typed. It
  gives such a setting's values as the lowest and highest number, and then any others once each, in
  the order taken. It only says that two sets differ in it if some two of their images don't match.
- One image of each group in a set is enough for a fair basis. The verdict gives the numbers.
- `--csv` writes names exactly, and doesn't guard against a spreadsheet reading one as a formula.
