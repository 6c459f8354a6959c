# Notes

## Open questions about the spec
- **What do the records look like?** The spec names no format. All three inputs are CSV files.
  Image files themselves aren't opened.
- **Does a new session start a new set?** Not unless `--split-sessions` asks for it. Groups that
  were taken in different sessions get a warning of their own either way.
- **How far may lamp age vary within a set?** By 50 hours on the lamp's counter, or by 30 days where
  there's no counter. Both are guesses that suit an arc lamp, and both are options.
- **Which entries in the service log matter?** All but notes. A lamp change that's worded in an
  unexpected way then still divides the sets.
- **Do all channels share one lamp?** The records don't say. A drop is only looked for within a
  channel, but a change that's found divides the images in all of them. So GFP at 30 hours, then
  DAPI at 2, then GFP at 40 shows no change, and the GFP images share a set. Comparing across
  channels would catch that, but would see changes everywhere if each channel has its own light
  source.
- **Should a counter that leaps count as a lamp change?** It doesn't. Readings of 45 and 1 that have
  only the same date share a set, though no lamp burns for 44 hours in a day.
- **Is a log entry about a lamp always a change?** It's judged by its words, so "new lamp ordered"
  is one, and explains a drop in the counter around it. A column for the kind of event would be
  surer.
- **Is a time of 00:00:00 real?** It's taken to be, though some programs write a bare date that way.
  A lamp change that's logged so comes before all of that day's images.
- **Which decimal mark does a file with semicolons use?** A point is always one, so 1.200 lamp hours
  is 1.2 and not 1200. A comma is one only in `lamp_hours`, so a setting of 1,50 doesn't match 1,5.
- **What's a stray image?** One whose set holds no other group, and isn't its own group's main set.

## Rules that must always hold
1. Images taken on opposite sides of a lamp change never share a set. If I can't tell which side an
   image is on, it's in no set. Two images never share a set if the later one has the lower counter.
2. Each of my images is in exactly one set per color channel, or is listed as lacking data. One that
   has all its data is never listed.
3. A comparison is flagged whenever no set contains both groups, and only then.
4. Images in one set have the same settings, and a lamp age within the limit. A value that's missing
   never counts as a match.
5. I'm warned of each setting, session or lamp age of which two groups have no value in common.
6. The checker never exits with 0 when it has something to warn me about.

## Other rules
- Names of images, groups and channels match exactly, so `Aa` and `aa` are two groups. Headings
  ignore case, and a space in one is the same as an underscore.
- Settings match exactly, apart from zeros at the end of a decimal, so 200.0 is 200.
- In the records, a blank, `?`, `NA`, `N/A`, `#N/A`, `NaN`, `null` or `unknown` is a missing value,
  in any column and in capitals or not, so a channel can't be called `Na`. `none` is a real value.
  Among the groups only a blank is missing, since NA can be a treatment.
- A setting that none of the groups' images has in a channel isn't compared there, and the report
  says so. If that leaves no setting, every image lacks data in that channel.
- The channels are those in which an image that has a group was taken. Other images are listed as
  lacking a group, and only their lamp counter is used.
- A record that's repeated counts once. If two for one image and channel differ, it lacks data.
- An image whose time or lamp hours can't be read lacks data. These stop the check instead: a log
  entry that can't be dated, a missing image, channel or event, values under no heading, an image in
  two groups, fewer than two groups, and groups none of whose images has a record.
- An option that's given twice stops the check, apart from `--ignore`. So there's only one log.
- A counter that can't be read or dated shows no lamp change, and nor does one that's `--ignore`d.
- A time stands for its whole last unit: a day, a minute or a second. A fraction is dropped.
- Without a `session` column, a pause of over 4 hours between the groups' images begins a session.
  An image that has only a date counts as taken at midnight, for this and for lamp age.
- Without `lamp_hours`, lamp age is the days since the last lamp change, or since the first image if
  the log has none before it.
- An event is a lamp change if it's just "lamp", "bulb" or "burner", or has one of those along with
  a form of change, replace, new, swap or install. That holds even for a note. They count within a
  word too, as in "lightbulb", but not in "clamp", "unchanged" or "knew".
- A counter that goes back by any amount, between any two readings of one channel, with no lamp
  change logged there, counts as one in every channel. The report mentions it, but by itself it
  isn't a warning. Drops that overlap in time are one change, in the time that they have in common.
- Such a change is put in the gap between its two readings. If one has only a date, the change may
  have come on that day. An image from that day then lacks data, in any channel, unless its record's
  own counter can't be the other lamp's. They all do if a channel that shows the drop has a reading
  on that day that fits the other lamp. Logging the change, with its time, settles it.
- A lamp is taken not to have been changed within the minute or second of a reading.
- Where lamp age drifts past the limit, the closest images are joined first, so that the sets are
  cut at wide gaps. Two images within the limit can therefore be in different sets.
- A group's main set has the most of its images among the sets that it shares with another group,
  or among all of its sets if it shares none. A tie goes to the earlier set.
- Only images that are in a set count toward what tracks the treatment. Two lamp ages match there if
  they're within the limit.
- One image of each group in a set is enough for a fair basis. The verdict gives the numbers.
- `--csv` writes names exactly, and doesn't guard against a spreadsheet reading one as a formula.
