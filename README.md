# scopecheck

scopecheck is a command for people who compare the brightness of treated and untreated cells on a
shared microscope. If someone changed a setting or the lamp between your sessions, your groups may
differ because of that, and not because of the treatment. scopecheck divides your images into sets
that were taken under comparable conditions, and tells you which groups you can fairly compare. It
reads three CSV files, and doesn't open the images themselves.

## Checking an experiment
The folder example/ has a small experiment. Its **records** have a row for each image in each color
channel, with the time and the microscope's settings:

    image,channel,time,objective,exposure_ms,gain,lamp_hours
    c1,DAPI,2026-03-02 09:10,40x,50,1,181.2
    c1,GFP,2026-03-02 09:10,40x,200,1,181.2
    c2,DAPI,2026-03-02 09:25,40x,50,1,181.4

Its **groups** say how each image's cells were treated:

    image,group
    c1,control
    c2,control
    l1,low dose

Its **service log** says what was done to the microscope, and when:

    date,event,by
    2026-01-12,lamp replaced,Priya
    2026-03-02,note: out of immersion oil,Tom
    2026-03-09,lamp replaced,Priya

From the top of this project, build the program and then check the example:

    stet build -o tmp/scopecheck
    tmp/scopecheck example/records.csv --groups example/groups.csv --log example/service-log.csv

For each channel, the report lists the sets, the images that can't be used and a verdict on each
pair of groups. Here is part of what it says about GFP:

      Lacking data
        no exposure_ms recorded: h3

      Stray images
        l3 (low dose): in set 2, apart from set 1
          exposure_ms: 250 vs 200

      Groups that the sets connect: control + low dose | high dose

      control vs low dose: compare within set 1 (2 vs 2 images)

      control vs high dose: NO FAIR BASIS, since no set contains both groups
        gain tracks the treatment
          control: 1
          high dose: 2
        lamp or service tracks the treatment
          control: after "lamp replaced" (2026-01-12)
          high dose: after "lamp replaced" (2026-03-09)

So you can compare the control with the low dose, if you leave out l3. You can't compare it with the
high dose, which was taken with another gain and a new lamp.

The command exits with 1 here, because it has warnings. It exits with 0 if there are none, 2 for a
mistake in the input, and 3 if the report couldn't be written.

## What the report means
- Images in one **set** have matching settings, no service event between them, and a lamp age within
  the limit. Every entry in the log is a service event, unless its `event` is `note` or begins with
  `note:`. So is a lamp counter that goes back, and a note that tells of a lamp change in any of its
  columns.
- An image **lacks data** if it has no group, no record in the channel, or no value for something
  that's recorded for your other images there. It also does if it could be on either side of a
  service event, so give the time of an event that was on a day when you took images, and log any
  lamp change that the report says is missing.
- A **stray** image is in a set that holds no other group, and isn't its own group's main set.
- A setting, session or lamp age **tracks the treatment** if two groups have no value of it in
  common, and **partly** does if at most half of each group can be matched in the other. Values that
  match count as in common.
- A comparison has **no fair basis** if no set contains both groups.

## Writing your own files
Save each file as CSV in UTF-8, with commas, semicolons or tabs between the cells.
- The records need the columns `image`, `channel` and `time`. They may also have `session`, and
  `lamp_hours` for the lamp's counter. Every other column is a setting, apart from `group`.
- The groups need the columns `image` and `group`.
- The log needs the columns `date` and `event`.

Write times as `2026-03-09`, `2026-03-09 14:30` or `2026-03-09T14:30:05`, on the lab's clock and with
no time zone. They can be in a `date` column, a `time` column, or split between the two.

You can give several files of records. Keep them separate, since two that were joined into one are
refused at the second heading row. A record that's given again counts once, even if a spreadsheet
has made `09:00` into `9:00`, or `4.5` into `4,5` in `lamp_hours` or a setting with a tolerance.

## Options
| Option | What it does |
|-|-|
| `--control GROUP` | It compares each group with this one only. |
| `--ignore COLUMN` | It leaves out a column that doesn't affect brightness, such as the stage position. |
| `--tolerance COLUMN=AMOUNT` | It lets a measured setting vary within a set, as in `power_mw=0.2` or `exposure_ms=1%`. Give it once for each such setting. |
| `--lamp-hours N` | It sets how far `lamp_hours` may vary within a set. The default is 50. |
| `--lamp-days N` | It sets how many days a set may span, where `lamp_hours` isn't recorded. The default is 30. |
| `--split-sessions` | It keeps two sessions from sharing a set. |
| `--only-mine` | It leaves out the images that the groups file doesn't name. |
| `--csv` | It lists each image's set as CSV, in place of the report, to join to your measurements. |

### Other people's images
If the records hold everybody's images, each one that isn't yours is listed as lacking data. With
`--only-mine`, an image is yours if the groups file names it exactly, even with a blank group. The
others aren't listed in the report or the CSV, and aren't a warning. So that you notice if you
forgot to name some of your own, the report's Summary ends by counting them, if there are any:

    Left out: 2 images that the groups file doesn't name

This is safer than deleting their rows. Their lamp counters are still followed, and may be all that
shows a lamp change between two of your images.

### Settings that are measured
A power of 5 mW may be recorded as 4.97, 5.03 and 5.01. With `--tolerance power_mw=0.2`, two numbers
in that column match if they differ by 0.2 or less, in every channel. The amount is a plain decimal,
or a percentage up to 100% of the number that's nearer to zero. Nothing is rounded, so 1.0 and 1.1
match at 0.1.

Only plain decimals are numbers, such as `5`, `-20.1` or `4,97`. Any other value matches only itself:
`off`, `5 mW`, `5e-2`, and also `4,970`, whose comma might separate thousands. The report gives such
a setting's values as `4.97 to 5.03, off`.

Every two images in a set have to match, so values that drift too far are cut into several sets. The
closest values are joined first, and the lower pair on a tie, which puts the cuts in wide gaps. Where
more than one thing drifts, the rule is:
1. Cut by each setting that has a tolerance, in the order of their names, and then by lamp age. Each
   cut is made within the pieces that the last one left.
2. Take the pieces in that order, from the lowest values up. Each joins the first set in which it
   matches every image, or else begins a set.

## Limits that can mislead you
A lamp change can be missed or misdated, so log every one, in plain English and with its time.
- A counter is only followed within each channel. GFP at 30 hours, then DAPI at 2, then GFP at 40
  shows no change, and the two GFP images share a set.
- A note in other words, such as `note: bulb blew, fitted the spare`, or in another language, isn't
  seen as a lamp change. Neither is a counter that leaps, or one that can't be read or dated.
- Any cell that has both a lamp word and a change word is taken for a lamp change, and so "new lamp
  ordered" and "lamp checked by Dr Newman" are. Such an entry can flag a fair comparison.
- Any logged change that could be within a drop in the counter explains it, even if the real change
  came at another time.
- In the log, `00:00:00` is a real time. If a spreadsheet adds it to a date, the change comes before
  all of that day's images.
- A cell of the log may span lines. So a `"` for "ditto" can join several rows into one, and a lamp
  change among them then gets the first row's date.

The report can say less than you'd expect.
- It names only the last event before a set, which may not be the lamp change. It rounds lamp ages,
  and prints a run of spaces as one, so two values that don't match can look as if they do.
- Tracking is judged over a whole channel, and not within each set.
- A session's name that's used again is one session. `-` and `auto` are values that match.
- The records' `group` column isn't read, and a setting that's blank for all your images is no
  warning.

Two more things may surprise you.
- Someone else's counter can part your images, or make them lack data, even with `--only-mine`.
- Hundreds of groups are slow if each image is a set of its own, as when you forget to `--ignore`
  the stage position.

## What's proved, and what's tested
These rules are proved for any records, groups, log and tolerances. The proofs begin once those have
been read and repeated records dropped, and end before the report or the CSV is written.
src/rules.stet states the rules.
- Images on opposite sides of a lamp change or other service event in the log never share a set. An
  image that could be on either side is in no set.
- Two images never share a set if the later one has the lower `lamp_hours`. "Later" means that the
  written times show it, so `2026-03-09` and `2026-03-09 14:30` have no order.
- If the counter goes back between two records of one channel, whoever took them, an image from
  before both never shares a set with one from after both, in any channel. If no counter goes back,
  no lamp change is added to those in the log.
- In each channel that your groups use, each image that the groups file names is in exactly one set,
  or is listed once as lacking data. So is every other image in the records, without `--only-mine`.
- An image is only listed as lacking data for a reason given above, or because its time or lamp
  hours can't be read, its records disagree, or the channel has no settings.
- With `--only-mine`, no image is in a set or is listed unless the groups file names it. Every other
  image in the records is counted as left out, just once.
- Every pair of groups is compared (with `--control`, every pair that includes it). A pair is
  flagged exactly when no set contains both groups, and otherwise you're pointed to just the sets
  that do.
- Every two images in a set match in each setting: exactly, or within its tolerance if both are
  numbers. Their lamp ages are within the limit that you asked for.
- Each image is judged by its own group and record. If the records give no session or lamp age,
  that's worked out from the times, as NOTES.md says.
- No two sets of a channel could be joined. The result would have two images that don't match in a
  setting or in lamp age, have a service event between them, or are from two sessions under
  `--split-sessions`.
- A setting, the session or the lamp age is found to track the treatment (and not just partly)
  exactly when both groups have images in sets, and no value of one group matches any of the other.
- Once its options are accepted, the command only exits with 0 if the check found no flagged
  comparison, no stray, no image lacking data and nothing that tracks the treatment.

Three things are also proved of reading the files, once they've been split into cells:
- If any cell of a log entry is found to have a lamp word and a change word, there's a lamp change
  at that entry's time, or the log is refused.
- The groups and the log are never accepted with a value under no heading.
- Dropping repeated records loses no image from any channel, and no time or reading of the counter.

The proofs don't rule out a crash. They also assume that the numbers of a setting with a tolerance
were sorted correctly, which is checked on every run. These jobs are only tested:
- It reads the rest of the files, with their times, numbers and lamp hours, and takes apart each
  `--ignore` and `--tolerance`. That includes refusing a second heading row.
- It tells whether two records' settings and sessions agree, so that a repeat changes nothing.
- It tells from the wording whether a log entry is a note or a lamp change, and which cell to quote.
- It decides exactly when a lamp change that nobody logged happened. That settles which images
  between the two records, or on their days, lack data or go with which lamp.
- It tells apart two sessions that were worked out from the times. When each one began is proved,
  but they're compared by their names, which aren't.
- It chooses where to cut drifting values, whatever the groups and the rows' order.
- It finds strays, the groups that the sets connect, and what partly tracks the treatment.
- It writes the report and the CSV. That includes their counts and ranges of values, what two sets
  are said to differ in, the reasons for lacking data and the "Left out" line.

The whole command is compared with a slow model on generated experiments, which have times of day,
counters, sessions, notes, other people's images, tolerances and other options. That covers the
sets, strays, verdicts, tracking, the number left out and the exit code.

To run the proofs and the tests, use `stet prove --thorough` and `stet test --thorough --scripts`.
A module's tests are beside it in src/, and those of the whole command are in src/command/.

## Speed
With four groups, 100,000 images in three channels take about 4 seconds and 1 GB of memory. With
three noisy settings and tolerances so tight that each image is a set of its own, they take about 10
seconds. Each further setting that's cut adds to that: one channel with 8 took up to 7 seconds, and
with 16 up to 30.
