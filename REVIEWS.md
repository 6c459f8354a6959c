# Reviews
Bugs 1, 2, 4 and 5 below have since been fixed, and so has gap 9, apart from its ditto marks. Bugs 3
and 6 are open.

## 2027-01-07, after `--only-mine` was added
I found three bugs, all in reading the files or writing the report, and none in how the sets are
made.

### What I tried
- About 5,000 random experiments with a known, unlogged lamp change, three channels, dates with and
  without times, tolerances and other people's images. Wherever a channel's counter showed the
  change, no set held both lamps. Neither the order of the rows nor `--only-mine` changed my sets,
  and the number left out was right.
- Odd files: repeated and blank headings, short and long rows, stray quotes, tabs, semicolons, a
  byte-order mark, the same file twice, two exports in one file, a link, a pipe, a full disk, and
  the command's own CSV as the groups. Odd times and lamp hours, and ages exactly 50 hours apart.
- Size: 500,000 images of which 200 were mine (3 seconds, 1.5 GB), 384 groups, and 4 or 8 settings
  with tolerances. Nothing took over 7 seconds, and nothing crashed.

Unless it says otherwise, each case below has these groups, and a log with only its `date,event`
heading:

    image,group
    a,ctl
    b,trt

### Bugs
**1. With `--only-mine`, a second export's heading row is left out as someone's image.** These
records are two exports that were joined, as by `cat`:

    image,channel,time,gain,binning
    a,GFP,2026-03-02 09:00,1,2
    image,channel,time,binning,gain
    b,GFP,2026-03-02 10:00,1,2

- Right answer: `a` has gain 1 and `b` has gain 2, so the comparison is flagged, or else the file is
  refused. Nobody else has an image here, and rule 8 says that the number left out is exact.
- It did: put both in one set with `gain: 1`, printed `GFP: no warnings` and `Left out: 1 image that
  the groups file doesn't name`, and exited with 0. If the two exports have their columns in the
  same order, the sets are right, but the count is still one too high.

**2. A value under no heading is silently dropped from the log and the groups file.** The records
are `image,channel,time,gain`, `a,GFP,2026-03-02 09:00,1` and `b,GFP,2026-03-02 10:00,1`, and the
log is:

    date,event,
    2026-03-02 09:30,note: oil refilled,lamp replaced

- Right answer: exit with 2. NOTES.md lists "values under no heading" among the mistakes in the
  three files that stop the check, and in the records they do.
- It did: put `a` and `b` in one set, printed `GFP: no warnings` and exited with 0. A groups file
  with `image,group,` and the row `a,ctl,trt` is accepted too.

**3. The report prints a run of spaces as one, so values and names that differ look the same.**

    image,channel,time,objective
    a,GFP,2026-03-02 09:00,40x  oil
    b,GFP,2026-03-02 10:00,40x oil

- Right answer: the comparison is flagged, since settings match exactly, and the report shows the
  two values as they're written, so that I can find the typo.
- It did: flagged it, with `objective tracks the treatment`, `ctl: 40x oil` and `trt: 40x oil`.
  Likewise, if the records have two spaces in `well 3` and the groups have one, it prints both
  `no record in this channel: well 3` and `not assigned to a group: well 3`.

### For the owner to decide
README.md or NOTES.md allows each of these. I saw them all, and each could hurt.

Two lamps can share a set, with no word of it:
1. **The counter goes back in another channel.** My GFP at 30 hours, someone's DAPI at 2 and my GFP
   at 40 leave my two images in one set. Should a drop between channels at least be mentioned?
2. **Someone else's reading can't be read.** Between my 30 and 40 hours, their GFP reading of `2 h`
   or `0,125`, or one dated `04.03.2026`, is passed over. A reading of `0.12` parts my images.
   Should the report count such readings?
3. **Readings of 45 and 1 hours have only the same date,** or go from 1 to 45 within an hour. Both
   exit with 0, though no lamp burns 44 hours in a day.
4. **A note tells of a change in other words,** as in `note: bulb blew, fitted the spare`. It exits
   with 0. Should every note that names the lamp be shown?
5. **A note that isn't a change is taken for one.** With GFP at 100 hours on 2 March and 2 hours on
   the 9th, `note: new lamp ordered` on the 3rd explains the drop. Images from the 4th and the 9th,
   in a channel with no counter, then share a set.
6. **A spreadsheet adds `00:00:00` to a date in the log.** The change then comes before all of that
   day's images, which share a set. It exits with 0.

Others:

7. **A setting that's blank for all my images isn't a warning,** even if other people's rows have
   it. The channel's part says "not compared: gain", but the Summary says "no warnings".
8. **Someone else's counter can spoil my experiment, even with `--only-mine`.** Their Cy5 at 100
   hours on 1 March and 10 on the 20th makes my GFP images from the 15th lack data, though mine read
   5 and 5.2. And their rounded `30`, between my 30.2 and 31.2, parts my two images.

## 2027-01-07, a second look at the same code
I found three more bugs. The first can put two lamps in one set and exit with 0, and the other two
are smaller. The three above are still open.

### What I tried
- The log's wording: names of people and of equipment in notes, further columns, and several events
  between two sessions.
- The report's unproved parts, against a brute-force model on 3,000 random experiments: strays, what
  two sets differ in, what partly tracks the treatment, and the groups that the sets connect. They
  all agreed, also with negative values, percentages and `--split-sessions`.
- About 3,400 sets of files with commas, semicolons, tabs and bars in their cells and headings,
  written with each separator and line ending. Each was read the same as its plain form.
- About 5,000 random experiments with two lamp changes, some of them logged. Two lamps shared a set
  in 99. Those that I read all had readings with only a date, and are like gap 3 above or 10 below.
- One record in two exports, files cut short, the years 0000 and 9999, huge counters, session names
  and many groups. Nothing crashed.

Unless it says otherwise, each case has the same groups and empty log as above. "The plain records"
are these:

    image,channel,time,gain
    a,GFP,2026-03-02 09:00,1
    b,GFP,2026-03-02 10:00,1

### Bugs
**4. A note that names a MultiClamp, pCLAMP or Dr Chang is taken for a lamp change, and can hide a
real one.** Run this with `--only-mine`, with `a` and `b` in ctl and `c` and `d` in trt:

    image,channel,time,gain,lamp_hours
    x,GFP,2026-03-02 09:00,1,100
    y,GFP,2026-03-09 09:00,1,2
    a,DAPI,2026-03-04 09:00,1,
    b,DAPI,2026-03-09 09:00,1,
    c,DAPI,2026-03-04 09:10,1,
    d,DAPI,2026-03-09 09:10,1,

    date,event
    2026-03-03,note: new MultiClamp amplifier

- Right answer: the report says that the counter went back, `a` and `c` lack data, and it exits with
  1, as it does for `note: new amplifier`. NOTES.md says that "lamp" doesn't count in "clamp".
- It did: put all four in one set, said nothing of the counter, printed `DAPI: no warnings` and
  exited with 0. So did `note: lamp checked by Dr Chang`, though Chang is no form of "change". Gap 5
  above has the same effect, but NOTES.md allows that one.
- It also flags fair comparisons. With the plain records, either note at `2026-03-02 09:30` gives
  `NO FAIR BASIS`, and so do `note: pCLAMP installed` and `note: new patchclamp rig`. With
  `note: new patch clamp rig` or `note: lamp checked by Dr Lee` it exits with 0.

**5. A repeated record "disagrees" with itself if its time or lamp hours are written another way.**
Give the plain records and a copy as two files, with `2026-03-02 9:00` for `a` in the copy, as a
spreadsheet saves it.

- Right answer: one set, and exit with 0. Both times are read as the same minute, a repeated record
  counts once, and rule 2 says that an image with all its data is never listed. A gain of `1` and
  `1.0` does count as a repeat.
- It did: printed `two records that disagree: a`, flagged the comparison and exited with 1. The same
  happens for `2026-03-02T10:00` against `2026-03-02 10:00`, and for lamp hours of `4,5` and `4.5`.

**6. The report rounds lamp ages that are over the limit to ones that are within it.** Take the
plain records, with `b` at `2026-04-01 10:00`.

- Right answer: the comparison is flagged, and the report shows ages that are over 30 days apart.
- It did: flagged it, but printed `may vary by 30 days in a set`, and then `lamp age tracks the
  treatment` with `ctl: 0 days` and `trt: 30 days`, which match by that rule. Counters of 100 and
  150.04 are likewise shown as 100 and 150 hours, against a limit of 50.

### For the owner to decide
I saw each of these. README.md and NOTES.md allow them or don't say, and each could hurt.

A lamp change can be missed or go unmentioned:

9. **A note's text is in another column.** With the plain records, the heading `date,event,details`
   and the row `2026-03-02 09:30,note,lamp replaced`, it exits with 0. So it does if two rows of a
   hand-typed log have `"` for "ditto" in the last column, since they're then read as one row.
   Should the log's other columns be searched for a lamp change?
10. **A logged change explains a drop that it can't have caused.** GFP reads 16.1 at 08:00 on 3
    March, 15.8 at some time on the 5th, and 16.4 at 10:00 on the 5th. A change logged for 12:20 on
    the 5th explains the drop, though that lamp can't have burned 15.8 hours by midnight. The images
    with 16.1 and 16.4 share a set.
11. **The report can leave out the lamp change that parts two groups.** The log has "stage oiled" on
    20 February and 6 March, and "lamp replaced" on 5 March. Groups from 2 and 9 March are flagged,
    but only as `after "stage oiled"` on two dates, which a student might well dismiss.

Groups can differ in session or in a setting, and it exits with 0:

12. **Sessions balance overall, but in no set.** At gain 1, ctl is from 2 March and trt from the
    9th, and at gain 2 it's the other way round. I'm told to compare within each set, though in
    each the session tracks the treatment.
13. **A session's name is used again.** Images three weeks apart that both have the session `1` are
    one session, as they would be if each day's were numbered from 1.
14. **`-` and `auto` are values that match.** A session of `-` throughout makes three weeks one
    session, where a blank would have it worked out from the times. Two images with a gain of `-`,
    or an exposure of `auto`, share a set.
15. **The records' `group` column contradicts the groups file.** It's passed over without a word.

And one about speed:

16. **Hundreds of groups are slow if each image is a set of its own,** as when `--ignore` is
    forgotten for the stage position. With 384 groups and three channels, 9,600 images took 21
    seconds and gave a report of 527 MB. 38,400 took 104 seconds even with `--csv`, against under 2
    with `--ignore` or `--control`.
