# Reviews

## 2027-01-07, after `--only-mine` was added
I found three bugs, all in reading the files or writing the report, and none in how the sets are
made.

### What I tried
- About 5,000 random experiments with a known, unlogged lamp change, three channels, dates with and
  without times, tolerances and other people's images. Wherever a channel's counter showed the
  change, no set held both lamps. Neither the order of the rows nor `--only-mine` changed my sets,
  and the number left out was right.
- Odd files: repeated and blank headings, short and long rows, stray quotes, tabs, semicolons, a
  byte-order mark, the same file twice, two exports in one file, a link, a pipe, a full disk, and
  the command's own CSV as the groups. Odd times and lamp hours, and ages exactly 50 hours apart.
- Size: 500,000 images of which 200 were mine (3 seconds, 1.5 GB), 384 groups, and 4 or 8 settings
  with tolerances. Nothing took over 7 seconds, and nothing crashed.

Unless it says otherwise, each case below has these groups, and a log with only its `date,event`
heading:

    image,group
    a,ctl
    b,trt

### Bugs
**1. With `--only-mine`, a second export's heading row is left out as someone's image.** These
records are two exports that were joined, as by `cat`:

    image,channel,time,gain,binning
    a,GFP,2026-03-02 09:00,1,2
    image,channel,time,binning,gain
    b,GFP,2026-03-02 10:00,1,2

- Right answer: `a` has gain 1 and `b` has gain 2, so the comparison is flagged, or else the file is
  refused. Nobody else has an image here, and rule 8 says that the number left out is exact.
- It did: put both in one set with `gain: 1`, printed `GFP: no warnings` and `Left out: 1 image that
  the groups file doesn't name`, and exited with 0. If the two exports have their columns in the
  same order, the sets are right, but the count is still one too high.

**2. A value under no heading is silently dropped from the log and the groups file.** The records
are `image,channel,time,gain`, `a,GFP,2026-03-02 09:00,1` and `b,GFP,2026-03-02 10:00,1`, and the
log is:

    date,event,
    2026-03-02 09:30,note: oil refilled,lamp replaced

- Right answer: exit with 2. NOTES.md lists "values under no heading" among the mistakes in the
  three files that stop the check, and in the records they do.
- It did: put `a` and `b` in one set, printed `GFP: no warnings` and exited with 0. A groups file
  with `image,group,` and the row `a,ctl,trt` is accepted too.

**3. The report prints a run of spaces as one, so values and names that differ look the same.**

    image,channel,time,objective
    a,GFP,2026-03-02 09:00,40x  oil
    b,GFP,2026-03-02 10:00,40x oil

- Right answer: the comparison is flagged, since settings match exactly, and the report shows the
  two values as they're written, so that I can find the typo.
- It did: flagged it, with `objective tracks the treatment`, `ctl: 40x oil` and `trt: 40x oil`.
  Likewise, if the records have two spaces in `well 3` and the groups have one, it prints both
  `no record in this channel: well 3` and `not assigned to a group: well 3`.

### For the owner to decide
README.md or NOTES.md allows each of these. I saw them all, and each could hurt.

Two lamps can share a set, with no word of it:
1. **The counter goes back in another channel.** My GFP at 30 hours, someone's DAPI at 2 and my GFP
   at 40 leave my two images in one set. Should a drop between channels at least be mentioned?
2. **Someone else's reading can't be read.** Between my 30 and 40 hours, their GFP reading of `2 h`
   or `0,125`, or one dated `04.03.2026`, is passed over. A reading of `0.12` parts my images.
   Should the report count such readings?
3. **Readings of 45 and 1 hours have only the same date,** or go from 1 to 45 within an hour. Both
   exit with 0, though no lamp burns 44 hours in a day.
4. **A note tells of a change in other words,** as in `note: bulb blew, fitted the spare`. It exits
   with 0. Should every note that names the lamp be shown?
5. **A note that isn't a change is taken for one.** With GFP at 100 hours on 2 March and 2 hours on
   the 9th, `note: new lamp ordered` on the 3rd explains the drop. Images from the 4th and the 9th,
   in a channel with no counter, then share a set.
6. **A spreadsheet adds `00:00:00` to a date in the log.** The change then comes before all of that
   day's images, which share a set. It exits with 0.

Others:

7. **A setting that's blank for all my images isn't a warning,** even if other people's rows have
   it. The channel's part says "not compared: gain", but the Summary says "no warnings".
8. **Someone else's counter can spoil my experiment, even with `--only-mine`.** Their Cy5 at 100
   hours on 1 March and 10 on the 20th makes my GFP images from the 15th lack data, though mine read
   5 and 5.2. And their rounded `30`, between my 30.2 and 31.2, parts my two images.
