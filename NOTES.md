# Notes

## Open questions about the spec
- **What do the records look like?** The spec names no format. All three inputs are CSV files.
  Image files themselves aren't opened.
- **Does a new session start a new set?** Not unless `--split-sessions` asks for it. Groups that
  were taken in different sessions get a warning of their own either way.
- **How far may lamp age vary within a set?** By 50 hours on the lamp's counter, or by 30 days where
  there's no counter. Both are guesses that suit an arc lamp, and both are options.
- **Which entries in the service log matter?** All but notes. A lamp change that's worded in an
  unexpected way then still divides the sets.
- **What's a stray image?** One whose set holds no other group, and isn't its own group's main set.

## Rules that must always hold
1. Images taken on opposite sides of a lamp change never share a set. If I can't tell which side an
   image is on, it's in no set.
2. Each of my images is in exactly one set per color channel, or is listed as lacking data.
3. A comparison is flagged whenever no set contains both groups, and only then.
4. Images in one set have the same settings, and a lamp age within the limit. A value that's missing
   never counts as a match.
5. I'm warned when my groups have no setting, session or lamp age in common.
6. The checker never exits with 0 when it has something to warn me about.
