# Notes

## Open questions about the spec
- **Does "match the log" mean the order of its lines, or of its times?** We take times, since a
  lapse between two deeds means nothing otherwise. Deeds at the same second keep the log's order.
- **Who is "the idlest"?** We take whoever did the fewest deeds, and everyone who ties with them.
  That needn't be the one with the longest lapse. If all did the same number, and it isn't zero,
  all win and nobody is a shrub.
- **Does "a longer lapse always grows more foliage" hold between posters?** We take it to hold
  within one poster, across all of its insects. Each poster has its own scale, so that a weekend
  and a year can both have a shrub.

## Rules that must always hold
1. Every chore that I did is one segment of my body, oldest at the tail, in its kind's color. I get
   nobody else's.
2. All segments on the poster are the same length.
3. If I did more than you, I stand taller than you, however we pose.
4. A longer lapse grows more foliage than a shorter one, whoever it belongs to.
5. Everyone's face and name can be seen.
6. The prize goes to whoever did the most, and "(we think)" to whoever did the least.
7. A line of the log that can't be read is reported, and never skipped. The log is never overwritten.
