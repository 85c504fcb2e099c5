# Notes

## Open questions about the spec
- **Is `-o /dev/stdout` a device when the shell has sent it to a file?** We take it to be one, and
  likewise /dev/stderr, so `>> page.html` adds the poster to that file, unless it starts like a log.

## Rules that must always hold
1. Every chore that I did is one segment of my body, oldest at the tail, in its kind's color. I get
   nobody else's.
2. All segments on the poster are the same length.
3. If I did more than you, I stand taller than you, however we pose.
4. A longer lapse grows more foliage than a shorter one, whoever it belongs to. Foliage compares
   within one poster, since each has its own scale.
5. Everyone's face and name can be seen, whether the idlest stands or crouches.
6. The prize goes to whoever did the most, and "(we think)" to whoever did the least.
7. Every row that I wrote in the log is on the poster, or I'm told which line stopped it.
8. Saving a poster never destroys anything but an earlier picture.

## Other rules
- Segments go in time order. Chores at the same second keep the log's order.
- The idlest is whoever did the fewest chores, and everyone who ties with them. That needn't be the
  one with the longest lapse. If all did the same number, and it isn't zero, all win.
- A lapse that's tiny beside the longest, at about a fiftieth or less, may be too small to see.
- Kinds are a guess, from a fixed order of cues, and the `kind` column is the way out.
- The poster covers whole days, from the log's first date to its last. The time before someone's
  first chore sprouts at their tail, and the time since their last at their neck.
- A date on a line with no job counts toward those days, so it can stretch the poster up to today.
- A date with no time is noon. Times are read to the second. A leap second, in a full timestamp with
  an offset, counts as the second before it.
- Names that differ only in case, extra spaces, invisible characters or a curly apostrophe are one
  person, shown as first spelled. The same goes for kinds and for the columns' headings. Turkish ı
  and İ don't match I and i. Two identical lines are two chores.
- Columns may come in any order, and extra ones are ignored. Semicolons, tabs or bars may separate
  them, and the first line says which. A log with no date in it is refused, and so is one with two
  columns of the same name.
- A line that's empty, or has only spaces and tabs, is skipped, even above the header. It still
  counts in line numbers.
- Foliage goes by the square of the lapse. The scale gives the idlest a whole shrub, unless that
  would give somebody more than two.
- Buds count toward the half shrub that each of the idlest needs to crouch. When they stand, they
  have legs and drooping antennae, and they neither jostle nor are jostled.
- A shrub's foliage leans toward its eyes, and its small clumps spread out around them. A big clump
  near the tail rests on the grass. Their twigs still start at the quiet joint.
- Two people who tie may differ in height, by less than a segment, since their poses differ.
- The keenest stand in the middle. A shrub crouches, so its height understates its chores, and
  leaves may partly hide its segments, but nobody else's. The number under each insect is exact.
- Segments shrink so that the tallest insect fits, and are plain bands beyond 78 chores. Bands too
  thin to see blend into a sample of their colors. The poster widens for more people and longer
  names, but not for tallies, which touch from about 200,000 chores each.
- There are 14 crayons for kinds. Beyond that, the rarest unrecognized kinds are gray "odd jobs".
  A kind that's too wide for the key goes on several lines.
- Names are hand-lettered in the Latin alphabet, with the common accents. A line with any other
  character uses the viewer's fonts.
- The same log, title and seed always give the same poster.
