# Notes

## Open questions about the spec
None.

## Rules that must always hold
1. Every chore that I did in the poster's days is one segment of my body, oldest at the tail, in its
   kind's color. I get nobody else's.
2. All segments on the poster are the same length.
3. If I did more than you, I stand taller than you, however we pose. Height goes by heads, and not
   by antennae, so the idlest's drooping tips may be below those of someone excused who did fewer.
4. A longer lapse grows more foliage than a shorter one, whoever it belongs to. Foliage compares
   within one poster, since each has its own scale.
5. Every insect's face and name can be seen, whether the idlest stands or crouches.
6. Among the insects, the prize goes to whoever did the most, and "(we think)" to whoever did the
   least of those who aren't excused, unless they won.
7. Every row that I wrote in the log counts, or I'm told which line stopped the poster, even if that
   line is outside the chosen days.
8. Saving a poster never destroys anything but an earlier picture.
9. If I split the log's days among several posters, each chore is on exactly one of them.
10. Time away grows no foliage: my lapses and my time away add up to exactly the poster's days.
11. Everyone in the log is named once on the poster, and no suitcase or label hides a face, a name
    or the key.
12. If I was away for more than half of the poster's time, I'm never labeled "(we think)".
13. If nobody with an insect is excused, the rule about excuses changes nothing on the poster.
14. No name, label or arrow lies on a crown, a plunger or its rays, with any seed.

## Other rules
- Segments go in time order. Chores at the same second keep the log's order.
- Someone who was away for more than half of the poster's time is excused. That's counted to the
  second, over all of their trips, and exactly half isn't enough. They're drawn like any other
  worker, even with no chores, and can win.
- The idlest is whoever did the fewest chores among those who aren't excused, and any of those who
  tie. That needn't be the one with the longest lapse. A winner is never the idlest, so a poster may
  have none. If all did the same number, and it isn't zero, all win.
- A lapse that's tiny beside the longest, at about a fiftieth or less, may be too small to see.
- Kinds are a guess, from a fixed order of cues, and the `kind` column is the way out.
- The log's days run from its first date to its last, and the poster covers the chosen ones among
  them. The time at home before someone's first chore in those days sprouts at their tail, and the
  time since their last at their neck.
- A date on a line with no job counts toward the log's days, so it can stretch the poster up to
  today, and it moves `latest`. Such a line doesn't bring anyone home. A move's date doesn't count,
  so a log of only moves has nothing to draw.
- `latest` is written in small letters. If one option is given twice, only the later one is read.
- Segments, lapses, tallies, the prize, the idlest and the key go by the poster's days alone. Who
  takes part, how their name is spelled and whether they're away go by the whole log.
- An `away` lasts until that person's next `back`, `home` or chore. Someone whose very first move or
  chore is `back` or `home` was away until then. Ties go in the log's order.
- A trip leaves one lapse at its joint, of the time at home on both sides. Zero grows nothing.
- Someone who's away for all of the poster's time, with no chore in it, is only named after "Away:".
  That list breaks between names, and inside one only if it's too wide for a line.
- A suitcase takes 24 hours away in the poster's days. Separate trips add up.
- A date with no time is noon. Times are read to the second. A leap second, in a full timestamp with
  an offset, counts as the second before it.
- Names that differ only in case, extra spaces, invisible characters or a curly apostrophe are one
  person, shown as first spelled. The same goes for kinds and for the columns' headings. Turkish ı
  and İ don't match I and i. Two identical lines are two chores.
- Columns may come in any order, and extra ones are ignored. Semicolons, tabs or bars may separate
  them, and the first line says which. A log with no date in it is refused, and so is one with two
  columns of the same name.
- A line that's empty, or has only spaces and tabs, is skipped, even above the header. It still
  counts in line numbers.
- Foliage goes by the square of the lapse. The scale gives the idlest a whole shrub, unless that
  would give somebody more than two. With no idlest, a shrub is a lapse of all the poster's time,
  unless that leaves everyone with less than half a shrub. Then the leafiest has just half.
- Buds count toward the half shrub that each of the idlest needs to crouch. When they stand, they
  have legs and drooping antennae, and they neither jostle nor are jostled.
- The idlest also stand upright where a crouch wouldn't keep their rank. It has to hold their heads
  above everyone who did fewer chores, by the fifth of a segment that one more chore is always
  worth.
- A shrub's foliage leans toward its eyes, and its small clumps spread out around them. A big clump
  near the tail rests on the grass. Their twigs still start at the quiet joint.
- Two people who tie may differ in height, by less than a segment, since their poses differ.
- The keenest stand in the middle. A shrub crouches, so its height understates its chores, and
  leaves may partly hide its segments, but nobody else's. The number under each insect is exact.
- Segments shrink so that the tallest insect fits, and are plain bands beyond 78 chores. Bands too
  thin to see blend into a sample of their colors. The poster widens for more people, for longer
  names and to keep the idlest's label clear of a prize, but not for tallies, which touch from about
  200,000 chores each.
- There are 14 crayons for kinds. Beyond that, the rarest unrecognized kinds are gray "odd jobs".
  A kind that's too wide for the key goes on several lines.
- Names are hand-lettered in the Latin alphabet, with the common accents. A line with any other
  character uses the viewer's fonts. After "Away:", only that name does.
- Black segments have a pale outline, so that a run of them can be counted. It belongs to the black
  crayon, whether the bins or another kind has it. Navy has none.
- Standard output and error count as devices even when they're sent to a file. So `-o /dev/stdout
  >> page.html` adds the poster to that file, unless it starts like a log.
- The same log, days, title and seed always give the same poster.
