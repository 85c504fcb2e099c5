# Notes

## Open questions about the spec
None.

## Rules that must always hold
1. Every chore that I did in the poster's days is one segment of my body, oldest at the tail, in its
   kind's color. I get nobody else's.
2. All segments on the poster are the same length.
3. If I did more than you, I stand taller than you, however we pose. Height goes by heads, and not
   by antennae, so the idlest's drooping tips may be below those of someone excused who did fewer.
4. A longer lapse grows more foliage than a shorter one, whoever it belongs to. Foliage compares
   within one poster, since each has its own scale.
5. Everyone in the log is named once, and every insect's face and name can be seen, in any pose and
   with any seed. No suitcase or label hides a face, a name or the key, and no name, label or arrow
   lies on a crown, a plunger or its rays.
6. Among the insects, the prize goes to whoever did the most. "(we think)" goes to whoever did the
   least, unless they won, and never to someone who was away for more than half of the poster's
   time. Those people are excused, and don't count in finding who did the least.
7. Every row that I wrote in the log counts, or I'm told which line stopped the poster, even if that
   line is outside the chosen days.
8. Saving a poster never destroys anything but an earlier picture.
9. If I split the log's days among several posters, each chore is on exactly one of them.
10. Time away grows no foliage: my lapses and my time away add up to exactly the poster's days.

## Other rules
These are the rules that neither SPEC.md nor README.md gives.

**Reading the log**
- Columns may come in any order, and extra ones are ignored. Semicolons, tabs or bars may separate
  them, and the first line says which. A log with two columns of the same name is refused.
- A line that's empty, or has only spaces and tabs, is skipped, even above the header. It still
  counts in line numbers. Two identical lines are two chores.
- LF, CRLF and CR each end one line, in any mix, and in a quoted cell too. A byte that isn't UTF-8
  is reported before any other flaw in the lines. A cell that has both a line break and the
  separator is reported by the line where its row starts.
- Times are read to the second. A leap second, in a full timestamp with an offset, counts as the
  second before it.
- Names that differ only in case, extra spaces, invisible characters or a curly apostrophe are one
  person, shown as first spelled. Kinds and the columns' headings are matched in the same way.
  Turkish ı and İ don't match I and i.
- A kind is guessed from a fixed order of cues, and the first that matches wins.

**Days and trips**
- A date on a line with no job counts toward the log's days, so it can stretch the poster up to
  today, and it moves `latest`. Such a line doesn't bring anyone home. A log with no dates, or with
  dates only on its moves, has nothing to draw.
- Segments, lapses, tallies, the prize, the idlest and the key go by the poster's days alone. Who
  takes part, how their name is spelled and whether they're away go by the whole log.
- The time at home before someone's first chore in those days sprouts at their tail, and the time
  since their last at their neck. A trip leaves one lapse at its joint, of the time at home on both
  sides. A lapse of zero grows nothing.
- Time away is counted to the second, and separate trips add up, for a suitcase and for an excuse.

**Insects and foliage**
- All who tie share the prize or the label. If all did the same number of chores, they all win,
  unless it's zero. The idlest needn't be the one with the longest lapse.
- The keenest stand in the middle. Two people who tie may differ in height, by less than a segment,
  since their poses differ.
- Foliage goes by the square of the lapse. The scale gives the idlest a whole shrub, unless that
  would give somebody more than two. With no idlest, a shrub is a lapse of all the poster's time,
  unless that leaves everyone with less than half a shrub. Then the leafiest has just half.
- Buds count toward the half shrub that each of the idlest needs to crouch. A crouch also has to
  hold their heads above everyone who did fewer chores, by the fifth of a segment that one more
  chore is always worth.
- When the idlest stand, they have legs, sleepy eyes, drooping antennae and their arrow, and they
  neither jostle nor are jostled.
- A shrub's foliage leans toward its eyes, and its small clumps spread out around them. A big clump
  near the tail rests on the grass. Their twigs still start at the quiet joint.
- A shrub crouches, so its height understates its chores. Its segments can be hidden by each other,
  as well as by leaves, which hide nobody else's. The number under each insect is exact.
- The head can hide a lapse that's a 24th of the longest. Anywhere on the body, one that's about a
  fiftieth or less may be too small to see.

**Size, colors and lettering**
- Segments shrink so that the tallest insect fits, and are plain bands beyond 78 chores. Bands too
  thin to see blend into a sample of their colors. The poster widens for more people, for longer
  names and to keep the idlest's label clear of a prize, but not for tallies, which touch from about
  200,000 chores each.
- There are 14 crayons for kinds. Beyond that, the rarest unrecognized kinds are gray "odd jobs".
- Black segments have a pale outline, so that a run of them can be counted. It belongs to the black
  crayon, whether the bins or another kind has it. Navy has none.
- The key shows a kind as it's first spelled, but in small letters, so "DIY" is "diy". A kind that's
  too wide for the key goes on several lines.
- Days away are written under the tally, as in "away 3 days". The "Away:" list is above the key. It
  breaks between names, and inside one only if it's too wide for a line.
- Names are hand-lettered in the Latin alphabet, with the common accents. A line with any other
  character uses the viewer's fonts. After "Away:", only that name does.

**The command**
- `latest` is written in small letters. If one option is given twice, only the later one is read.
- Standard output and error count as devices even when they're sent to a file. So `-o /dev/stdout
  >> page.html` adds the poster to that file, unless it starts like a log.
- The same log, days, title and seed always give the same poster.
