# Reviews

## 7 January 2027, at dfae8f5
Tried on the built program:
- 4,000 random logs with trips, ties and chosen days, against a separate model of the excused, the
  idlest, the winners, suitcases, the "Away:" list, segments and head heights. All agreed. The 2,399
  with nobody excused gave the same bytes as the build from before that ticket.
- Odd CSV, dates, names and titles, a log cut short or pasted twice, and the years 0 and 9999.
- `-o` on links, pipes, devices, the log itself and a file written meanwhile, and piping a poster
  back in.
- 200,000 chores, 3,000 people, 20,000 absentees and very long names. Each took under 3 seconds.
- About 25 posters in Chromium, by eye or by counting the pixels that the foliage adds.

### Bug: a long poster with no idlest can show no foliage at all
Mum cooks daily for a year but for one four-day lapse, and Ella leaves home in April:

    { echo when,who,what
      for d in $(seq 0 149) $(seq 153 364); do date -d "2026-01-01 +$d days" '+%F 18:00,Mum,cooked'; done
      for d in $(seq 0 119); do date -d "2026-01-01 +$d days" '+%F 18:00,Ella,washing up'; done
      echo '2026-04-30 19:00,Ella,away'
    } > year.csv
    tmp/main year.csv -o year.svg

**Right:** leaves show at Mum's 96-hour lapse, and more than at her 24-hour ones. SPEC.md says that
"wherever someone's record goes quiet, bark and leaves sprout from that joint". README.md and
NOTES.md only let a lapse go unseen if it's tiny beside the longest, and this one is the longest.

**Got:** two bare insects, over a key that still explains the leaves. In Chromium, at twice the
poster's size, deleting all of the foliage makes no pixel look different. Even a week's lapse is a
speck of 63 pixels. Before Ella could be excused, this log showed a clear clump at that lapse. Two
people who tie over such a year are bare too.

### For the owner to decide
These follow the written rules, or are gaps that README.md or NOTES.md names. The logs cover 4 to 10
January, and the numbers are chores.
1. **The idlest often isn't a shrub in just the week that the ticket describes.** With Mum 10, Sam 3
   and Ella 2, excused, Sam stands on six legs with his stripes showing. The ticket says that he
   becomes the shrub with eyes. NOTES.md asks about this.
2. **Someone excused can look the idlest, and the taller.** Mum 14, Dad 9 and Sam 6 are spread
   evenly, and Ella does none and leaves on Thursday at 09:36. Ella is a face in a bush that's bigger
   than Sam's shrub, and her antennae top his, though he did six more. NOTES.md asks about antennae.
3. **One chore can cancel a holiday, with no warning.** `2027-01-05,Ella,away` means noon, so
   `2027-01-05 13:00,Ella,fed the cat` brings her home, and `2027-01-10,Ella,back` does nothing. She
   gets no suitcase, and beside Sam 2 and Mum 3 she's "Ella (we think)".
4. **A day trip in a newest-first log lasts for good.** `2027-01-04,Sam,back` above
   `2027-01-04,Sam,away` leaves him away all week, as "Away: Sam". README.md says that lines may come
   in any order, and only NOTES.md says that order settles such a tie.
5. **A move with anything added counts as a chore.** `away at camp`, `away.`, `back home`, or `away`
   with the kind `holiday` each earn a segment, and excuse nobody.
6. **The head can hide a longer lapse while a shorter one shows.** Dad does nothing, and Mum works
   on the 9th at 12:00, and the 10th at 12:00 and 17:00. With `--seed 2`, her 5-hour lapse shows 326
   pixels and her last 7 hours show 3. That's a 24th of the longest, and NOTES.md says a fiftieth.
   With the default seed, the D of Dad's label also lies on her plunger, though it can be read.
7. **`-o` replaces anything that begins with `<svg`.** A page.html that was started by
   `-o /dev/stdout >> page.html`, as in NOTES.md, and then had notes added, lost them to a later
   `-o page.html`.

## 7 January 2027, a second look, at 5ccb730
The code is the same as above, so that review's bug and questions stand. Tried on the built program:
- 2,000 random logs with trips and up to 20 kinds, around new years and leap days, against a
  separate model of each lapse. All agreed. A longer lapse always had more leaf area, whoever's it
  was, each segment had its key's color, and `latest` gave the same bytes as `--from` and `--to`.
- 12,000 small logs with mixed line ends, stray quotes and cells of several lines, to see that each
  row counts or the right line is named. That found bugs 2 and 3.
- Spreadsheet exports, ditto marks, other ways to write a time, and pairs of names that look alike.
- Twelve saves to one file at once, a save that fails halfway, and a full or closed standard output.
  The file always held one whole poster, and each failure was reported.
- 100,000 different jobs, 200,000 moves, 16,000 columns and a million empty rows, each in under 2
  seconds.
- In Chromium, pointing at every segment of five posters, printing two to PDF, which took one page
  each, and twelve by eye. No other browser was tried.

The three bugs are small. Each breaks rule 7 of NOTES.md: "Every row that I wrote in the log counts,
or I'm told which line stopped the poster". The first is by far the likeliest to be met.

### Bug 1: one byte that isn't UTF-8 stops the poster, and no line is named
Byte 222, in octal, is the curly apostrophe of Windows-1252, which spreadsheets often save CSV in.

    printf 'when,who,what\n2027-01-04,Mum,cooked\n2027-01-05,Sam,made Dad\222s tea\n' | tmp/main -

**Right:** a refusal that names line 3, since every other line is fine.

**Got:** exit 1, and only "the log isn't UTF-8 text". A test expects those words for a Latin-1 file,
so the owner may prefer to give rule 7 an exception.

### Bug 2: with mixed line ends, a blank first line can lose rows with no warning
This takes a very odd file, and came up in 3 of the 12,000.

    printf '\nwhen,who,what,note\r2027-01-04,Mum,cooked,\n2027-01-05,Sam,bins,\r2027-01-06,Dad,mowed,\n' |
      tmp/main - -o mixed.svg

**Right:** Mum, Sam and Dad with a chore each, as without the first `\n`, or else a refusal. NOTES.md
says that an empty line is skipped, even above the header.

**Got:** exit 0, and a poster of Sam alone.

### Bug 3: in a log whose lines end in CR, an error can name the wrong line

    printf 'when,who,what\r2027-01-04,Mum,"cooked\rand served"\r2027-01-05,Sam,bins\r2027-01-66,Dad,mowed\r' |
      tmp/main -

**Right:** line 5, which is what the same log gets with `\n` for each `\r`.

**Got:** "line 4: expected a time like ...". Line 4 is Sam's, and is fine. The number is one too low
for each line break in an earlier quoted cell.

### For the owner to decide
These follow the written rules. In the first two, Mum has chores on 4 and 10 January and Sam has one
on the 6th.
1. **A range of hours is read as a time zone, so a day out can excuse a whole week.** With
   `2027-01-04 09:00-17:00,Dad,away`, the `-17:00` is ignored as an offset, and Dad never comes back.
   He did nothing, but is excused, and the poster says "Sam (we think)". With separate `away` and
   `back` lines it says "Dad (we think)". No place has an offset of 17 hours.
2. **A `back` with no `away` is ignored once there's any earlier chore, with no warning.**
   `2027-01-09,Ella,back` by itself excuses Ella. Add `2027-01-09 10:00,Ella,unpacked`, which comes
   before that date's noon, and she was never away, and is "Ella (we think)". So she is with
   `--week latest`, if she has just a chore in December. A forgotten `away` thus shames someone whose
   holiday the log shows.
3. **A shrub's segments can't always be counted.** With Mum 60, Sam 50 and Dad 40, at random times
   over 30 days, one of Dad's was wholly covered, so it couldn't be pointed at, and several were
   slivers. NOTES.md only says that leaves may partly hide them. With 7 to 15 chores, all showed.
4. **Everyday jobs can get the wrong color.** "put the dustbin out" is cleaning, and "cooked hot
   dogs" is pets. README.md says that the guess can be wrong.
