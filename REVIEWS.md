# Reviews

## 7 January 2027, at dfae8f5
Tried on the built program:
- 4,000 random logs with trips, ties and chosen days, against a separate model of the excused, the
  idlest, the winners, suitcases, the "Away:" list, segments and head heights. All agreed. The 2,399
  with nobody excused gave the same bytes as the build from before that ticket.
- Odd CSV, dates, names and titles, a log cut short or pasted twice, and the years 0 and 9999.
- `-o` on links, pipes, devices, the log itself and a file written meanwhile, and piping a poster
  back in.
- 200,000 chores, 3,000 people, 20,000 absentees and very long names. Each took under 3 seconds.
- About 25 posters in Chromium, by eye or by counting the pixels that the foliage adds.

### Bug: a long poster with no idlest can show no foliage at all
Mum cooks daily for a year but for one four-day lapse, and Ella leaves home in April:

    { echo when,who,what
      for d in $(seq 0 149) $(seq 153 364); do date -d "2026-01-01 +$d days" '+%F 18:00,Mum,cooked'; done
      for d in $(seq 0 119); do date -d "2026-01-01 +$d days" '+%F 18:00,Ella,washing up'; done
      echo '2026-04-30 19:00,Ella,away'
    } > year.csv
    tmp/main year.csv -o year.svg

**Right:** leaves show at Mum's 96-hour lapse, and more than at her 24-hour ones. SPEC.md says that
"wherever someone's record goes quiet, bark and leaves sprout from that joint". README.md and
NOTES.md only let a lapse go unseen if it's tiny beside the longest, and this one is the longest.

**Got:** two bare insects, over a key that still explains the leaves. In Chromium, at twice the
poster's size, deleting all of the foliage makes no pixel look different. Even a week's lapse is a
speck of 63 pixels. Before Ella could be excused, this log showed a clear clump at that lapse. Two
people who tie over such a year are bare too.

### For the owner to decide
These follow the written rules, or are gaps that README.md or NOTES.md names. The logs cover 4 to 10
January, and the numbers are chores.
1. **The idlest often isn't a shrub in just the week that the ticket describes.** With Mum 10, Sam 3
   and Ella 2, excused, Sam stands on six legs with his stripes showing. The ticket says that he
   becomes the shrub with eyes. NOTES.md asks about this.
2. **Someone excused can look the idlest, and the taller.** Mum 14, Dad 9 and Sam 6 are spread
   evenly, and Ella does none and leaves on Thursday at 09:36. Ella is a face in a bush that's bigger
   than Sam's shrub, and her antennae top his, though he did six more. NOTES.md asks about antennae.
3. **One chore can cancel a holiday, with no warning.** `2027-01-05,Ella,away` means noon, so
   `2027-01-05 13:00,Ella,fed the cat` brings her home, and `2027-01-10,Ella,back` does nothing. She
   gets no suitcase, and beside Sam 2 and Mum 3 she's "Ella (we think)".
4. **A day trip in a newest-first log lasts for good.** `2027-01-04,Sam,back` above
   `2027-01-04,Sam,away` leaves him away all week, as "Away: Sam". README.md says that lines may come
   in any order, and only NOTES.md says that order settles such a tie.
5. **A move with anything added counts as a chore.** `away at camp`, `away.`, `back home`, or `away`
   with the kind `holiday` each earn a segment, and excuse nobody.
6. **The head can hide a longer lapse while a shorter one shows.** Dad does nothing, and Mum works
   on the 9th at 12:00, and the 10th at 12:00 and 17:00. With `--seed 2`, her 5-hour lapse shows 326
   pixels and her last 7 hours show 3. That's a 24th of the longest, and NOTES.md says a fiftieth.
   With the default seed, the D of Dad's label also lies on her plunger, though it can be read.
7. **`-o` replaces anything that begins with `<svg`.** A page.html that was started by
   `-o /dev/stdout >> page.html`, as in NOTES.md, and then had notes added, lost them to a later
   `-o page.html`.
