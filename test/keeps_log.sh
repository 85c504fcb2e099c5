#!/bin/sh
# However the log and --out lead to one real file, the command is refused and the log is kept.
set -eu

printf 'when,who,what\n2027-01-04,Mum,bins\n' > log.csv
cp log.csv original.csv
ln log.csv hard.csv
ln -s log.csv soft.csv

refused() {
  status=0
  "$PROGRAM" "$@" 2> message || status=$?
  test "$status" = 1
  test "$(cat message)" = "stick-portrait: --out is the log itself"
  cmp log.csv original.csv
}

for out in log.csv ./log.csv hard.csv soft.csv; do
  refused log.csv -o "$out"
  refused soft.csv -o "$out"
  refused - -o "$out" < log.csv
done

# Here the system can't say which file the log came from.
kept() {
  status=0
  "$PROGRAM" "$@" 2> message || status=$?
  cmp log.csv original.csv
  test "$status" = 1
  test "$(cat message)" = "stick-portrait: --out is a chore log, which would be lost"
}

cat log.csv | kept - -o log.csv
cat log.csv | kept /dev/stdin -o soft.csv
kept - -o log.csv <> log.csv

# Any other file may be written, whether it's new or not, and wherever the log comes from.
"$PROGRAM" log.csv > printed.svg
"$PROGRAM" - -o new.svg < log.csv
"$PROGRAM" - -o original.csv < log.csv
cat log.csv | "$PROGRAM" - -o piped.svg
for poster in new.svg original.csv piped.svg; do cmp printed.svg "$poster"; done
