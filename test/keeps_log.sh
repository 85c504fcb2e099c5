#!/bin/sh
# However the log and --out lead to one real file, the command is refused and the log is kept.
set -eu

printf 'when,who,what\n2027-01-04,Mum,bins\n' > log.csv
cp log.csv original.csv
ln log.csv hard.csv
ln -s log.csv soft.csv

refused() {
  reason=$1
  shift
  status=0
  "$PROGRAM" "$@" 2> message || status=$?
  test "$status" = 1
  test "$(cat message)" = "stick-portrait: --out is $reason"
  cmp log.csv original.csv
}

itself="the log itself"
a_log="a chore log, which would be lost"
for out in log.csv ./log.csv hard.csv soft.csv; do
  refused "$itself" log.csv -o "$out"
  refused "$itself" soft.csv -o "$out"
  refused "$a_log" - -o "$out" < log.csv
  refused "$a_log" - -o "$out" <> log.csv
  cat log.csv | refused "$a_log" - -o "$out"
  cat log.csv | refused "$a_log" /dev/stdin -o "$out"
done

refused "$a_log" - -o original.csv < log.csv

# Any other file may be written, whether it's new or not, and wherever the log comes from.
"$PROGRAM" log.csv > printed.svg
"$PROGRAM" - -o new.svg < log.csv
"$PROGRAM" log.csv --seed 2 -o old.svg
"$PROGRAM" - -o old.svg < log.csv
cat log.csv | "$PROGRAM" - -o piped.svg
"$PROGRAM" log.csv -o /dev/stdout > named.svg
"$PROGRAM" log.csv -o /dev/stdout | cat > streamed.svg
for poster in new.svg old.svg piped.svg named.svg streamed.svg; do cmp printed.svg "$poster"; done
