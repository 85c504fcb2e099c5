#!/bin/sh
# However the log and --out lead to one real file, the command is refused and the log is kept.
set -eu

printf 'when,who,what\n2027-01-04,Mum,bins\n' > log.csv
cp log.csv original.csv
ln log.csv hard.csv
ln -s log.csv soft.csv

refused() {
  reason=$1
  shift
  status=0
  "$PROGRAM" "$@" 2> message || status=$?
  test "$status" = 1
  test "$(cat message)" = "stick-portrait: --out $reason"
  cmp log.csv original.csv
}

itself="is the log itself"
a_log="is a chore log, which would be lost"
no_picture="isn't an earlier picture, and would be lost"
for out in log.csv ./log.csv hard.csv soft.csv; do
  refused "$itself" log.csv -o "$out"
  refused "$itself" soft.csv -o "$out"
  refused "$a_log" - -o "$out" < log.csv
  refused "$a_log" - -o "$out" <> log.csv
  cat log.csv | refused "$a_log" - -o "$out"
  cat log.csv | refused "$a_log" /dev/stdin -o "$out"
done

refused "$a_log" - -o original.csv < log.csv
refused "$a_log" - -o /dev/stdout < original.csv >> log.csv

# A new file, an earlier poster or a stream may be written, wherever the log comes from.
"$PROGRAM" log.csv > printed.svg
"$PROGRAM" - -o new.svg < log.csv
"$PROGRAM" log.csv --seed 2 -o old.svg
"$PROGRAM" - -o old.svg < log.csv
cat log.csv | "$PROGRAM" - -o piped.svg
"$PROGRAM" log.csv -o /dev/stdout > named.svg
"$PROGRAM" log.csv -o /dev/stdout | cat > streamed.svg
for poster in new.svg old.svg piped.svg named.svg streamed.svg; do cmp printed.svg "$poster"; done

"$PROGRAM" log.csv -o /dev/null
mkfifo fifo
timeout 60 cmp printed.svg fifo &
"$PROGRAM" log.csv -o fifo
wait $!
{ echo heading; "$PROGRAM" log.csv -o /dev/stdout; } > page
"$PROGRAM" log.csv -o /dev/stderr 2>> page
echo heading | cat - printed.svg printed.svg | cmp - page

# A log is kept even if it can't be read as it stands.
cp log.csv plain.csv
echo "Our chores" | cat - plain.csv | tee original.csv > log.csv
for out in log.csv hard.csv soft.csv; do
  tail -n +2 log.csv | refused "$no_picture" - -o "$out"
done

iconv -f UTF-8 -t UTF-16 plain.csv | tee original.csv > log.csv
iconv -f UTF-16 -t UTF-8 log.csv | refused "$no_picture" - -o log.csv

# So is one that's only written after the command has started.
rm log.csv
{ sleep 1; cp original.csv log.csv; cat plain.csv; } | refused "$no_picture" - -o log.csv
