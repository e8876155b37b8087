#!/bin/sh
# Six archivists run their queues at once, on a register that crashes for each OLD collection.
set -eu

mkdir archive
echo 'COLLECTION MS-12 Mayor' > archive/register.txt
for run in 1 2 3 4 5 6; do
  printf 'COLLECTION OLD-%s Old\nISSUED OLD-%s 1 n.d.\n' "$run" "$run" >> archive/register.txt
  { yes 'MS-12 2' | head -n 25; echo "OLD-$run 1"; yes 'MS-12 2' | head -n 25; } > "queue$run"
done

runs=
for run in 1 2 3 4 5 6; do
  "$PROGRAM" "queue$run" --register archive --labels labels > "out$run" &
  runs="$runs $!"
done
failed=0
for run in $runs; do wait "$run" || failed=1; done
test "$failed" = 0

seq 600 > expected
grep '^MS-12' labels | cut -f 2 | tr -d 'Box ' | diff expected -
test "$(grep -c '^ISSUED MS-12 ' archive/register.txt)" = 300
grep ' accrual$' archive/register.txt | cmp - archive/issued.txt
test "$(grep -c '^OLD-.	Box 2	' labels)" = 6

# When they all run the same queue, each accession is recorded and labelled once.
seq 50 | sed 's/.*/MS-12 2 2027.&/' > queue
runs=
for run in 1 2 3 4 5 6; do
  "$PROGRAM" queue --register archive --labels more-labels > "out$run" &
  runs="$runs $!"
done
for run in $runs; do wait "$run" || failed=1; done
test "$failed" = 0

seq 601 700 > expected
cut -f 2 more-labels | tr -d 'Box ' | diff expected -
test "$(cat out? | grep -c 'already done')" = 250
