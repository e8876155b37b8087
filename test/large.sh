#!/bin/sh
# A register of 200,000 entries, half of them in issued.txt too, a queue of 2,000 accessions, and one
# accrual of a million boxes.
set -eu

mkdir archive
awk 'BEGIN {
  for (c = 1; c <= 1000; c++) {
    print "COLLECTION C-" c " Collection " c
    for (n = 1; n <= 100; n++) {
      print "ISSUED C-" c " " 10 * n - 9 "-" 10 * n " 1998-03-02"
      print "WITHDRAWN C-" c " " 10 * n " 2004-11-30"
    }
  }
}' > archive/register.txt
grep '^ISSUED ' archive/register.txt > archive/issued.txt
{ seq 1000; seq 1000; } | sed 's/.*/C-& 5/' > queue
echo 'C-1 1000000' >> queue

"$PROGRAM" queue --register archive --labels labels --max-boxes 1000000 > out
test "$(tail -n 1 out)" = 'line 2001: C-1 boxes 1011-1001010'
test "$(wc -l < labels)" = 1010000
grep '^ISSUED ' archive/register.txt | cmp - archive/issued.txt
seq 1001 1001010 > expected
grep '^C-1	' labels | cut -f 2 | tr -d 'Box ' | cmp expected -

# The same with accession numbers, run twice, and then a reprint with every tenth box withdrawn.
awk '{ print $0, "2027." NR }' queue | tail -n 501 > numbered
run() { rm labels; "$PROGRAM" numbered --register archive --labels labels --max-boxes 1000000 "$@" > out; }
run
test "$(wc -l < labels)" = 1002500
run
test "$(grep -c 'already done$' out)" = 501
test ! -s labels
seq 1001020 10 2001010 | sed 's/.*/WITHDRAWN C-1 & 2027-01-07/' >> archive/register.txt
run --reprint
test "$(tail -n 1 out)" = 'line 501: C-1 boxes 1001011-2001010, labels written: 900000'
test "$(wc -l < labels)" = 902500
