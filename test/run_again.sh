#!/bin/sh
# Runs queues with accession numbers again, reprints them, and edits the records in between.
set -eu
. "$(dirname "$0")/common.sh"

# A mistyped line is corrected, and the whole queue is run again. OLD-2 crashes the register.
start_afresh < /dev/null
expect_run 'MS-12 40 2027.014\nSOC3 1 2027.015\nOLD-2 4 A27/16\n' 1 <<'END'
line 1: MS-12 boxes 41-80
line 3: OLD-2 boxes 7-10
END
expect_labels 44
grep -q 'except 2\. The queue can be run again\.$' err
expect_run 'MS-12 40 2027.014\nSOC-3 1 2027.015\nOLD-2 4 A27/16\n' 0 <<'END'
line 1: MS-12 boxes 41-80, already done
line 2: SOC-3 box 8
line 3: OLD-2 boxes 7-10, already done
END
expect_labels 1
grep '\]$' archive/register.txt | cmp - archive/issued.txt

expect_run 'MS-12 41 2027.014\nNEW-1 2 2027.014\nNEW-1 2 2027.014\nNEW-1 2 2027.14\nNEW-1 1\nNEW-1 1
MS-12 40 boxes\nMS-12 1 000\nMS-12 1 n.d.\n' 1 <<'END'
line 2: NEW-1 boxes 1-2
line 3: NEW-1 boxes 1-2, already done
line 4: NEW-1 boxes 3-4
line 5: NEW-1 box 5
line 6: NEW-1 box 6
END
expect_labels 6
grep -q '^line 1: refused: .*41-80' err

save_register <<'END'
ISSUED MS-12 41-80 2027-01-07 accrual [2027.014]
ISSUED SOC-3 8-8 2027-01-07 accrual [2027.015]
WITHDRAWN MS-12 79-80 2027-01-07 duplicates
END
cp archive/register.txt before
expect_run 'MS-12 40 2027.014\nSOC-3 1 2027.015\nMS-12 2 2027.099\nMS-12 1\n' 1 --reprint <<'END'
line 1: MS-12 boxes 41-80, labels written: 38
line 2: SOC-3 box 8, labels written: 1
END
expect_labels 39
test "$(grep -c '^line [34]: refused' err)" = 2
cmp before archive/register.txt

echo 'WITHDRAWN MS-12 41-80 2027-01-07 entered by mistake' | save_register
expect_run 'MS-12 40 2027.014\nMS-12 2 2027.099\nSOC-3 1 2027.015\n' 1 <<'END'
line 2: MS-12 boxes 81-82
END
expect_labels 2
grep -q '^line 1: not recorded: issued.txt has this accession' err
grep -q '^line 3: not recorded: the register has lost SOC-3 box 8' err

# Every line of issued.txt can be copied back.
save_register < archive/issued.txt
expect_run 'MS-12 40 2027.014\nSOC-3 1 2027.015\n' 0 <<'END'
line 1: MS-12 boxes 41-80, already done
line 2: SOC-3 box 8, already done
END
expect_labels 0

# Accessions that were entered by hand.
start_afresh <<'END'
ISSUED MS-12 41-45 2026-12-01 accrual [2026.090] shelved in bay 4
ISSUED SOC-3 8-9 2026-12-01 accrual 2026.091
ISSUED OLD-2 7-8 c.1962 accrual [1962/4]
END
expect_run 'MS-12 5 2026.090\nMS-12 5 2026.090\nMS-12 1 2026.09\nSOC-3 2 2026.091\nOLD-2 2 1962/4\n' 1 <<'END'
line 1: MS-12 boxes 41-45, labels written: 5
line 2: MS-12 boxes 41-45, already done
line 3: MS-12 box 46
line 5: OLD-2 boxes 7-8, labels written: 2
END
expect_labels 8
grep -q '^line 4: not recorded' err

# Anything may follow the bracket, in either file, so a queue's remark can't begin with one.
start_afresh <<'END'
ISSUED MS-12 41-80 2027-01-05 accrual [2027.014], gift of the Brandt family
ISSUED SOC-3 8-8 2027-01-05 accrual [2027.015].
END
echo 'ISSUED SOC-3 8-8 2027-01-05 accrual [2027.015]; damp' > archive/issued.txt
expect_run 'MS-12 40 2027.014\nSOC-3 1 2027.015\nNEW-1 2 -- [2027.016], second van
NEW-1 2 -- [c.1962] minutes\nNEW-1 2 -- [sic] minutes\nMS-12 40 2027.014\n' 1 <<'END'
line 1: MS-12 boxes 41-80, labels written: 40
line 2: SOC-3 box 8, labels written: 1
line 5: NEW-1 boxes 1-2
line 6: MS-12 boxes 41-80, already done
END
expect_labels 43
grep -qF 'every line is done except 3, 4.' err

# Any other mention of its number holds a new accession up. The third has a no-break space.
start_afresh <<END
ISSUED MS-12 41-42 2027-01-05 Accrual [2027.014]
ISSUED MS-12 43-46 2027-01-05 accrual [2027.015; 2027.016]
ISSUED MS-12 47-48 2027-01-05 accrual$(printf '\302\240')[2027.017]
ISSUED MS-12 49 2027-01-05 came as 2027.018.
ISSUED MS-12 50 2027-01-05 accrual [2027.019.2] was A-27/16
WITHDRAWN MS-12 38 2027-01-05 swapped for 2027.020
END
expect_run 'MS-12 2 2027.014\nMS-12 2 2027.016\nMS-12 2 2027.017\nMS-12 1 2027.018\nMS-12 1 2027.019
MS-12 1 27/16\nMS-12 1 2027.020\nMS-12 1 2027.01\nSOC-3 1 2027.014\n' 1 <<'END'
line 5: MS-12 box 51
line 6: MS-12 box 52
line 7: MS-12 box 53
line 8: MS-12 box 54
line 9: SOC-3 box 8
END
expect_labels 5
grep -q '^line 2: not recorded: .* MS-12 boxes 43-46 .*"accrual \[2027.016\]"' err
grep -qF 'every line is done except 1, 2, 3, 4. The queue can be run again.' err

# Records that disagree.
start_afresh <<'END'
ISSUED MS-12 41-50 2026-12-02 accrual [2026.092]
ISSUED NEW-1 1-2 2026-12-02 accrual [2026.093]
ISSUED NEW-1 3-4 2026-12-03 accrual [2026.093]
ISSUED SOC-3 8-9 2026-12-02 accrual [2026.094]
ISSUED SOC-3 8-9 2026-12-02 accrual [2026.094]
ISSUED OLD-2 8-9 2026-12-02 accrual [2026.095]
END
cat > archive/issued.txt <<'END'
ISSUED MS-12 41-43 2026-12-01 accrual [2026.090]
ISSUED OLD-2 7-8 2026-12-01 accrual [2026.095]
END
expect_run 'MS-12 10 2026.092\nMS-12 3 2026.090\nNEW-1 2 2026.093\nSOC-3 2 2026.094\nOLD-2 2 2026.095
NEW-1 1\n' 1 <<'END'
line 4: SOC-3 boxes 8-9, labels written: 2
line 6: NEW-1 box 5
END
expect_labels 3
grep -q "Don't queue the others again\.$" err

# The register also issues an accession's boxes on another line. New accruals carry on.
start_afresh <<'END'
ISSUED MS-12 31-33 2027-01-05 accrual [2027.014]
ISSUED SOC-3 6-7 2027-01-05 accrual [2027.015]
ISSUED NEW-1 1-2 2027-01-05 accrual [2027.016]
ISSUED NEW-1 2-3 2027-01-06 accrual [2027.017]
END
expect_run 'MS-12 3 2027.014\nSOC-3 2 2027.015\nNEW-1 2 2027.016\nNEW-1 2 2027.017\nMS-12 1 2027.018\n' 1 <<'END'
line 2: SOC-3 boxes 6-7, labels written: 1
line 5: MS-12 box 41
END
expect_labels 2
grep -q '^line 1: not recorded: .*MS-12 boxes 31-33, but the register has boxes 1-40 ' err

# That holds up one that was done before, too.
save_register <<'END'
ISSUED MS-12 41-41 2027-01-07 accrual [2027.018]
ISSUED MS-12 42-44 2027-01-05 accrual [2027.014]
ISSUED SOC-3 6-7 2027-01-05 accrual [2027.015]
ISSUED SOC-3 5-6 1989-04-03 copied from the card index
END
expect_run 'MS-12 3 2027.014\nMS-12 1 2027.018\nSOC-3 2 2027.015\n' 1 --reprint <<'END'
line 1: MS-12 boxes 42-44, labels written: 3
line 2: MS-12 box 41, labels written: 1
END
expect_labels 4
grep -q '^line 3: not recorded' err
cat archive/* > before
expect_run 'SOC-3 2 2027.015\n' 1 < /dev/null
expect_labels 0
cat archive/* | cmp before -

# The box limit and a lost box hold up a reprint too.
start_afresh <<'END'
ISSUED MS-12 41-1540 2026-12-01 accrual [2026.096]
ISSUED NEW-1 1-3 2026-12-01 accrual [2026.097]
WITHDRAWN NEW-1 1-3 2026-12-08 returned to the parish
ISSUED SOC-3 8-8 2026-12-01 accrual [2026.098]
END
{ grep '\]$' archive/register.txt; echo 'ISSUED SOC-3 9-12 2026-12-02 accrual'; } > archive/issued.txt
expect_run 'MS-12 1500 2026.096\nNEW-1 3 2026.097\nSOC-3 1 2026.098\n' 1 --reprint <<'END'
line 2: NEW-1 boxes 1-3, labels written: 0
END
expect_labels 0
grep -q '^line 1: .*--max-boxes' err
grep -q '^line 3: .*has lost SOC-3 box 12' err
