#!/bin/sh
# Runs queues with remarks, and reads what both files get.
set -eu
. "$(dirname "$0")/common.sh"

# Checks that issued.txt has the lines on standard input, with dates after their boxes.
expect_issued() { cut -d ' ' -f 1-3,5- archive/issued.txt > undated; diff - undated; }
expect_same_in_register() { cat original archive/issued.txt | cmp - archive/register.txt; }

# OLD-2 crashes the register just after its line is written.
start_afresh < /dev/null
expect_run 'MS-12 40 2027.014 -- gift of the Brandt family\nSOC-3 1 -- found in the boathouse
OLD-2 4 A27/16 -- don de la Société, bay 4\n' 0 <<'END'
line 1: MS-12 boxes 41-80
line 2: SOC-3 box 8
line 3: OLD-2 boxes 7-10
END
grep -q FATAL err
test "$(cat labels err | grep -c -e gift -e boathouse -e 'bay 4')" = 0

expect_run "MS-12 40 2027.014 -- gift of the mayor's niece\nOLD-2 4 A27/16
SOC-3 1 -- found in the boathouse\n" 0 <<'END'
line 1: MS-12 boxes 41-80, already done
line 2: OLD-2 boxes 7-10, already done
line 3: SOC-3 box 9
END

expect_run 'MS-12 40 2027.014 -- the labels got wet\nSOC-3 1 -- found in the boathouse\n' 1 --reprint <<'END'
line 1: MS-12 boxes 41-80, labels written: 40
END
grep -q '^line 2: refused' err
expect_issued <<'END'
ISSUED MS-12 41-80 accrual [2027.014] gift of the Brandt family
ISSUED SOC-3 8-8 accrual found in the boathouse
ISSUED OLD-2 7-10 accrual [A27/16] don de la Société, bay 4
ISSUED SOC-3 9-9 accrual found in the boathouse
END
expect_same_in_register

start_afresh < /dev/null
expect_run 'MS-12 2 --\nMS-12 2 2027.020 -- \t\nMS-12 2 gift of the family\nMS-12 2 2027.020 gift
MS-12 2 --gift\nMS-12 -- 2\nMS-12 2 boxes -- gift\nMS-12 0 -- empty\nMS-99 1 -- stray
MS-12 1001 -- a lorry load\nMS-12\t2\t--\tbay 4  --  shelf # 3 \n' 1 <<'END'
line 11: MS-12 boxes 41-42
END
grep -qF "every line is done except 1, 2, 3, 4, 5, 6, 7, 8, 9, 10. Don't queue the others again." err
echo 'ISSUED MS-12 41-42 accrual bay 4 -- shelf # 3' | expect_issued
expect_same_in_register

# An accession that was entered by hand keeps its own remark, and issued.txt gets neither.
echo 'ISSUED MS-12 41-45 2026-12-01 accrual [2026.090] shelved in bay 4' | start_afresh
cp archive/register.txt before
expect_run 'MS-12 5 2026.090 -- bay 7\r\nMS-12 6 2026.090 -- one more turned up\r
NEW-1 2 2027.021 -- back numbers\r\nNEW-1 2 2027.021 -- back numbers, damp\r\n' 1 <<'END'
line 1: MS-12 boxes 41-45, labels written: 5
line 3: NEW-1 boxes 1-2
line 4: NEW-1 boxes 1-2, already done
END
grep -qF 'every line is done except 2. The queue can be run again.' err
expect_issued <<'END'
ISSUED MS-12 41-45 accrual [2026.090]
ISSUED NEW-1 1-2 accrual [2027.021] back numbers
END
tail -n 1 archive/issued.txt | cat before - | cmp - archive/register.txt

# A remark has no limit. This one is 10 MB, and is checked after a crash.
start_afresh < /dev/null
yes 'Société' | head -n 1000000 | paste -s -d ' ' > remark
{ printf 'OLD-2 1 -- '; cat remark; } > queue
"$PROGRAM" queue --register archive --labels labels > out 2> err
cut -d ' ' -f 6- archive/issued.txt | cmp - remark
expect_same_in_register
