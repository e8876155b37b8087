#!/bin/sh
# Runs queues on records that are damaged, cut short, oddly encoded or nearly out of numbers.
set -eu
. "$(dirname "$0")/common.sh"
sed -i '/ OLD-2 /d' original

# Both kinds of crash, for lines with accession numbers.
start_afresh <<'END'
COLLECTION OLD-2 Guild Minutes
ISSUED OLD-2 1-6 n.d.
COLLECTION OLD-3 Vestry Books
ISSUED OLD-3 1-14a c.1962
END
expect_run 'MS-12 2\nOLD-3 1 2027.014\nOLD-2 1 2027.015\nMS-12 1\n' 1 <<'END'
line 1: MS-12 boxes 41-42
line 3: OLD-2 box 7
line 4: MS-12 box 43
END
grep -qF 'line 2: not recorded: the register keeps failing on OLD-3' err

# A mistyped code in the register keeps the run from starting.
echo 'ISSUED MS-21 41-45 2026-12-01 accrual' | start_afresh
expect_run 'SOC-3 1\n' 2 < /dev/null
grep -qF 'line 8 of the register names an unknown collection, MS-21' err

# So do labels that would go to a progress.txt that isn't there yet.
start_afresh < /dev/null
code=0
"$PROGRAM" queue --register archive --labels archive/progress.txt > out 2> err || code=$?
test "$code" = 2
test ! -s out
grep -qF -- "--labels can't be" err

# The last two numbers can be issued, and repeated.
start_afresh <<'END'
COLLECTION BIG-1 Test Boxes
WITHDRAWN BIG-1 9223372036854775805 2026-12-01
END
expect_run 'BIG-1 3\nBIG-1 2 2027.014\nBIG-1 1\nBIG-1 2 2027.014\n' 1 <<'END'
line 2: BIG-1 boxes 9223372036854775806-9223372036854775807
line 4: BIG-1 boxes 9223372036854775806-9223372036854775807, already done
END
grep -qF "line 3: refused: BIG-1 can't number that many boxes" err

# A line that was cut short in the register holds up only the accession that was started.
printf 'ISSUED MS-12 41-43 2027-01-05 accrual [2027.0' | start_afresh
echo 'STARTED MS-12 41-43 [2027.014]' > archive/progress.txt
expect_run 'MS-12 3 2027.014\nMS-12 1 2027.015\n' 1 <<'END'
line 2: MS-12 box 44
END
grep -qF "line 1: not recorded: the register's line for MS-12 boxes 41-43 may be this accession's, cut short" err

# An accession is already done only if whole lines of progress.txt have each box that isn't withdrawn.
start_afresh <<'END'
ISSUED MS-12 41-43 2026-12-01 accrual [2026.090]
ISSUED SOC-3 8-10 2026-12-01 accrual [2026.091]
ISSUED NEW-1 1-2 2026-12-01 accrual [2026.092]
WITHDRAWN MS-12 43 2026-12-01 empty
END
grep '\]$' archive/register.txt > archive/issued.txt
printf 'LABELLED MS-12 41-42 [2026.090]\nLABELLED SOC-3 8-9 [2026.091]\nLABELLED NEW-1 1-2 [2026.092' > archive/progress.txt
expect_run 'MS-12 3 2026.090\nSOC-3 3 2026.091\nNEW-1 2 2026.092\n' 0 <<'END'
line 1: MS-12 boxes 41-43, already done
line 2: SOC-3 boxes 8-10, labels written: 3
line 3: NEW-1 boxes 1-2, labels written: 2
END

# Either file may have a byte order mark. A lone CR ends a line of the register, but not of the queue.
start_afresh < /dev/null
{ printf '\357\273\277'; tr '\n' '\r' < original; } > archive/register.txt
expect_run '\357\273\277MS-12 1\r\n# Tuesday\rSOC-3 1\r\n\r\nms-12 1\r\n\tSOC-3\t002' 1 <<'END'
line 1: MS-12 box 41
line 5: SOC-3 boxes 8-9
END
grep -qF 'every line is done except 2, 4.' err

# One accession's remark holds up another that it mentions, in that collection alone.
start_afresh < /dev/null
expect_run 'MS-12 2 2027.014 -- more to come as 2027.015\nMS-12 1 2027.015\nSOC-3 1 2027.015\nMS-12 2 2027.014\n' 1 <<'END'
line 1: MS-12 boxes 41-42
line 3: SOC-3 box 8
line 4: MS-12 boxes 41-42, already done
END
grep -qF "line 2: not recorded: the register's line for MS-12 boxes 41-42 mentions 2027.015" err
