#!/bin/sh
# Saves an older copy over the register between runs, as a cataloguer who had it open would.
set -eu
. "$(dirname "$0")/common.sh"

# OLD-2's accrual crashes the register, and is confirmed afterwards.
start_afresh < /dev/null
expect_run 'MS-12 40\nSOC-3 1\nOLD-2 4\n' 0 <<'END'
line 1: MS-12 boxes 41-80
line 2: SOC-3 box 8
line 3: OLD-2 boxes 7-10
END

save_register < /dev/null
expect_run 'MS-12 3\nNEW-1 2\nOLD-2 1\n' 1 <<'END'
line 2: NEW-1 boxes 1-2
END
grep -q '^line 1: not recorded: the register has lost MS-12 box 80\..* issued\.txt' err
grep -q '^line 3: not recorded: the register has lost OLD-2 box 10\.' err
test "$(grep -vxFf original archive/register.txt | cut -d ' ' -f 2,3)" = 'NEW-1 1-2'

# A collection works again once either kind of line reaches its number, and not one short of it.
save_register <<'END'
WITHDRAWN MS-12 41-80 2026-12-01 entered by mistake
ISSUED NEW-1 1-2 2026-12-01 accrual
ISSUED OLD-2 7-9 2026-12-01 accrual
END
expect_run 'MS-12 3\nSOC-3 1\nNEW-1 1\nOLD-2 1\n' 1 <<'END'
line 1: MS-12 boxes 81-83
line 3: NEW-1 box 3
END
test "$(grep -c 'has lost' err)" = 2

grep '^ISSUED OLD-2 ' archive/issued.txt >> archive/register.txt
expect_run 'OLD-2 1\n' 0 <<'END'
line 1: OLD-2 box 11
END
test -z "$(sort labels | uniq -d)"

# Deleting a line from both files frees its numbers.
sed -i '/^ISSUED MS-12 81-83 /d' archive/register.txt archive/issued.txt
expect_run 'MS-12 1\n' 0 <<'END'
line 1: MS-12 box 81
END
