#!/bin/sh
# Saves an older copy over the register between runs, as a cataloguer who had it open would.
set -eu

mkdir archive
cat > older <<'END'
COLLECTION MS-12 Papers of Mayor Ada Brandt
ISSUED MS-12 1-40 1998-03-02 first deposit
WITHDRAWN MS-12 39-40 2004-11-30 returned to the family
COLLECTION SOC-3 Records of the Harbour Rowing Society
ISSUED SOC-3 1-4 1987-06-15
WITHDRAWN SOC-3 7 1990-01-22 mould
COLLECTION NEW-1 Parish Magazines
COLLECTION OLD-2 Guild Minutes
ISSUED OLD-2 1-6 c.1962
END

# Runs a queue, and checks the exit code and what's reported as done.
expect_run() {
  printf "$1" > queue
  code=0
  "$PROGRAM" queue --register archive --labels labels > out 2> err || code=$?
  printf "$3" | diff - out
  test "$code" = "$2"
}

# OLD-2's accrual crashes the register, and is confirmed afterwards.
cp older archive/register.txt
expect_run 'MS-12 40\nSOC-3 1\nOLD-2 4\n' 0 \
  'line 1: MS-12 boxes 41-80\nline 2: SOC-3 box 8\nline 3: OLD-2 boxes 7-10\n'

cp older archive/register.txt
expect_run 'MS-12 3\nNEW-1 2\nOLD-2 1\n' 1 'line 2: NEW-1 boxes 1-2\n'
grep -q '^line 1: not recorded: the register has lost MS-12 box 80\..* issued\.txt' err
grep -q '^line 3: not recorded: the register has lost OLD-2 box 10\.' err
test "$(grep -vxFf older archive/register.txt | cut -d ' ' -f 2,3)" = 'NEW-1 1-2'

# A collection works again once either kind of line reaches its number, and not one short of it.
cat older - > archive/register.txt <<'END'
WITHDRAWN MS-12 41-80 2026-12-01 entered by mistake
ISSUED NEW-1 1-2 2026-12-01 accrual
ISSUED OLD-2 7-9 2026-12-01 accrual
END
expect_run 'MS-12 3\nSOC-3 1\nNEW-1 1\nOLD-2 1\n' 1 'line 1: MS-12 boxes 81-83\nline 3: NEW-1 box 3\n'
test "$(grep -c 'has lost' err)" = 2

grep '^ISSUED OLD-2 ' archive/issued.txt >> archive/register.txt
expect_run 'OLD-2 1\n' 0 'line 1: OLD-2 box 11\n'
test -z "$(sort labels | uniq -d)"

# Deleting a line from both files frees its numbers.
sed -i '/^ISSUED MS-12 81-83 /d' archive/register.txt archive/issued.txt
expect_run 'MS-12 1\n' 0 'line 1: MS-12 box 81\n'
