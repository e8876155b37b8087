#!/bin/sh
# Crashes the real Python in the middle of a queue, with both kinds of old entry.
set -eu

mkdir archive
cat > archive/register.txt <<'END'
COLLECTION MS-12 Mayor
ISSUED MS-12 1-40 1998-03-02
COLLECTION OLD-1 Crashes after its next entry is written
ISSUED OLD-1 1-6 c.1962
COLLECTION OLD-2 Crashes whenever it's read
ISSUED OLD-2 1-14a n.d.
END
cp archive/register.txt before
printf 'MS-12 2\nOLD-1 3\nMS-12 1\nOLD-2 1\nOLD-1 1\nMS-12 2\n' > queue

code=0
"$PROGRAM" queue --register archive --labels labels > out 2> err || code=$?
cat err
test "$code" = 1
diff - out <<'END'
line 1: MS-12 boxes 41-42
line 2: OLD-1 boxes 7-9
line 3: MS-12 box 43
line 5: OLD-1 box 10
line 6: MS-12 boxes 44-45
END
grep -q '^line 4: not recorded: the register keeps failing on OLD-2$' err
test "$(grep -c "FATAL: line 4 of the register" err)" = 1
test "$(grep -c "FATAL: line 6 of the register" err)" = 2

head -n 6 archive/register.txt | cmp - before
test "$(tail -n +7 archive/register.txt | cut -d ' ' -f 2,3 | tr '\n' ,)" \
  = 'MS-12 41-42,OLD-1 7-9,MS-12 43-43,OLD-1 10-10,MS-12 44-45,'
test "$(cut -f 2 labels | tr -d 'Box ' | tr '\n' ,)" = '41,42,7,8,9,43,10,44,45,'
