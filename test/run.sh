#!/bin/sh
# Tests the output and exit codes of the built program, $PROGRAM. It runs in an empty folder.
set -eu

# Runs a command, saves what it prints in the files out and err, and checks its exit code.
expect_exit() {
  expected_code=$1
  shift
  code=0
  "$@" > out 2> err || code=$?
  if [ "$code" != "$expected_code" ]; then
    echo "$*: expected exit code $expected_code, but got $code: $(cat err)"
    exit 1
  fi
}

expect_text() {
  grep -qF -- "$2" "$1" || { echo "expected '$2' in $1, but got: $(cat "$1")"; exit 1; }
}

mkdir archive
printf 'COLLECTION MS-12 Mayor\nISSUED MS-12 1-40 1998-03-02\nWITHDRAWN MS-12 40 2004-11-30\n' > before
cp before archive/register.txt

printf 'MS-99 1\nMS-12 0\n' > queue
expect_exit 1 "$PROGRAM" queue --register archive --labels labels
expect_text err "line 1: refused: there's no collection MS-99"
expect_text err 'line 2: refused: an accrual needs at least one box'
cmp before archive/register.txt
test ! -s labels

printf 'MS-12 2\n' > queue

# The labels can't reach the command's records by a link, in either direction, even one that leads
# nowhere yet.
refuses_labels() {
  expect_exit 2 "$PROGRAM" queue --register archive --labels "$1"
  expect_text err "--labels can't be"
  cmp before archive/register.txt
  test ! -s "archive/$name"
  rm -f "$1" "archive/$name"
}
ln -s archive folder
for name in issued.txt progress.txt; do
  refuses_labels "folder/$name"
  ln -s "archive/$name" link; refuses_labels link
  ln -s new "archive/$name"; refuses_labels archive/new
  touch "archive/$name"; ln "archive/$name" link; refuses_labels link
done

expect_exit 0 "$PROGRAM" queue --register archive --labels labels
expect_text out 'line 1: MS-12 boxes 41-42'
expect_text archive/register.txt 'ISSUED MS-12 41-42 '
printf 'MS-12\tBox 41\tMayor\nMS-12\tBox 42\tMayor\n' | diff - labels

expect_exit 2 "$PROGRAM" queue --register missing --labels labels
test ! -e missing/register.txt  # The sandbox makes the folder, but nothing starts a new register.

# A collection's code may start with #, whether the register declares it or issued.txt has it.
printf 'COLLECTION #12 Tram Company Records\nISSUED #12 1-5 1990-05-04\n' >> archive/register.txt
echo 'ISSUED #14 1-2 2026-11-02 accrual' >> archive/issued.txt
printf '#12 3\n# 12 3\n#MS-12 2\n#12 0\n#12 1 2027.014\n#12 1 2027.014\n#13 1\n#14 1\n' > queue
expect_exit 1 "$PROGRAM" queue --register archive --labels labels
printf 'line 1: #12 boxes 6-8\nline 5: #12 box 9\nline 6: #12 box 9, already done\n' | diff - out
expect_text err 'every line is done except 4, 8.'

# Only the collection's own lines are left if it crashes the register.
echo 'ISSUED #12 1-14a n.d.' >> archive/register.txt
printf '#12 1\n#13 1\nMS-12 1\n' > queue
expect_exit 1 "$PROGRAM" queue --register archive --labels labels
expect_text err 'line 1: not recorded: the register keeps failing on #12'
expect_text err 'every line is done except 1.'

# Labels that go to a pipe or a device aren't read back.
echo 'MS-12 1' > queue
"$PROGRAM" queue --register archive --labels /dev/stdout | cat > out
printf 'MS-12\tBox 44\tMayor\nline 1: MS-12 box 44\n' | diff - out
expect_exit 0 "$PROGRAM" queue --register archive --labels /dev/null
