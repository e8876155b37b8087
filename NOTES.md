# Notes

## Open questions
None.

## Rules that must always hold
1. No box number is issued twice in a collection, even if the register crashes.
2. An accrual's boxes take consecutive numbers, starting just after the highest that the collection
   has ever issued, withdrawn ones included.
3. An entry that names an unknown collection, or asks for zero boxes or more than the limit, is refused
   with its line number, and changes nothing.
4. A crash of the register doesn't stop the queue, and no entry is recorded twice or silently lost.
5. A box gets a label only once the register and issued.txt both have its number on disk.
6. What the cataloguers wrote in the register is never changed. With `--reprint`, nothing in it is.
7. While issued.txt is left alone, no box number is labelled for two different accruals, whatever is
   saved over the register. Only finishing or reprinting an accession labels a number again.
8. No box is labelled for an accession while the register also issues it on a line that isn't that
   accession's.
9. However often a queue is run, crashes or is killed, no accession number gets a second set of boxes
   in its collection. It gets no new boxes while one of that collection's `ISSUED` remarks in the
   register mentions it.
10. When a line with an accession number is reported done, each of its boxes that isn't withdrawn has
    had a label written. A kill may cause a label to be written twice, but never skipped.
11. When a new accrual is reported done, its remark is on its line in both files, even if the register
    crashed just after writing it.
12. A kill or a full disk never leaves issued.txt or progress.txt so that it stops later runs.
13. Every line of issued.txt is fit to copy back into the register.

## Other rules

### The queue
- A collection's code is one word, and its case matters.
- Lines end in LF or CR LF. A line is refused if it can't be understood, if its numbers would pass
  2^63 - 1, or if it has a lone CR inside, even in a comment.
- A line that starts with `#` is an entry if its first word is a code that the register declares, or
  issued.txt has, when the run's turn comes. A first word of `#` alone always starts a comment.
- An accession number has ASCII letters, digits, `.`, `-` and `/`, with at least one digit and one of
  those marks. It begins and ends with a letter or digit, and never has two marks in a row. It's compared
  as written, within its collection. One in the files that breaks this, such as `--2nd`, can't be
  repeated or reprinted until it's mended in both.
- `--` starts a remark only as a word of its own, just after the count or the accession number. With
  nothing after it, the line is refused, even a repeat or a reprint.
- A remark is written as typed, except that spaces, tabs and form feeds are dropped at its ends, and each
  run of spaces and tabs inside becomes one space. It isn't in the labels or the report.
- A line with no accession number is refused if its remark begins with one in brackets, whatever
  follows. That includes `[c.1962]`, but not `[sic]`.

### Repeats and reprints
- A line with an accession number is checked in this order: the line itself and the box limit, what
  holds up its collection, whether the records disagree, and then its count. A mention of its number
  matters only once it's found to be new, so a reprint of one that's only mentioned is refused.
- The records disagree if only issued.txt has the accession, if two lines in either file give it
  different boxes, or if either file has one of its boxes on an `ISSUED` line that isn't its own. That,
  or another count, leaves even an accession that was done before, and changes nothing.
- A mention is the exact number in the remark of one of the collection's `ISSUED` lines in the register,
  even a remark from a queue, unless an ASCII letter or digit adjoins it, directly or across one of `.`,
  `-` and `/`. The entry changes nothing, and the message gives the boxes of the first such line.
- An accession that was started and isn't in either file is held up while the register has a line for
  just its boxes whose remark is missing, or is only the start of `accrual [2027.014]`, unless
  issued.txt has those boxes.
- A repeat's or a reprint's remark is ignored, so one that was cut short has to be mended by hand. If
  issued.txt lacked the line, it gets the register's date, and nothing after the accession number.
- Withdrawn boxes get no labels. An accession is already done if progress.txt has each of its other
  boxes, so taking back a withdrawal can make it unfinished again, though a killed reprint can't. One
  whose boxes are all withdrawn is finished once, with no labels.

### The register
- A collection's first box is number 1. A number that's listed only as withdrawn counts as issued.
- An accrual is dated today, in local time. There's a warning if the entry before it is dated later.
- A word that isn't UTF-8 is read as Latin-1.
- A register with an entry for an undeclared collection isn't used at all. A missing one is never started
  afresh, though a mistyped `--register` leaves an empty folder.
- An edit by hand during a run is read before the next entry, unless it leaves the file's size and time
  as they were.
- A call that crashes the register is tried once more, and then its entry is given up. If the register
  can't be reopened, that's tried again for each entry, and none is recorded until it can be.
- A write that fails is undone, unless a cataloguer has added to the file meanwhile. It's then left
  there, and handled like a crash while recording.
- An accrual that isn't confirmed gets no labels. After a stop or a kill, the accrual after the last one
  printed may be in the register without all of its labels. In each case, any numbers that were recorded
  stay used. Without an accession number, the missing labels have to be made by hand.
- An entry that was cut short before the end of its date is one that can't be read.

### issued.txt and progress.txt
- Both are read once, when a run's turn comes, so a later edit counts from the next run. A missing one
  counts as empty, and one that can't be read keeps the run from starting.
- issued.txt takes blank lines, comments and `ISSUED` lines as in the register, with no number above
  2^63 - 1. Any other line, even a `WITHDRAWN` one, keeps the run from starting.
- A stop or a kill may leave all or part of an accrual's line in issued.txt as a comment, `#SSUED ...`.
  That accrual has no labels.
- The command never puts a lost line back in the register. An entry for a collection that's only in
  issued.txt is reported as lost, and not as unknown.
- An accession isn't recorded unless progress.txt can first say that it's started. That cancels any
  labels that it had before its numbers were freed.
- A line of progress.txt that can't be understood is skipped, so its labels may be written again.

### The labels
- The labels file can't be the queue, the register, issued.txt or progress.txt. A link to one of the last
  two is refused even if that file is missing, and leaves it there, empty.
- A label has no accession number if its line has none. The file is created even if every entry is
  refused.
- A run looks once for a last line with no LF or CR, when its turn has come and the register is open. It
  quotes that line on standard error, with U+FFFD for bytes that aren't UTF-8, and ends it, so no later
  run warns again. The warning doesn't affect the exit code. Labels that go to a pipe aren't checked, and
  nor is a line that another register's run cuts short meanwhile.
