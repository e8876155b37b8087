# Notes

## Open questions
None.

## Rules that must always hold
1. No box number is issued twice in a collection, even if the register crashes.
2. An accrual's boxes take consecutive numbers, starting just after the highest that the collection
   has ever issued, withdrawn ones included.
3. An entry that names an unknown collection or asks for zero boxes is refused with its line number,
   and changes nothing.
4. A crash of the register doesn't stop the queue, and no entry is recorded twice or silently lost.
5. A box gets a label only once the register and issued.txt both have its number on disk.
6. What the cataloguers wrote in the register is never changed.
7. While issued.txt is left alone, no box number is labelled for two different accruals, whatever is
   saved over the register. Only finishing or reprinting an accession labels a number again.
8. A kill or a full disk never leaves issued.txt or progress.txt so that it stops later runs.
9. A line that asks for more boxes than the limit changes nothing.
10. However often a queue is run, crashes or is killed, no accession number gets a second set of
    boxes in its collection.
11. When a line with an accession number is reported done, each of its boxes that isn't withdrawn has
    had a label written. A kill may cause a label to be written twice, but never skipped.
12. With `--reprint`, the register never changes.
13. Every line of issued.txt is fit to copy back into the register.
14. When a new accrual is reported done, its remark is on its line in both files, even if the register
    crashed just after writing it.
15. No accession gets new boxes while an `ISSUED` remark of its collection in the register mentions
    its number.
16. No box is labelled for an accession while the register also issues it on a line that isn't that
    accession's.

## Other rules
- A collection's code is one word, and its case matters. Its first box is number 1.
- A number that the register lists only as withdrawn counts as issued.
- A line of the queue that can't be understood, or whose numbers would pass 2^63 - 1, is refused
  like one for zero boxes.
- A queue's lines end in LF or CR LF. A line with a lone CR inside is refused, even a comment.
- `--` starts a remark only as a word of its own, just after the count or the accession number. With
  nothing after it, the line is refused, even a repeat or a reprint.
- A form feed at either end of a remark is dropped, like a space.
- A call that crashes the register is tried once more, and then its entry is given up.
- If the register crashes while recording and then can't say whether it did, the entry is reported
  as not confirmed, with the numbers to look for, and gets no labels. So is one with a remark, if
  the register then has its boxes without the whole remark, and one with an accession number, if any
  of its boxes are then on a line that isn't its own too.
- A write to the register that fails is undone, unless a cataloguer has added to the file meanwhile.
  It's then left there, and handled like a crash while recording.
- If the command itself is killed, the accrual after the last one that it printed may be in the
  register without all of its labels. Its numbers stay used. If its entry was cut short before the
  end of the date, that's an entry that can't be read, which a cataloguer has to mend.
- A remark that a crash or a kill cut short stays so until it's mended by hand, since a repeat's
  remark is ignored.
- An accession that was started and isn't in either file is held up while the register has a line
  for just its boxes whose remark is missing, or is only the start of `accrual [2027.014]`, unless
  issued.txt has those boxes. A kill may have cut its line short, so a cataloguer has to settle it.
- An accrual that's stopped or killed before it's in issued.txt has no labels, and its numbers stay
  used in the register. All or part of its line may be left in issued.txt as a comment, `#SSUED ...`.
- Labels can be written again only for an accrual that has an accession number. Queueing any other
  again gives new numbers, so its missing labels have to be made by hand.
- A line with an accession number is checked in this order: the line itself and the box limit, what
  holds up its collection, whether the records disagree, and then its count. A mention of its number
  matters only once it's found to be new, so a reprint of one that's only mentioned is refused.
- When an accession is finished, the line that issued.txt lacked gets the register's date, but none
  of the remark after the accession number.
- An accession is already done if progress.txt has each of its boxes that isn't withdrawn, whatever
  issued.txt lacks. So taking back a withdrawal can make it unfinished again. One whose boxes are all
  withdrawn is finished once, with no labels.
- An accession isn't recorded unless progress.txt can first say that it's started. That cancels any
  labels that it had before its numbers were freed.
- If an accession's labels are written but progress.txt can't say so, the run stops with exit 3.
- A line of progress.txt that can't be understood is skipped, so its labels may be written again. If
  the file itself can't be read, the run doesn't start.
- A reprint that's killed leaves a finished accession finished.
- If the register can't be reopened after a crash, entries aren't recorded until it can be. It's
  tried again for each one.
- A register with an entry for an undeclared collection isn't used at all.
- A second `COLLECTION` line for a code changes its title. A word that isn't UTF-8 is read as Latin-1.
- An accrual is dated today, in local time. There's a warning if the entry before it is dated later.
- Runs on one register wait for each other. An edit by hand during a run is read before the next
  entry, unless it leaves the file's size and time as they were.
- issued.txt and progress.txt are read once, when a run's turn comes, so a later edit of either
  counts from the next run.
- An entry for a collection that's only in issued.txt is reported as lost, and not as unknown.
- issued.txt takes only `ISSUED` lines, with boxes and a date as in the register and no number above
  2^63 - 1. Any other, even a `WITHDRAWN` line, is one that can't be read.
- The labels file can't be the queue, the register, issued.txt or progress.txt. It's created even if
  every entry is refused. A link to one of the last two is refused even if that file is missing, and
  leaves it there, empty.
- A CR counts as a line ending in the labels file. A last line that isn't UTF-8 is quoted with U+FFFD
  for its bad bytes. A line that another register's run cuts short during this one isn't warned of.
- A missing register is never started afresh, though a mistyped `--register` leaves an empty folder.
