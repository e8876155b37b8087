# Reviews

## 2027-01-07, at 1d4836d
One bug. Every case starts from a fresh copy of testdata/archive, unless it says otherwise.

### Bug: a comma after `accrual [2027.014]` gets the accession a second set of boxes
**Input.** Add this line to the register, and queue `MS-12 40 2027.014`:

    ISSUED MS-12 41-80 2027-01-05 accrual [2027.014], gift of the Brandt family

**Right answer.** `line 1: MS-12 boxes 41-80, labels written: 40` and an unchanged register, as
without the comma. README.md says "An `ISSUED` line whose remark begins `accrual [2027.014]` is that
accession's", and rule 10 of NOTES.md gives no accession a second set.

**What it did.** It printed `line 1: MS-12 boxes 81-120`, recorded and labelled those boxes for
2027.014, and exited with 0 and no warning.

It also happens to the command's own line, if a run stops before issued.txt is written (exit 3) and a
cataloguer adds `, gift of the Brandt family` before the queue is run again. After a finished run, the
same edit has repeats and reprints left with "issued.txt has this accession ... and the register
doesn't".

The ticket for accession numbers said "begins with those two words", and a line of NOTES.md treats
`[2027.014],` as another word. I count it because README.md doesn't tell a cataloguer that, and the
result is silent.

### For the owner to decide
I saw each of these. They follow the rules as written, but could hurt a user.
1. **An older register can still lead to a number being used twice, with exit 0.** README.md names
   these three ways. Each follows a run of `MS-12 3`, which labels 41-43.
   - With the whole folder put back, the next accrual is labelled 41-43 too.
   - So it is with an older register and no issued.txt.
   - With an older register that has `ISSUED MS-12 41-45` by hand, the next run says nothing, though
     issued.txt shows the clash. Should it warn when the register lacks one of issued.txt's lines?
2. **A repeat isn't compared with the register's other lines.** With a mistyped
   `ISSUED MS-12 31-33 2027-01-05 accrual [2027.014]`, `MS-12 3 2027.014` labels 31-33, which the
   register also gives to the first deposit. Should that be left, as a clash in issued.txt is?
3. **A remark typed with no space after `--` can become an accession number.** `MS-12 2 --1987-1990`
   is recorded as `accrual [--1987-1990]`. The same happens with `--2nd`, and a later `MS-12 2 --2nd`
   is "already done" and gets no boxes. Should a number that starts with `--` be refused?
4. **A run that stops with exit 3 doesn't warn against queueing again.** I had the labels file fill
   up on line 2 of `MS-12 1`, `MS-12 100`. Running the queue again gave both lines second sets.
5. **A remark that starts with a date in brackets is refused** on a line with no accession number, as
   in `MS-12 2 -- [1950-1960] minutes`. This is the open question in NOTES.md.
6. **A line that was cut short in the register,** which I set up by hand:
   - Cut in its remark, it's finished with exit 0 and no word that the remark is still `gift of the Br`.
   - Cut in its code, as `ISSUED MS-`, it keeps every run from starting, whatever the collection.
7. **Crashes are slow on a very large register.** With 200,000 entries, 50 lines for one collection
   with an unreadable entry took 155 s to be left, and 50 for collections dated `n.d.` took 80 s to be
   done. With 2,000,000, one crash left its line not confirmed and both later lines not recorded.

### What else I tried, and found right
- Counts and `--max-boxes` at their edges, box 2^63 - 1, repeats in one queue, and three forms of `TZ`.
- 4,400 drawn remarks with control characters, Unicode spaces, brackets and `--`, against a model. The
  register had a BOM and CR LF, and 400 of the lines were for collections that crash it.
- 600 crashes in one run, a register paused for 15 s, and SIGINT, SIGTERM and SIGHUP in mid-queue.
- Four runs at once on 1,500 accessions, with 100 kills. Each accession had one set and all its labels.
- Moving the labels, the register or its folder during a run, and reaching each file through a link.
- Labels to standard output, a pipe or a device, and the program's own files as the queue.

## 2027-01-07, a second review, at 3423f68
Two small bugs. The code hasn't changed since the review above, so its bug is still there, and is worse
than these. Every case starts from a fresh copy of testdata/archive.

### Bug 1: an interrupted run can leave a label with the wrong box number
**Input.** Run `SOC-3 3 2027.013`. Add the line `MS-12 1000 2027.014` and run the queue again, with the
same labels file. Send SIGINT, SIGTERM or SIGKILL as soon as that file starts to grow. Then run the
queue once more, as README.md says to.

**Right answer.** Only whole labels in the file, some of them twice, or else a warning about the one
that isn't. README.md and NOTES.md say that a kill may leave labels missing or written twice, but not
wrong. Rule 7 of NOTES.md gives no box number a label for two accruals.

**What it did.** The last run printed `line 2: MS-12 boxes 41-1040, labels written: 1000`, and exited
with 0 and no warning. The piece that the signal had cut off stayed in the file, on a line of its own.
With tabs shown as spaces, and with how often each came in 150 tries with SIGINT:

    MS-12 Box 10                                           16
    MS-12 Box 202 Papers of                                 6
    MS-12 Box 366 P                                        49
    MS-12 Box 693 Papers of Mayor Ada Brandt 2027.014      74

The first is the start of a four-digit number, and box 10 belongs to the deposit of 1998. The last
lacked only its line ending, so it does no harm. Every box did get a whole label too.

It will be rare. I aimed the signals at the write, and chose the first line's count so that a cut could
fall inside a number. To see the last run alone, begin with `printf 'MS-12\tBox 10' > labels.txt`.

### Bug 2: with a time zone from a file of one's own, an accrual gets UTC's date
**Input.** Copy the system's file for Pacific/Kiritimati into the working folder as `zone`. At 17:28 UTC
on 7 January, queue `MS-12 1` with `TZ=:$PWD/zone`.

**Right answer.** The date 2027-01-08, which `date` gives with the same setting. NOTES.md says "An
accrual is dated today, in local time."

**What it did.** It recorded `ISSUED MS-12 41-41 2027-01-07 accrual`, with exit 0 and no warning. So it
did with a zone found through `TZDIR`. Zones in the system's own folder are right, by name or by path.

### For the owner to decide
I saw each of these. The numbers follow on from the review above.

8. **A second `COLLECTION` line silently changes the title on the labels,** as NOTES.md says. If a new
   collection is given a code that's taken, as in `COLLECTION MS-12 Records of the Tram Company`, the
   mayor's next boxes are labelled as the tram company's, with exit 0. A bare `COLLECTION MS-12` gives
   labels with no title. Should two different titles hold the collection up?
9. **More slips pass for accession numbers,** beyond point 3, all with exit 0.
   - A second `MS-12 1 1/2`, for a box and a half, is "already done" and gets no box. So is a second
     delivery of three boxes with the day's date after its count, `MS-12 3 2027-01-07`.
   - `MS-12 2 2027.014--gift` is recorded as `[2027.014--gift]`, so the same line with its spaces put
     right is another accession, and gets another set of boxes.
10. **More entries by hand aren't seen as an accession's,** so queueing it gives a second set with exit
    0: `Accrual [2027.014]`, `accrual [2027.015; 2027.016]`, and a no-break space after `accrual`.
    Whoever mends the first review's bug could settle these too. Should a line be left if its number
    is anywhere in one of the collection's remarks?
11. **Boxes named after the date are only a remark.** After `ISSUED MS-12 41-45 2020-01-01 and 46-50`,
    the next accrual is given box 46, with exit 0.
12. **"Already done" doesn't put back a line that issued.txt has lost,** as NOTES.md says. I ran
    `MS-12 3 2027.014`, deleted issued.txt and ran it again, with no warning. After an older register
    was put back, another accession was given 41-43.
13. **A collection whose code starts with `#` is skipped without a word.** With `COLLECTION #12` in the
    register, the line `#12 3` gets no boxes, and the run exits with 0.
14. **Older Windows text comes out wrong.** A title in Windows-1252, such as `St Mary’s Guild`, has a
    control character on its labels in place of the apostrophe. A remark is added in UTF-8 even to a
    Latin-1 register, where `Müller` then shows as `MÃ¼ller`. A CR LF register gets lines that end in LF.
15. **Two good registers can't be opened, and the reason misleads.** Both exit with 2 and change nothing.
    A `--register` path with a Latin-1 `é` in it gets "No such file or directory". A register.txt that's
    a link to a file outside its folder gets "Permission denied".
16. **A finished run can exit with 101,** if the Python process fails or hangs just as the run ends. I
    saw 101 by pausing it. Every line was done and reported, but someone who queued again after "It
    crashed" would get second sets for the lines with no accession number.

### What else I tried, and found right
- 4,800 drawn lines, with and without numbers and remarks, while I killed the Python process 132 times
  and added 238 lines to the register by hand. No line by hand was lost and no box was used twice. The
  register, issued.txt and the labels all agreed with the report, and the 12 lines left had reasons.
- Killing the command while the Python process was paused. That process ended too.
- Two registers writing 50,000 labels to one file at once, and the report sent to the labels file.
- Closed or full standard streams, a queue from a pipe, and missing, repeated or mistyped options.
- Odd folder names, `..` after a link, an empty environment, a bad `PYTHONHOME`, and Python files in the
  working folder that are named like the program's own. New files follow the umask.
- UTF-16 files, NULs, a BOM in mid-queue, impossible dates, box 0 and a box above 2^63.
- Sizes: 20,000 accessions for one collection took 36 s, and 3 s to repeat. 2,000 on a register and an
  issued.txt of 200,000 entries took 18 s. 1,000 for a collection with 5,000 withdrawals took 9 s.
