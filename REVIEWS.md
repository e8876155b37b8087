# Reviews

## 2027-01-07, at 1d4836d
One bug. Every case starts from a fresh copy of testdata/archive, unless it says otherwise.

### Bug: a comma after `accrual [2027.014]` gets the accession a second set of boxes
**Input.** Add this line to the register, and queue `MS-12 40 2027.014`:

    ISSUED MS-12 41-80 2027-01-05 accrual [2027.014], gift of the Brandt family

**Right answer.** `line 1: MS-12 boxes 41-80, labels written: 40` and an unchanged register, as
without the comma. README.md says "An `ISSUED` line whose remark begins `accrual [2027.014]` is that
accession's", and rule 10 of NOTES.md gives no accession a second set.

**What it did.** It printed `line 1: MS-12 boxes 81-120`, recorded and labelled those boxes for
2027.014, and exited with 0 and no warning.

It also happens to the command's own line, if a run stops before issued.txt is written (exit 3) and a
cataloguer adds `, gift of the Brandt family` before the queue is run again. After a finished run, the
same edit has repeats and reprints left with "issued.txt has this accession ... and the register
doesn't".

The ticket for accession numbers said "begins with those two words", and a line of NOTES.md treats
`[2027.014],` as another word. I count it because README.md doesn't tell a cataloguer that, and the
result is silent.

### For the owner to decide
I saw each of these. They follow the rules as written, but could hurt a user.
1. **An older register can still lead to a number being used twice, with exit 0.** README.md names
   these three ways. Each follows a run of `MS-12 3`, which labels 41-43.
   - With the whole folder put back, the next accrual is labelled 41-43 too.
   - So it is with an older register and no issued.txt.
   - With an older register that has `ISSUED MS-12 41-45` by hand, the next run says nothing, though
     issued.txt shows the clash. Should it warn when the register lacks one of issued.txt's lines?
2. **A repeat isn't compared with the register's other lines.** With a mistyped
   `ISSUED MS-12 31-33 2027-01-05 accrual [2027.014]`, `MS-12 3 2027.014` labels 31-33, which the
   register also gives to the first deposit. Should that be left, as a clash in issued.txt is?
3. **A remark typed with no space after `--` can become an accession number.** `MS-12 2 --1987-1990`
   is recorded as `accrual [--1987-1990]`. The same happens with `--2nd`, and a later `MS-12 2 --2nd`
   is "already done" and gets no boxes. Should a number that starts with `--` be refused?
4. **A run that stops with exit 3 doesn't warn against queueing again.** I had the labels file fill
   up on line 2 of `MS-12 1`, `MS-12 100`. Running the queue again gave both lines second sets.
5. **A remark that starts with a date in brackets is refused** on a line with no accession number, as
   in `MS-12 2 -- [1950-1960] minutes`. This is the open question in NOTES.md.
6. **A line that was cut short in the register,** which I set up by hand:
   - Cut in its remark, it's finished with exit 0 and no word that the remark is still `gift of the Br`.
   - Cut in its code, as `ISSUED MS-`, it keeps every run from starting, whatever the collection.
7. **Crashes are slow on a very large register.** With 200,000 entries, 50 lines for one collection
   with an unreadable entry took 155 s to be left, and 50 for collections dated `n.d.` took 80 s to be
   done. With 2,000,000, one crash left its line not confirmed and both later lines not recorded.

### What else I tried, and found right
- Counts and `--max-boxes` at their edges, box 2^63 - 1, repeats in one queue, and three forms of `TZ`.
- 4,400 drawn remarks with control characters, Unicode spaces, brackets and `--`, against a model. The
  register had a BOM and CR LF, and 400 of the lines were for collections that crash it.
- 600 crashes in one run, a register paused for 15 s, and SIGINT, SIGTERM and SIGHUP in mid-queue.
- Four runs at once on 1,500 accessions, with 100 kills. Each accession had one set and all its labels.
- Moving the labels, the register or its folder during a run, and reaching each file through a link.
- Labels to standard output, a pipe or a device, and the program's own files as the queue.
