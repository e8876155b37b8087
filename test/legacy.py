#!/usr/bin/env python3
"""Tests the Python register and its glue by themselves. It runs in an empty folder."""

import contextlib
import datetime
import errno
import itertools
import multiprocessing
import os
import random
import runpy
import sys
import unittest
from pathlib import Path
from unittest import mock

sys.dont_write_bytecode = True
PROJECT = Path(__file__).resolve().parent.parent
sys.path.insert(0, str(PROJECT / "legacy"))
from accession_register import Register, RegisterError

FILE = Path("register.txt")


def register(entries=""):
    FILE.write_text(f"COLLECTION A Papers of A\n{entries}")
    return Register(FILE)


def summary(collection):
    return collection.title, collection.issued, collection.withdrawn


def add_by_hand(line):
    with FILE.open("a") as file:
        file.write(line)


def correct_by_hand(old, new):
    """Edits the file in place. Its time is moved on, since the clock may not have ticked."""
    modified = FILE.stat().st_mtime_ns + 2_000_000_000
    FILE.write_text(FILE.read_text().replace(old, new))
    os.utime(FILE, ns=(modified, modified))


def crashes(action):
    child = multiprocessing.get_context("fork").Process(target=action)
    child.start()
    child.join()
    return child.exitcode == 70


@contextlib.contextmanager
def watching_syncs():
    """Gives a list of what the file held at each sync. A power cut could leave just the last."""
    synced, fsync = [], os.fsync

    def sync(file):
        fsync(file)
        if os.path.samestat(os.fstat(file), FILE.stat()):
            synced.append(FILE.read_text())

    with mock.patch("os.fsync", sync):
        yield synced


def failing_sync():
    return mock.patch("os.fsync", side_effect=OSError(errno.EIO, "Input/output error"))


class Reading(unittest.TestCase):
    def test_reports_issued_and_withdrawn_numbers(self):
        book = register("ISSUED A 20 n.d.\nISSUED A 1-5 c.1962\nISSUED A 6-9 1998-03-02 gift\nWITHDRAWN A 2-3 n.d.\n")
        self.assertEqual(summary(book.collection("A")), ("Papers of A", [(1, 9), (20, 20)], [(2, 3)]))
        self.assertIsNone(book.collection("a"))

    def test_a_withdrawn_number_counts_as_issued(self):
        book = register("ISSUED A 1-5 n.d.\nWITHDRAWN A 8 n.d.\n")
        self.assertEqual(book.collection("A").issued, [(1, 5), (8, 8)])

    def test_reads_old_encodings_and_line_endings(self):
        FILE.write_bytes(b"\xef\xbb\xbf# old\r\n\r\nCOLLECTION A Caf\xe9 \t Z\xc3\xbcrich\rISSUED A 3 n.d.")
        self.assertEqual(summary(Register(FILE).collection("A")), ("Café Zürich", [(3, 3)], []))

    def test_notices_an_edit_by_hand(self):
        book = register()
        self.assertEqual(book.collection("A").issued, [])
        FILE.write_text(FILE.read_text() + "ISSUED A 7 n.d.\n")
        self.assertEqual(book.collection("A").issued, [(7, 7)])

    def test_notices_an_edit_that_keeps_the_size(self):
        # An edit in place has a new time. A file that's put in its place may have the same one.
        for saved, later_ns in [(FILE, 2_000_000_000), (Path("saved.txt"), 0)]:
            book = register("ISSUED A 1-40 n.d.\n")
            modified = FILE.stat().st_mtime_ns + later_ns
            saved.write_text(FILE.read_text().replace("1-40", "1-90"))
            os.utime(saved, ns=(modified, modified))
            saved.replace(FILE)
            self.assertEqual(book.collection("A").issued, [(1, 90)])

    def test_refuses_an_entry_that_belongs_to_no_collection(self):
        for entry in ["ISSUED B 1 n.d.", "ISSUED"]:
            with self.assertRaisesRegex(RegisterError, "line 2 "):
                register(entry)

    def test_an_unreadable_entry_crashes_only_its_own_collection(self):
        for boxes in ["14a n.d.", "1 - 40 n.d.", "1-10 15-20 n.d.", "41-8 n.d.", "1-4", ""]:
            book = register(f"COLLECTION B\nISSUED A {boxes}\n")
            self.assertTrue(crashes(lambda: book.collection("A")), boxes)
            self.assertEqual(summary(book.collection("B")), ("", [], []))

    def test_an_unknown_kind_of_entry_is_never_skipped(self):
        book = register("ISUED A 1-4 n.d.\n")
        self.assertTrue(crashes(lambda: book.collection("A")))


class Recording(unittest.TestCase):
    def test_adds_a_line_and_keeps_the_rest(self):
        book = register("ISSUED A 1-5 1998-03-02 with no newline")
        before = FILE.read_text()
        book.record("A", 6, 8)
        book.record("A", 9, 9)
        self.assertTrue(FILE.read_text().startswith(before + "\nISSUED A 6-8 "))
        self.assertEqual(book.collection("A").issued, [(1, 9)])
        self.assertEqual(Register(FILE).collection("A").issued, [(1, 9)])

    def test_dates_the_line_as_it_is_told(self):
        register().record("A", 1, 2, datetime.date(2026, 12, 31))
        self.assertTrue(FILE.read_text().endswith("\nISSUED A 1-2 2026-12-31 accrual\n"))

    def test_refuses_any_but_the_next_numbers(self):
        book = register("ISSUED A 1-5 1998-03-02\nWITHDRAWN A 6 1999-01-01\n")
        before = FILE.read_text()
        for accrual in [("A", 5, 9), ("A", 6, 9), ("A", 8, 9), ("A", 7, 6), ("B", 1, 1)]:
            self.assertRaises(RegisterError, book.record, *accrual)
        self.assertEqual(FILE.read_text(), before)

    def test_refuses_numbers_that_somebody_else_has_just_issued(self):
        book = register()
        book.collection("A")
        Register(FILE).record("A", 1, 2)
        self.assertRaises(RegisterError, book.record, "A", 1, 5)

    def test_a_full_disk_leaves_no_part_of_the_entry(self):
        book = register()
        before, write = FILE.read_text(), os.write

        def write_one_byte(file, text):
            if FILE.stat().st_size > len(before) + 10:
                raise OSError(errno.ENOSPC, "No space left on device")
            return write(file, text[:1])

        with mock.patch("os.write", write_one_byte), self.assertRaisesRegex(RegisterError, "No space"):
            book.record("A", 1, 40)
        self.assertEqual(FILE.read_text(), before)
        book.record("A", 1, 40)

    def test_an_entry_is_not_issued_again_after_the_file_fails_to_close(self):
        book, close = register(), os.close

        def close_and_fail(file):
            close(file)
            raise OSError(errno.EIO, "Input/output error")

        with mock.patch("os.close", close_and_fail):
            self.assertRaises(OSError, book.record, "A", 1, 5)
        self.assertEqual(book.collection("A").issued, [(1, 5)])
        self.assertRaises(RegisterError, book.record, "A", 1, 5)

    def test_an_entry_that_was_cut_short_is_never_read_as_fewer_boxes(self):
        book = register("ISSUED A 1-3 1998-03-02\n")
        start = FILE.stat().st_size
        book.record("A", 4, 567)
        whole = FILE.read_text()
        for end in range(start + 1, len(whole)):
            FILE.write_text(whole[:end])
            if end <= start + len("ISSUED "):
                self.assertRaises(RegisterError, Register, FILE)
            elif end < whole.index(" accrual"):
                self.assertTrue(crashes(lambda: Register(FILE).collection("A")), whole[:end])
            else:
                self.assertEqual(Register(FILE).collection("A").issued, [(1, 567)])

    def test_a_missing_register_is_not_started_again(self):
        book = register()
        FILE.unlink()
        self.assertRaises(RegisterError, book.record, "A", 1, 1)
        self.assertRaises(RegisterError, Register, FILE)
        self.assertFalse(FILE.exists())

    def test_a_card_index_date_crashes_after_the_entry_is_written(self):
        book = register("ISSUED A 1-5 c.1962\n")
        self.assertTrue(crashes(lambda: book.record("A", 6, 8)))
        self.assertEqual(Register(FILE).collection("A").issued, [(1, 8)])


class Accessions(unittest.TestCase):
    def test_an_entry_belongs_to_the_accession_that_its_remark_begins_with(self):
        book = register(
            "COLLECTION B\nISSUED B 1 n.d. accrual [27.1]\n"
            "ISSUED A 1-2 c.1962 accrual [27.1] shelved in bay 4\nISSUED\tA  03 1998-03-02\taccrual  [27.1]\n"
        )
        self.assertEqual(book.collection("A").entries_for("27.1"), [(1, 2, "c.1962"), (3, 3, "1998-03-02")])

    def test_anything_may_follow_the_bracket_after_an_accession_number(self):
        for byte in range(256):
            FILE.write_bytes(b"COLLECTION A\nISSUED A 1 n.d. accrual [27.1]%c" % byte)
            self.assertEqual(Register(FILE).collection("A").entries_for("27.1"), [(1, 1, "n.d.")], byte)

    def test_an_entry_with_any_other_remark_is_not_the_accession_s(self):
        remarks = ["", "accrual", "accrual 27.1", "accrual [27.10]", "accrual [27.1", "Accrual [27.1]",
                   "see accrual [27.1]", "accrual [] [27.1]"]
        entries = "".join(f"ISSUED A 1 n.d. {remark}\n" for remark in remarks)
        book = register(entries + "WITHDRAWN A 1 n.d. accrual [27.1]\n# ISSUED A 1 n.d. accrual [27.1]\n")
        self.assertEqual(book.collection("A").entries_for("27.1"), [])
        self.assertEqual(book.collection("A").entries_for(None), [])

    def test_an_accession_is_recorded_only_once(self):
        book = register()
        book.record("A", 1, 2, datetime.date(2026, 12, 31), "27.1")
        for opened in [book, Register(FILE)]:
            self.assertEqual(opened.collection("A").entries_for("27.1"), [(1, 2, "2026-12-31")])
            self.assertRaisesRegex(RegisterError, "already has", opened.record, "A", 3, 4, accession="27.1")
        self.assertEqual(FILE.read_text(), "COLLECTION A Papers of A\nISSUED A 1-2 2026-12-31 accrual [27.1]\n")

    def test_an_entry_that_was_cut_short_has_its_accession_only_with_the_closing_bracket(self):
        register().record("A", 1, 40, accession="27.1")
        whole = FILE.read_text()
        for end in range(whole.index(" accrual"), len(whole) + 1):
            FILE.write_text(whole[:end] + "\nISSUED A 41 n.d.\n")
            book, remark = Register(FILE), whole[whole.index("accrual"):end].rstrip("\n")
            self.assertEqual(book.collection("A").remarks_on(1, 40), [remark])
            self.assertEqual(bool(book.collection("A").entries_for("27.1")), "]" in remark, end)


class Mentions(unittest.TestCase):
    def test_a_letter_or_digit_hides_a_number_directly_or_across_one_mark(self):
        # Each of these is written outwards from the number.
        beside = ["".join(keys) for size in range(3) for keys in itertools.product("aZ0.-/ _]é", repeat=size)]
        hiding = {mark + key + rest for mark in ["", *".-/"] for key in "aZ0" for rest in ["", *beside]}
        cases = list(itertools.product(beside, repeat=2))
        book = register("".join(f"COLLECTION {at}\nISSUED {at} 3-4 n.d. {before[::-1]}27.1{after}\n" for at, (before, after) in enumerate(cases)))
        for at, case in enumerate(cases):
            self.assertEqual(book.collection(f"{at}").first_mention("27.1"), (3, 4) if hiding.isdisjoint(case) else None, case)

    def test_only_the_remarks_of_the_collection_s_issued_entries_count(self):
        book = register(
            "COLLECTION B-1 27.1\nISSUED B-1 1-4 2027-01-07 a27.2\nWITHDRAWN B-1 1 n.d. 27.1\n"
            "# ISSUED B-1 5 n.d. 27.1\nISSUED A 1 n.d. 27.1\n"
        )
        for number in ["27.1", "B-1", "1-4", "2027-01-07", "A27.2", None]:
            self.assertIsNone(book.collection("B-1").first_mention(number), number)

    def test_an_accession_is_not_recorded_if_it_has_been_mentioned_since_it_was_looked_up(self):
        book = register()
        self.assertIsNone(book.collection("A").first_mention("27.1"))
        add_by_hand("ISSUED A 1 n.d. not 27.1.2 but 27.1\n")
        before = FILE.read_text()
        self.assertRaisesRegex(RegisterError, "1-1 now mentions 27.1", book.record, "A", 2, 3, accession="27.1")
        self.assertEqual(FILE.read_text(), before)


class Overlaps(unittest.TestCase):
    def test_another_entry_with_one_of_an_accession_s_boxes_is_found_just_if_there_is_one(self):
        rng = random.Random(1)
        for _ in range(500):
            spans = [(first, first + rng.choice([0, 0, 1, 2, 15])) for first in rng.choices(range(1, 30), k=8)]
            entries = [(rng.choice(["ISSUED"] * 3 + ["WITHDRAWN"]), span, rng.choice(["1.1", "1.2", "1.3", "sic"])) for span in spans]
            book = register("".join(f"{kind} A {first}-{last} 1998-03-02 accrual [{number}],\n" for kind, (first, last), number in entries))
            issues = [(span, number) for kind, span, number in entries if kind == "ISSUED"]
            for accession in ["1.1", "1.2", "1.3"]:
                own = {box for (first, last), number in issues if number == accession for box in range(first, last + 1)}
                others = [span for span, number in issues if number != accession and own & set(range(span[0], span[1] + 1))]
                self.assertIn(book.collection("A").overlap(accession), others or [None], entries)

    def test_an_entry_that_is_added_later_is_seen(self):
        book = register()
        for box in [1, 2]:
            book.record("A", box, box, accession=f"27.{box}")
            self.assertIsNone(book.collection("A").overlap(f"27.{box}"))
        add_by_hand("ISSUED A 2-5 n.d.\n")
        collection = book.collection("A")
        self.assertEqual((collection.overlap("27.1"), collection.overlap("27.2")), (None, (2, 5)))


class Remarks(unittest.TestCase):
    def test_a_remark_ends_the_line(self):
        book, date = register(), datetime.date(2026, 12, 31)
        book.record("A", 1, 2, date, remark="don de la Société -- shelf # 3")
        book.record("A", 3, 3, date, "27.1", "[27.2] came with it")
        self.assertEqual(FILE.read_bytes().decode().splitlines()[1:], [
            "ISSUED A 1-2 2026-12-31 accrual don de la Société -- shelf # 3",
            "ISSUED A 3-3 2026-12-31 accrual [27.1] [27.2] came with it",
        ])
        for opened in [book, Register(FILE)]:
            self.assertEqual(opened.collection("A").remarks_on(1, 2), ["accrual don de la Société -- shelf # 3"])
            self.assertEqual(opened.collection("A").entries_for("27.1"), [(3, 3, "2026-12-31")])
            self.assertEqual(opened.collection("A").entries_for("27.2"), [])

    def test_only_an_issue_of_just_those_boxes_is_reported(self):
        book = register("COLLECTION B\nISSUED B 1-2 n.d. a\nISSUED A 1-3 n.d. b\nWITHDRAWN A 1-2 n.d. c\nISSUED A 1-2 n.d.\n")
        self.assertEqual(book.collection("A").remarks_on(1, 2), [""])

    def test_a_remark_that_was_cut_short_is_never_read_as_whole(self):
        register().record("A", 1, 40, remark="la Société")
        whole = FILE.read_bytes()
        for end in range(whole.index(b" accrual"), len(whole) + 1):
            FILE.write_bytes(whole[:end])
            book = Register(FILE)
            self.assertEqual(book.collection("A").issued, [(1, 40)])
            self.assertEqual(book.collection("A").remarks_on(1, 40) == ["accrual la Société"], end >= len(whole) - 1, end)


class EditsDuringAWrite(unittest.TestCase):
    """A cataloguer takes no lock, so their line can arrive at any point."""

    LINE = "WITHDRAWN A 50 2027-01-07 by hand\n"

    def add_line_before(self, name, call):
        def interrupted(*args):
            add_by_hand(self.LINE)
            return call(*args)

        return mock.patch(name, interrupted)

    def test_a_line_added_after_the_numbers_were_checked_stops_the_write(self):
        book = register()
        before = FILE.read_text()
        with self.add_line_before("os.open", os.open):
            self.assertRaisesRegex(RegisterError, "somebody else", book.record, "A", 1, 60)
        self.assertEqual(FILE.read_text(), before + self.LINE)

    def test_a_line_added_during_the_sync_is_read_next_time(self):
        book = register()
        with self.add_line_before("os.fsync", os.fsync):
            book.record("A", 1, 5)
        self.assertEqual(book.collection("A").issued, [(1, 5), (50, 50)])

    def test_a_correction_of_the_same_size_during_the_sync_is_read_next_time(self):
        book = register("COLLECTION B\nISSUED B 1-40 n.d.\n")
        with mock.patch("os.fsync", lambda _: correct_by_hand("1-40", "1-90")):
            book.record("A", 1, 5)
        self.assertEqual(book.collection("B").issued, [(1, 90)])

    def test_a_failed_sync_never_cuts_off_a_line_added_meanwhile(self):
        book = register()
        with failing_sync() as sync, self.add_line_before("os.fsync", sync):
            # A RegisterError would say that the entry isn't in the file.
            self.assertRaises(OSError, book.record, "A", 1, 5)
        self.assertTrue(FILE.read_text().endswith(self.LINE))
        self.assertEqual(book.collection("A").issued, [(1, 5), (50, 50)])

    def test_a_failed_write_never_cuts_off_a_line_added_meanwhile(self):
        book = register()
        before = FILE.read_text()
        write = mock.Mock(side_effect=OSError(errno.ENOSPC, "No space left on device"))
        with self.add_line_before("os.write", write):
            self.assertRaisesRegex(RegisterError, "No space", book.record, "A", 1, 5)
        self.assertEqual(FILE.read_text(), before + self.LINE)


def interrupt(action, step, interruption):
    """Runs the action, and the interruption before the module's step-th line. Says whether it got there."""
    steps = itertools.count()

    def trace(frame, event, _arg):
        if event == "line" and next(steps) == step:
            interruption()
        return trace if frame.f_globals["__name__"] == Register.__module__ else None

    sys.settrace(trace)
    try:
        action()
    finally:
        sys.settrace(None)
    return next(steps) > step


class AtEveryStep(unittest.TestCase):
    """Whatever happens during a call, the register's next answers are what its file says.

    The command relies on that after an exception, which leaves the process running and so doesn't reopen it.
    """

    ENTRIES = "ISSUED A 1-40 1998-03-02\nCOLLECTION B\nISSUED B 1-40 1998-03-02\n"

    def check(self, interruption):
        def answers(found):
            return summary(found), found.entries_for("27.1"), found.first_mention("27.1"), found.overlap("27.1")

        for must_read_again, accession in itertools.product([False, True], [None, "27.1"]):
            for step in itertools.count():
                book = register(self.ENTRIES)
                book.collection("B")
                if must_read_again:
                    add_by_hand("ISSUED B 45 1999-01-01\n")

                try:
                    if not interrupt(lambda: book.record("A", 41, 42, accession=accession), step, interruption):
                        break
                    was_written = True
                except RegisterError:
                    was_written = False
                except MemoryError:
                    was_written = None

                place = f"at step {step}, with must_read_again = {must_read_again} and accession = {accession}"
                if was_written is not None:
                    self.assertEqual(FILE.read_text().count("ISSUED A 41-42 "), int(was_written), place)
                for code in "AB":
                    self.assertEqual(answers(book.collection(code)), answers(Register(FILE).collection(code)), place)
            self.assertGreater(step, 30)

    def test_answers_match_the_file_after_a_failure(self):
        self.check(mock.Mock(side_effect=MemoryError))

    def test_answers_match_the_file_after_a_line_is_added_by_hand(self):
        self.check(lambda: add_by_hand("WITHDRAWN B 50 2027-01-07\n"))

    def test_answers_match_the_file_after_a_correction_of_any_size(self):
        for boxes in ["1-9", "1-90", "1-900"]:
            self.check(lambda: correct_by_hand("B 1-40", f"B {boxes}"))


class Syncing(unittest.TestCase):
    """Labels are written on the register's word, so it mustn't give that for what's only in memory."""

    def test_an_entry_is_on_the_disk_when_record_returns(self):
        book = register("ISSUED A 1-5 1998-03-02")
        for first, last in [(6, 8), (9, 9)]:
            with watching_syncs() as synced:
                book.record("A", first, last)
            self.assertIn(f"ISSUED A {first}-{last} ", FILE.read_text())
            self.assertEqual(synced[-1:], [FILE.read_text()])

    def test_an_entry_left_by_a_crash_is_on_the_disk_before_it_is_reported(self):
        book = register()
        FILE.write_text(FILE.read_text() + "ISSUED A 1-5 2027-01-07 accrual\n")
        for opened in [lambda: book, lambda: Register(FILE)]:
            with watching_syncs() as synced:
                self.assertEqual(opened().collection("A").issued, [(1, 5)])
            self.assertEqual(synced[-1:], [FILE.read_text()])

    def test_an_entry_that_cannot_be_synced_is_not_recorded(self):
        book = register()
        before = FILE.read_text()
        with failing_sync(), self.assertRaisesRegex(RegisterError, "can't write"):
            book.record("A", 1, 40)
        self.assertEqual(FILE.read_text(), before)
        self.assertEqual(book.collection("A").issued, [])

    def test_a_register_that_cannot_be_synced_is_not_used(self):
        with failing_sync():
            self.assertRaises(RegisterError, register)


class Glue(unittest.TestCase):
    """The command reports a RegisterError as "not recorded" without asking again."""

    class StetError(Exception):
        pass

    def test_only_a_failure_that_changed_nothing_is_passed_on_as_an_error(self):
        with mock.patch.dict(sys.modules, stet=mock.Mock(RegisterError=self.StetError)):
            glue = runpy.run_path(str(PROJECT / "src/register.py"))
        register()
        book = glue["Register"].open(".", FILE.name)
        write = mock.Mock(code="A", boxes=mock.Mock(first=1, last=5), date=datetime.date.today(), number=None, remark=None)
        with failing_sync():
            self.assertRaises(self.StetError, book.record, write)

        book.look_up("A", None, None)
        with failing_sync(), mock.patch("os.ftruncate", side_effect=OSError(errno.EROFS, "Read-only file system")):
            self.assertRaises(OSError, book.record, write)
        self.assertIn("ISSUED A 1-5 ", FILE.read_text())


unittest.main()
