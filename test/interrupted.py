#!/usr/bin/env python3
"""Kills the built program in mid-queue, and changes the register under it. It runs in an empty folder."""

import contextlib
import fcntl
import itertools
import os
import random
import resource
import signal
import subprocess
import time
import unittest

from common import ARCHIVE, COMMAND, ISSUED, LABELS, PROGRESS, QUEUE, REGISTER, run_program

# OLD-1's date crashes the register just after its next entry is written.
ORIGINAL = """\
COLLECTION MS-12 Mayor
ISSUED MS-12 1-40 1998-03-02
COLLECTION OLD-1 Society
ISSUED OLD-1 1-6 c.1962
"""


def recorded(file=REGISTER):
    """Returns the code and boxes of each accrual, as in "MS-12 41-42"."""
    lines = [line for line in file.read_text().splitlines() if not line.startswith("#")]
    return [" ".join(line.split()[1:3]) for line in lines if line.endswith(" accrual")]


def labelled():
    """Returns the code and number of each label, as in "MS-12 41"."""
    return [" ".join(line.split("\t")[:2]).replace("Box ", "") for line in LABELS.read_text().splitlines()]


def wait_until(is_ready):
    deadline = time.monotonic() + 60
    while not is_ready():
        assert time.monotonic() < deadline, "the program never got that far"
        time.sleep(0.005)


def run_to_the_end(queue):
    QUEUE.write_text(queue)
    return run_program(check=True).stdout.splitlines()


def run_and_kill(delay):
    """Kills a run this many seconds after it first reports new work. Returns its exit code, and its report from there."""
    with subprocess.Popen(COMMAND, stdout=subprocess.PIPE, text=True) as process:
        lines = list(itertools.islice((line for line in process.stdout if "already done" not in line), 1))
        time.sleep(delay)
        # A write that's under way gets to finish. KilledWithAccessionNumbers and legacy.py cut one short.
        process.send_signal(signal.SIGSTOP)
        time.sleep(0.01)
        process.kill()
        lines += process.stdout
    return process.returncode, lines


def full_pipe():
    """Returns a pipe's two ends, and how many empty lines it took to fill it."""
    reader, writer = os.pipe()
    os.set_blocking(writer, False)
    size = 0
    with contextlib.suppress(BlockingIOError):
        while True:
            size += os.write(writer, b"\n" * 512)
    os.set_blocking(writer, True)
    return reader, writer, size


PAUSE = "pause"


class HeldRun:
    """A run whose standard error is full, so that it waits at its first message until that's read.

    A PAUSE in the queue becomes so many refused entries that the run has to wait there again.
    """

    def __init__(self, test, *queue):
        reader, writer, size = full_pipe()
        QUEUE.write_text("".join("MS-12 0\n" * (size // 10) if line == PAUSE else f"{line}\n" for line in queue))
        self.errors = test.enterContext(open(reader))
        self.process = test.enterContext(subprocess.Popen(COMMAND, stdout=subprocess.PIPE, stderr=writer, text=True))
        test.addCleanup(self.process.kill)
        os.close(writer)

    def next_reason(self):
        return next(line for line in self.errors if line.startswith("line ")).rstrip()

    def finish(self):
        """Returns the exit code, and what's reported as done without its line numbers."""
        self.errors.read()
        return self.process.wait(), [line.rstrip().split(": ")[1] for line in self.process.stdout]


class Case(unittest.TestCase):
    def setUp(self):
        ARCHIVE.mkdir(exist_ok=True)
        REGISTER.write_text(ORIGINAL)
        ISSUED.unlink(missing_ok=True)
        PROGRESS.unlink(missing_ok=True)
        LABELS.write_text("")


class Killed(Case):
    def test_numbers_that_were_recorded_but_not_labelled_stay_used(self):
        run = HeldRun(self, "MS-12 2", "OLD-1 3", "MS-12 1")
        wait_until(lambda: "OLD-1 7-9" in recorded())
        run.process.kill()
        self.assertEqual(run.finish(), (-9, ["MS-12 boxes 41-42"]))

        self.assertEqual(run_to_the_end("OLD-1 1\nMS-12 1\n"), ["line 1: OLD-1 box 10", "line 2: MS-12 box 43"])
        self.assertEqual(recorded(), ["MS-12 41-42", "OLD-1 7-9", "OLD-1 10-10", "MS-12 43-43"])
        self.assertEqual(labelled(), ["MS-12 41", "MS-12 42", "OLD-1 10", "MS-12 43"])

    def test_no_number_is_issued_twice_wherever_it_is_killed(self):
        QUEUE.write_text("MS-12 2\n" * 10_000)  # Its report overflows a pipe, so it can't finish first.
        rng, printed, in_doubt = random.Random(1), [], set()
        for _ in range(25):
            exit_code, lines = run_and_kill(rng.uniform(0, 0.02))
            self.assertEqual(exit_code, -9)
            self.assertTrue(lines)
            printed += [int(line.split()[-1].split("-")[0]) for line in lines]
            in_doubt.add(printed[-1] + 2)

        [last_line] = run_to_the_end("MS-12 2\n")
        firsts = range(41, 41 + 2 * len(recorded()), 2)
        printed.append(firsts[-1])
        self.assertEqual(last_line, f"line 1: MS-12 boxes {firsts[-1]}-{firsts[-1] + 1}")
        self.assertTrue(REGISTER.read_text().startswith(ORIGINAL))
        self.assertEqual(recorded(), [f"MS-12 {first}-{first + 1}" for first in firsts])

        # Only the accrual just after a killed run's last line may lack its line or its labels.
        self.assertEqual(printed, sorted(set(printed)))
        self.assertLessEqual(set(firsts) - set(printed), in_doubt)
        numbers = [int(label.split()[1]) for label in labelled()]
        self.assertEqual(numbers, sorted(set(numbers)))
        self.assertLessEqual({*printed, *(first + 1 for first in printed)}, set(numbers))
        self.assertLessEqual(set(numbers), set(range(41, firsts[-1] + 2)))

        # issued.txt has every number that was labelled, and none that the register hasn't.
        self.assertLessEqual(set(recorded(ISSUED)), set(recorded()))
        kept = {int(end) for accrual in recorded(ISSUED) for end in accrual.split()[1].split("-")}
        self.assertLessEqual(set(numbers), kept)


class KilledWithAccessionNumbers(Case):
    def kill_once_recorded(self):
        run = HeldRun(self, "OLD-1 3 27.1")
        wait_until(lambda: REGISTER.read_text().endswith("[27.1]\n"))
        run.process.kill()
        self.assertEqual(run.finish(), (-9, []))

    def test_labels_for_numbers_that_were_freed_do_not_count(self):
        run_to_the_end("OLD-1 3 27.1\n")
        REGISTER.write_text(ORIGINAL)
        ISSUED.write_text("")
        self.kill_once_recorded()
        self.assertEqual(run_to_the_end("OLD-1 3 27.1\n"), ["line 1: OLD-1 boxes 7-9, labels written: 3"])

    def test_an_entry_that_was_cut_short_is_not_given_a_second_set(self):
        self.kill_once_recorded()
        whole = REGISTER.read_text()
        for end in range(whole.index(" accrual"), whole.index("]") + 1):
            REGISTER.write_text(whole[:end])
            run = run_program()
            self.assertIn("line 1: not recorded: the register's line for OLD-1 boxes 7-9 may be", run.stderr)
            self.assertEqual((run.returncode, REGISTER.read_text(), labelled()), (1, whole[:end], []))

        REGISTER.write_text(whole)
        self.assertEqual(run_to_the_end("OLD-1 3 27.1\n"), ["line 1: OLD-1 boxes 7-9, labels written: 3"])


class CrashedInARemark(Case):
    def test_an_accrual_is_done_only_if_the_register_has_the_whole_remark(self):
        for number, lost_bytes in itertools.product(["", "27.1"], [0, 1, 2, 3, len("Société\n".encode())]):
            self.setUp()
            run = HeldRun(self, f"OLD-1 3 {number} -- Société")
            wait_until(lambda: REGISTER.read_bytes().endswith("Société\n".encode()))
            line = REGISTER.read_bytes().splitlines(keepends=True)[-1]
            os.truncate(REGISTER, REGISTER.stat().st_size - lost_bytes)
            if lost_bytes <= len("\n"):
                self.assertEqual(run.finish(), (0, ["OLD-1 boxes 7-9"]))
                self.assertEqual(ISSUED.read_bytes(), line)
            else:
                self.assertIn("line 1: not confirmed, and not labelled", run.next_reason())
                self.assertEqual((run.finish(), labelled(), ISSUED.exists()), ((1, []), [], False))


class RunAgain(Case):
    def test_every_accession_gets_one_set_of_boxes_and_all_its_labels_wherever_it_is_killed(self):
        count = 1000
        QUEUE.write_text("".join(f"MS-12 2 27.{n}\n" for n in range(count)))
        rng = random.Random(1)
        for _ in range(40):
            _, lines = run_and_kill(rng.uniform(0, 0.005))
            firsts = [int(line.split()[4].split("-")[0]) for line in lines]
            self.assertLessEqual({f"MS-12 {first + n}" for first in firsts for n in [0, 1]}, set(labelled()))

        self.assertEqual(len(run_to_the_end(QUEUE.read_text())), count)
        self.assertEqual(REGISTER.read_text().count("]"), count)
        labels = {f"MS-12\tBox {41 + n}\tMayor\t27.{n // 2}" for n in range(2 * count)}
        self.assertEqual(set(LABELS.read_text().splitlines()), labels)
        kept = [line for line in ISSUED.read_text().splitlines() if not line.startswith("#")]
        self.assertEqual(kept, REGISTER.read_text().removeprefix(ORIGINAL).splitlines())


class OutOfRoom(Case):
    def test_a_line_that_only_partly_fits_in_issued_txt_does_not_stop_the_next_run(self):
        comment = "#" * 2_000_000 + "\n"  # Stet's runtime can't call Python under a much lower limit.
        ISSUED.write_text(comment)
        QUEUE.write_text("MS-12 2\nMS-12 1\n")
        limit = (len(comment) + len("ISSUED MS-12 41-4"),) * 2
        run = run_program(preexec_fn=lambda: resource.setrlimit(resource.RLIMIT_FSIZE, limit))
        self.assertEqual(run.returncode, 3)
        self.assertIn("MS-12 boxes 41-42, which has no labels", run.stderr)
        self.assertEqual((recorded(), ISSUED.read_text(), labelled()), (["MS-12 41-42"], comment, []))

        self.assertEqual(run_to_the_end("MS-12 1\n"), ["line 1: MS-12 box 43"])
        self.assertEqual(recorded(ISSUED), ["MS-12 43-43"])


class ChangedMeanwhile(Case):
    def check_failure_to_reopen(self, damage):
        run = HeldRun(self, "OLD-1 3", "MS-12 5", PAUSE, "OLD-1 1", "MS-12 2")
        wait_until(lambda: recorded() == ["OLD-1 7-9"])
        intact = REGISTER.read_text()
        damage()
        self.assertEqual(
            run.next_reason(),
            "line 1: not confirmed, and not labelled: look for OLD-1 boxes 7-9 in the register before trying again",
        )
        self.assertEqual(run.next_reason(), "line 2: not recorded: the register keeps failing on MS-12")
        self.assertEqual(labelled(), [])

        # Once it's mended, the same run reopens it, and leaves the unconfirmed numbers alone.
        REGISTER.write_text(intact)
        self.assertEqual(run.finish(), (1, ["OLD-1 box 10", "MS-12 boxes 41-42"]))
        self.assertEqual(recorded(), ["OLD-1 7-9", "OLD-1 10-10", "MS-12 41-42"])
        self.assertEqual(labelled(), ["OLD-1 10", "MS-12 41", "MS-12 42"])

    def test_the_register_has_gone_when_it_is_reopened(self):
        self.check_failure_to_reopen(REGISTER.unlink)

    def test_the_register_has_a_mistyped_code_when_it_is_reopened(self):
        self.check_failure_to_reopen(lambda: REGISTER.write_text(REGISTER.read_text() + "ISSUED MS-21 41 n.d.\n"))

    def test_an_accession_is_not_labelled_if_its_boxes_were_also_issued_by_hand_during_a_crash(self):
        run = HeldRun(self, "OLD-1 3 27.1")
        wait_until(lambda: REGISTER.read_text().endswith("[27.1]\n"))
        REGISTER.write_text(REGISTER.read_text() + "ISSUED OLD-1 7 2027-01-07 by hand\n")
        self.assertEqual((run.finish(), labelled(), ISSUED.exists()), ((1, []), [], False))

    def test_a_register_that_an_editor_has_replaced_is_read_before_the_next_entry(self):
        run = HeldRun(self, "MS-12 2", PAUSE, "MS-12 1")
        run.next_reason()
        saved = REGISTER.with_suffix(".new")
        saved.write_text(REGISTER.read_text() + "WITHDRAWN MS-12 60 2004-11-30\n")
        saved.replace(REGISTER)
        self.assertEqual(run.finish(), (1, ["MS-12 boxes 41-42", "MS-12 box 61"]))
        self.assertEqual(recorded(), ["MS-12 41-42", "MS-12 61-61"])

    def test_a_run_that_waited_its_turn_does_not_reuse_what_the_run_before_issued(self):
        first = HeldRun(self, PAUSE, "MS-12 2", PAUSE)
        first.next_reason()
        QUEUE.write_text("MS-12 1\n")
        second = self.enterContext(subprocess.Popen(COMMAND, stderr=subprocess.PIPE, text=True))
        self.addCleanup(second.kill)
        time.sleep(0.5)  # It reaches the lock before the first run has issued anything.
        while not labelled():
            first.next_reason()
        REGISTER.write_text(ORIGINAL)
        self.assertEqual(first.finish(), (1, ["MS-12 boxes 41-42"]))
        self.assertIn("has lost MS-12 box 42.", second.stderr.read())
        self.assertEqual(labelled(), ["MS-12 41", "MS-12 42"])

    def test_a_code_counts_if_it_is_declared_when_the_run_s_turn_comes(self):
        first = HeldRun(self, PAUSE, "#12 1")
        first.next_reason()
        QUEUE.write_text("#12 3\n")
        second = self.enterContext(subprocess.Popen(COMMAND, stdout=subprocess.PIPE, text=True))
        self.addCleanup(second.kill)
        time.sleep(0.5)  # It has read its queue, and waits for the lock.
        REGISTER.write_text(ORIGINAL + "COLLECTION #12 Trams\n")
        self.assertEqual(first.finish(), (1, []))
        self.assertEqual(second.stdout.read(), "line 1: #12 boxes 1-3\n")

    def test_a_label_that_a_run_on_another_register_is_writing_is_not_taken_for_one_cut_short(self):
        QUEUE.write_text("MS-12 1\n")
        with LABELS.open("ab", buffering=0) as labels:
            fcntl.flock(labels, fcntl.LOCK_EX)
            labels.write(b"B-1\tBox 10")
            run = self.enterContext(subprocess.Popen(COMMAND, stdout=subprocess.DEVNULL, stderr=subprocess.PIPE, text=True))
            self.addCleanup(run.kill)
            time.sleep(0.5)  # It reaches the labels meanwhile.
            labels.write(b"0\tBakery\n")
        self.assertEqual((run.stderr.read(), run.wait(), labelled()), ("", 0, ["B-1 100", "MS-12 41"]))

    def test_a_run_does_not_reuse_its_numbers_after_an_older_copy_is_saved(self):
        run = HeldRun(self, "MS-12 2", PAUSE, "MS-12 1", "OLD-1 1")
        run.next_reason()
        REGISTER.write_text(ORIGINAL)
        self.assertEqual(run.finish(), (1, ["MS-12 boxes 41-42", "OLD-1 box 7"]))
        self.assertEqual(recorded(), ["OLD-1 7-7"])
        self.assertEqual(labelled(), ["MS-12 41", "MS-12 42", "OLD-1 7"])


unittest.main()
