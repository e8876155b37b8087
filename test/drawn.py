#!/usr/bin/env python3
"""Runs the built program on drawn registers and queues, and compares it with a plain model.

The registers have overlaps, entries out of order, withdrawn numbers above the issued ones, and both
kinds of old entry, so the crashes are real. To draw more, give a number of seeds as the argument.
"""

import random
import sys
from collections import Counter
from dataclasses import dataclass, field

from common import ARCHIVE, ISSUED, LABELS, QUEUE, REGISTER, run_program

# Each is nearly another, and the last is never declared.
*CODES, UNKNOWN = ["MS-1", "MS-12", "ms-1", "#1", "#MS-12", "MS"]

# A queue's line that starts with one of these is a comment, even though # is declared.
COMMENTS = ["#", "# #1", "##1", "#12", "#MS-1"]

# Counts what the draws have led to, so that they can't drift into testing nothing.
reached = Counter()


@dataclass
class Collection:
    issued: set = field(default_factory=set)
    withdrawn: set = field(default_factory=set)
    is_unreadable: bool = False


def draw_entry(rng, code, collection):
    if rng.random() < 0.03:
        collection.is_unreadable = True
        return f"ISSUED {code} {rng.choice(['1-14a', '9-2', '1 - 40'])} n.d."

    # These run past 9 and 99, where the order of the digits isn't that of the numbers.
    first = rng.choice([1, 90]) + rng.randrange(12)
    last = first + rng.choice([0, 0, 1, 3, 20, 100])
    kind = rng.choice(["ISSUED", "ISSUED", "WITHDRAWN"])
    (collection.issued if kind == "ISSUED" else collection.withdrawn).update(range(first, last + 1))
    boxes = rng.choice([f"{first}-{last}", f"{first:03}-{last:03}"]) if last > first else first
    date = rng.choice(["1998-03-02", "2004-11-30", "9999-12-31", "1998-02-30", "c.1962", "n.d."])
    return rng.choice([" ", "\t"]).join([kind, code, f"{boxes}", date, rng.choice(["", "see 500-600"])])


def draw_register(rng):
    model = {code: Collection() for code in CODES}
    lines = [f"COLLECTION {code} Papers of {code}" for code in CODES] + ["COLLECTION # Hashes", "", "# ISSUED MS-1 700 n.d."]
    lines += [draw_entry(rng, code, model[code]) for code in rng.choices(CODES, k=rng.randrange(23))]
    rng.shuffle(lines)
    line_end = rng.choice(["\n", "\r\n", "\r"])
    REGISTER.write_bytes((line_end.join(lines) + rng.choice(["", line_end])).encode())
    ISSUED.unlink(missing_ok=True)
    return model


def expected_outcome(model, queue):
    """Works through the queue as the spec says, and adds the new numbers to the model."""
    done, left, entries, labels = [], {}, [], []
    for line, (code, count) in enumerate(queue, 1):
        collection = model.get(code)
        if code in COMMENTS:
            reached["a comment"] += 1
        elif count == 0:
            left[line] = "refused: an accrual needs at least one box"
        elif collection is None:
            left[line] = f"refused: there's no collection {code}"
        elif collection.is_unreadable:
            left[line] = f"not recorded: the register keeps failing on {code}"
            reached["an unreadable entry"] += 1
        else:
            first = max(collection.issued | collection.withdrawn, default=0) + 1
            last = first + count - 1
            reached["an empty collection"] += first == 1
            reached["a withdrawn number above the issued"] += first - 1 in collection.withdrawn - collection.issued
            collection.issued.update(range(first, last + 1))
            done.append(f"line {line}: {code} " + (f"boxes {first}-{last}" if count > 1 else f"box {first}"))
            entries.append(["ISSUED", code, f"{first}-{last}"])
            labels += [f"{code}\tBox {number}\tPapers of {code}" for number in range(first, last + 1)]

    errors = [f"line {line}: {reason}" for line, reason in left.items()]
    if left:
        advice = "Don't queue the others again." if done else "The queue can be run again."
        errors.append(f"accrue: every line is done except {', '.join(map(str, left))}. {advice}")
    return {"exit code": 1 if left else 0, "done": done, "errors": errors, "entries": entries, "labels": labels}


def read_issued():
    return ISSUED.read_bytes() if ISSUED.exists() else b""


def actual_outcome(queue):
    QUEUE.write_text("".join(f"{code} {count}\n" for code, count in queue))
    LABELS.unlink(missing_ok=True)
    before, issued_before = REGISTER.read_bytes(), read_issued()
    run = run_program()
    after = REGISTER.read_bytes()
    assert after.startswith(before), f"{before} became {after}"
    assert read_issued() == issued_before + after[len(before):].lstrip(b"\n"), f"{read_issued()} isn't as in {after}"
    reached["a crash after a write"] += run.stderr.count("can't read this date")
    return {
        "exit code": run.returncode,
        "done": run.stdout.splitlines(),
        "errors": [line for line in run.stderr.splitlines() if line.startswith(("line ", "accrue: every"))],
        "entries": [line.split()[:3] for line in after[len(before):].decode().splitlines() if line],
        "labels": LABELS.read_text().splitlines(),
    }


def check(seed):
    rng = random.Random(seed)
    model = draw_register(rng)
    for _day in range(2):
        queue = [(rng.choice(CODES * 3 + [UNKNOWN] * 2 + COMMENTS), rng.choice([0, 1, 1, 2, 3, 40])) for _ in range(rng.randrange(10))]
        inputs = f"seed {seed}, with the queue {queue} and the register {REGISTER.read_bytes()}"
        expected, actual = expected_outcome(model, queue), actual_outcome(queue)
        assert actual == expected, f"{inputs}\nexpected {expected}\nbut got  {actual}"


def check_saved_over(seed):
    """Whatever is saved over the register between runs, no two labels are for the same box, and no entry is skipped."""
    rng = random.Random(seed)
    draw_register(rng)
    copies, labels = [], Counter()
    for _day in range(4):
        copies.append(REGISTER.read_bytes())
        queue = [(rng.choice(CODES), rng.choice([1, 2, 40])) for _ in range(4)]
        outcome = actual_outcome(queue)
        reported = [line for line in outcome["done"] + outcome["errors"] if line.startswith("line ")]
        known = REGISTER.read_bytes().split() + read_issued().split()
        wanted = [f"line {at}" for at, (code, _) in enumerate(queue, 1) if code.encode() in known or not code.startswith("#")]
        assert sorted(line.split(":")[0] for line in reported) == wanted, f"seed {seed} reports {reported} for {queue}"
        labels.update(outcome["labels"])
        assert set(labels.values()) <= {1}, f"seed {seed} repeats {labels.most_common(1)}"
        lines, lost_code = rng.choice(copies).splitlines(), rng.choice(CODES + [UNKNOWN] * 4).encode()
        REGISTER.write_bytes(b"\n".join(line for line in lines if lost_code not in line.split()))


ARCHIVE.mkdir(exist_ok=True)
for seed in range(int(sys.argv[1]) if len(sys.argv) > 1 else 80):
    check(seed)
    if seed % 4 == 0:
        check_saved_over(seed)
assert len(reached) == 5 and min(reached.values()) >= 10, reached
print(dict(reached))
