#!/usr/bin/env python3
"""Runs drawn queues with accession numbers and remarks, and compares the built program with a plain model.

The records are edited by hand between runs. That leads to repeats, reprints, mentions, boxes on two
lines, lost numbers and records that disagree. To draw more, give a number of seeds as the argument.
"""

import random
import re
import shutil
import sys
from collections import Counter, namedtuple

from common import ARCHIVE, ISSUED, LABELS, QUEUE, REGISTER, run_program

COUNTS = {None: 2, "27.1": 2, "27.10": 1, "A/1": 3}
CODES = ["MS-1", "MS-12"]
REMARKS = [None] * 6 + ["gift", " Société \t-- # 3 ", "[sic] gift", "see [27.1]", "[27.1]", "[A/1] part 2", "[27.10], van 2"]

# What a cataloguer may write before and after an accession number.
BEFORE = ["accrual ["] * 8 + ["Accrual [", "accrual [9.9; ", "accrual\u00a0[", "", "see ", "é", "x", "1/", "x--"]
AFTER = ["]", "] by hand", "], gift", "].", "]]"] * 2 + ["", ".", "; 9.9]", "--gift]", "é", ".2]", "a]"]

# A remark is all that follows the date.
Line = namedtuple("Line", "kind code boxes accession remark")

# Counts what the draws have led to, so that they can't drift into testing nothing.
reached = Counter()


def accession_in(remark):
    return next((number for number in COUNTS if number and remark.startswith(f"accrual [{number}]")), None)


def mentions(line, number):
    def adjoins(outwards):
        nearest = outwards[1:2] if outwards[:1] in [".", "-", "/"] else outwards[:1]
        return nearest.isascii() and nearest.isalnum()

    text = line.remark
    places = [at for at in range(len(text)) if text.startswith(number, at)]
    return line.kind == "ISSUED" and any(not adjoins(text[:at][::-1]) and not adjoins(text[at + len(number):]) for at in places)


def full_remark(accession, remark):
    return " ".join(filter(None, ["accrual", accession and f"[{accession}]", remark]))


def shown(boxes):
    return f"boxes {boxes[0]}-{boxes[-1]}" if len(boxes) > 1 else f"box {boxes[0]}"


def read_lines(file):
    lines = []
    for kind, code, boxes, *rest in (line.split(" ") for line in file.read_text().splitlines()):
        if kind != "COLLECTION":
            first, last = map(int, boxes.split("-"))
            remark = " ".join(rest[1:])
            accession = accession_in(remark) if kind == "ISSUED" else None
            lines.append(Line(kind, code, range(first, last + 1), accession, remark))
    return lines


def highest(lines):
    return max((line.boxes[-1] for line in lines), default=0)


class Model:
    def __init__(self, labelled):
        self.register, self.issued, self.labelled, self.labels = read_lines(REGISTER), read_lines(ISSUED), labelled, []

    def do(self, code, count, accession, remark, is_reprint):
        """Returns the boxes and the end of the report, or none and some words of the reason."""
        register, issued = ([line for line in lines if line.code == code] for lines in [self.register, self.issued])
        registered, kept = ({line.boxes for line in lines if accession and line.accession == accession} for lines in [register, issued])
        remark = remark and re.sub("[ \t]+", " ", remark).strip(" ")
        if remark and not accession and accession_in(full_remark(None, remark)):
            return None, "the remark's first word"
        if is_reprint and not accession:
            return None, "refused: only a line"
        if highest(register) < highest(issued):
            return None, "has lost"
        if kept and not registered:
            return None, "and the register doesn't"

        if not registered:
            if is_reprint:
                return None, "no such accession"
            if mention := next((line for line in register if accession and mentions(line, accession)), None):
                return None, f"{code} {shown(mention.boxes)} mentions"
            boxes = range(highest(register) + 1, highest(register) + count + 1)
            line = Line("ISSUED", code, boxes, accession, full_remark(accession, remark))
            self.register.append(line)
            self.labelled.pop((code, accession), None)
            self.finish(line, line.boxes)
            return line.boxes, ""

        [boxes, *others] = registered | kept
        if others:
            return None, "different boxes"
        if any(set(line.boxes) & set(boxes) for line in issued if line.accession != accession):
            return None, "but issued.txt has"
        if any(set(line.boxes) & set(boxes) for line in register if line.kind == "ISSUED" and line.accession != accession):
            return None, f"{code} {shown(boxes)}, but the register has"
        if len(boxes) != count:
            return None, "a different count"

        wanted = [box for box in boxes if not any(line.kind == "WITHDRAWN" and box in line.boxes for line in register)]
        if not is_reprint and (code, accession) in self.labelled and set(wanted) <= self.labelled[code, accession]:
            return boxes, ", already done"
        self.finish(Line("ISSUED", code, boxes, accession, full_remark(accession, None)), wanted)
        return boxes, f", labels written: {len(wanted)}"

    def finish(self, line, wanted):
        if not any(kept._replace(remark=line.remark) == line for kept in self.issued):
            self.issued.append(line)
        self.labels += ["\t".join(filter(None, [line.code, f"Box {box}", "Papers", line.accession])) for box in wanted]
        self.labelled.setdefault((line.code, line.accession), set()).update(wanted)


def check_no_harm(lines_before):
    """Looks at the files alone, whatever the model says."""
    register = read_lines(REGISTER)
    for at, new in enumerate(register[lines_before:], lines_before):
        for line in register[:at]:
            assert not (new.accession and line.code == new.code and mentions(line, new.accession)), f"{new} is a second set after {line}"

    for label in LABELS.read_text().splitlines():
        code, box, _, accession = (label.split("\t") + [None])[:4]
        issues = [line for line in register if (line.kind, line.code) == ("ISSUED", code) and int(box.removeprefix("Box ")) in line.boxes]
        assert {line.accession for line in issues} == {accession}, f"{label!r} is for a box on {issues}"


def check_run(rng, labelled):
    queue = [(rng.choice(CODES), rng.choice([count] * 7 + [4]), accession) for accession, count in rng.choices(list(COUNTS.items()), k=6)]
    is_reprint = rng.random() < 0.2
    queue = [(*entry, rng.choice(REMARKS)) for entry in queue]
    lines = [f"{code} {count} {accession or ''}{f' -- {remark}' if remark else ''}\n" for code, count, accession, remark in queue]
    QUEUE.write_text("".join(lines))
    LABELS.unlink(missing_ok=True)
    model = Model(labelled)
    run = run_program("--reprint") if is_reprint else run_program()
    check_no_harm(len(model.register))

    done, reasons = [], dict(line.split(": ", 1) for line in run.stderr.splitlines() if line.startswith("line "))
    left, can_run_again = [], True
    for at, (code, count, accession, remark) in enumerate(queue, 1):
        boxes, words = model.do(code, count, accession, remark, is_reprint)
        reached[re.sub(r"(MS-\S+ )?box(es)? [0-9-]+|[0-9]+$", "", words)] += 1
        if boxes:
            done.append(f"line {at}: {code} {shown(boxes)}{words}")
            can_run_again &= accession is not None
        else:
            assert words in reasons[f"line {at}"], (words, run.stderr)
            left.append(str(at))

    assert (run.stdout.splitlines(), run.returncode) == (done, int(len(done) < len(queue))), (done, run)
    advice = "The queue can be run again." if can_run_again else "Don't queue the others again."
    closing = [f"accrue: every line is done except {', '.join(left)}. {advice}"] if left else []
    assert [line for line in run.stderr.splitlines() if line.startswith("accrue: every")] == closing, run
    assert (read_lines(REGISTER), read_lines(ISSUED)) == (model.register, model.issued), run
    assert LABELS.read_text().splitlines() == model.labels, run
    return model.labels


def edit_register(rng):
    lines = REGISTER.read_text().splitlines(keepends=True)
    for _ in range(rng.randrange(4)):
        (accession, count), first = rng.choice(list(COUNTS.items())), rng.randrange(1, 12)
        remark = f"{rng.choice(BEFORE)}{accession}{rng.choice(AFTER)}" if accession else "gift"
        kind, date = rng.choice(["ISSUED", "ISSUED", "WITHDRAWN"]), rng.choice(["2026-12-01"] * 5 + ["n.d."])
        lines.append(f"{kind} {rng.choice(CODES)} {first}-{first + count - 1} {date} {remark}\n")
    REGISTER.write_text("".join(line for line in lines if line.startswith("COLLECTION") or rng.random() < 0.85))


def annotate(rng, file):
    file.write_text(re.sub("]$", lambda _: rng.choice(["]"] * 4 + ["]; damp"]), file.read_text(), flags=re.MULTILINE))


def check(seed):
    rng, labelled, owners = random.Random(seed), {}, {}
    shutil.rmtree(ARCHIVE, ignore_errors=True)
    ARCHIVE.mkdir()
    REGISTER.write_text("".join(f"COLLECTION {code} Papers\n" for code in CODES))
    ISSUED.touch()
    for day in range(5):
        edit_register(rng)
        annotate(rng, rng.choice([REGISTER, ISSUED]))
        # Whatever the model says, a box's labels are all for one accrual.
        for at, label in enumerate(check_run(rng, labelled)):
            code, box, _, *accession = label.split("\t")
            owner = accession or (day, at)
            assert owners.setdefault((code, box), owner) == owner, label


for seed in range(int(sys.argv[1]) if len(sys.argv) > 1 else 100):
    print("seed", seed)
    check(seed)
assert len(reached) == 13 and min(reached.values()) >= 5, reached
print(dict(reached))
