"""The accession register, which is a text file that cataloguers also edit by hand.

    COLLECTION MS-12 Papers of Mayor Ada Brandt
    ISSUED MS-12 1-40 1998-03-02 first deposit
    WITHDRAWN MS-12 39-40 2004-11-30 returned to the family

An entry has a collection, a box or a run of boxes, a date and any remark. Entries copied from the
card index have c.1962 or n.d. for a date.

Known fault: an entry that this module can't understand ends the whole process. See _die.
"""

import codecs
import os
import re
import sys
from collections import defaultdict, namedtuple

# issued and withdrawn are sorted lists of (first, last). A withdrawn number is in both.
Collection = namedtuple("Collection", "title issued withdrawn")

_Line = namedtuple("_Line", "number words")

_BOXES = re.compile(r"([0-9]+)(?:-([0-9]+))?")
_DATE = re.compile(r"[0-9]{4}-[0-9]{2}-[0-9]{2}|c\.[0-9]{4}|n\.d\.")


class RegisterError(Exception):
    """The register can't do what was asked, and hasn't been changed."""


def _die(line, reason):
    print(f"FATAL: line {line.number} of the register: {reason}", file=sys.stderr, flush=True)
    os._exit(70)


def _decode(word):
    try:
        return word.decode("utf-8")
    except UnicodeDecodeError:
        return word.decode("latin-1")  # The oldest entries are from before UTF-8.


def _span(line):
    # Insisting on the date keeps "1 - 40" or "1-10 15-20" from being read as fewer boxes.
    kind, _, boxes, date = (line.words + ["", ""])[:4]
    match = _BOXES.fullmatch(boxes)
    if kind not in ("ISSUED", "WITHDRAWN") or not match or not _DATE.fullmatch(date):
        _die(line, "can't read this entry")
    first, last = int(match[1]), int(match[2] or match[1])
    if first > last:
        _die(line, "the boxes run backwards")
    return first, last


def _merged(spans):
    runs = []
    for first, last in sorted(spans):
        if runs and first <= runs[-1][1] + 1:
            runs[-1] = (runs[-1][0], max(runs[-1][1], last))
        else:
            runs.append((first, last))
    return runs


def _version(stat):
    return stat.st_ino, stat.st_size, stat.st_mtime_ns


class Register:
    def __init__(self, path):
        self._path = path
        self._load()

    def collection(self, code):
        """Returns the Collection with this code, or None if there isn't one."""
        if _version(os.stat(self._path)) != self._version:
            self._load()
        if code in self._titles and code not in self._collections:
            lines = self._entries[code]
            issued = _merged(_span(line) for line in lines)
            withdrawn = _merged(_span(line) for line in lines if line.words[0] == "WITHDRAWN")
            self._collections[code] = Collection(self._titles[code], issued, withdrawn)
        return self._collections.get(code)

    def _load(self):
        with open(self._path, "rb") as file:
            version = _version(os.fstat(file.fileno()))
            contents = file.read()

        titles, entries = {}, defaultdict(list)
        for number, text in enumerate(contents.removeprefix(codecs.BOM_UTF8).splitlines(), 1):
            words = [_decode(word) for word in text.split()]
            if not words or words[0].startswith("#"):
                continue
            if len(words) < 2:
                raise RegisterError(f"line {number} of the register names no collection")
            if words[0] == "COLLECTION":
                titles[words[1]] = " ".join(words[2:])
            else:
                entries[words[1]].append(_Line(number, words[:4]))

        # An entry with a mistyped code could hold any collection's highest number.
        for code, lines in entries.items():
            if code not in titles:
                raise RegisterError(f"line {lines[0].number} of the register names an unknown collection, {code}")

        self._version, self._titles, self._entries, self._collections = version, titles, entries, {}
