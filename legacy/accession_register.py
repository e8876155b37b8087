"""The accession register, which is a text file that cataloguers also edit by hand.

    COLLECTION MS-12 Papers of Mayor Ada Brandt
    ISSUED MS-12 1-40 1998-03-02 first deposit
    WITHDRAWN MS-12 39-40 2004-11-30 returned to the family

An entry has a collection, a box or a run of boxes, a date and any remark. Entries copied from the
card index have c.1962 or n.d. for a date. An ISSUED entry whose remark begins "accrual [2027.014]"
belongs to the accession with that number, whatever follows the bracket.

Known fault: an entry that this module can't understand ends the whole process. One whose boxes
can't be read does that whenever its collection is looked up. One with a card-index date does it
just after the collection's next entry has been written.
"""

import bisect
import codecs
import contextlib
import datetime
import itertools
import os
import re
import sys
from collections import defaultdict, namedtuple

# issued and withdrawn are sorted lists of (first, last). A withdrawn number is in both.
Collection = namedtuple("Collection", "title issued withdrawn")

_Line = namedtuple("_Line", "number words text")

_BOXES = re.compile(r"([0-9]+)(?:-([0-9]+))?")
_DATE = re.compile(r"[0-9]{4}-[0-9]{2}-[0-9]{2}|c\.[0-9]{4}|n\.d\.")

# A remark mentions an accession number if that's the whole of such a run.
_MENTION = re.compile(rb"[A-Za-z0-9]+(?:[./-][A-Za-z0-9]+)*")


class RegisterError(Exception):
    """The register can't do what was asked, and hasn't been changed."""


@contextlib.contextmanager
def _opening():
    try:
        yield
    except OSError as error:
        raise RegisterError(f"can't open the register: {error.strerror}") from error


def _die(line, reason):
    print(f"FATAL: line {line.number} of the register: {reason}", file=sys.stderr, flush=True)
    os._exit(70)


def _decode(word):
    try:
        return word.decode("utf-8")
    except UnicodeDecodeError:
        return word.decode("latin-1")  # The oldest entries are from before UTF-8.


def _span(line):
    # Insisting on the date keeps "1 - 40" or "1-10 15-20" from being read as fewer boxes.
    kind, _, boxes, date = (line.words + ["", ""])[:4]
    match = _BOXES.fullmatch(boxes)
    if kind not in ("ISSUED", "WITHDRAWN") or not match or not _DATE.fullmatch(date):
        _die(line, "can't read this entry")
    first, last = int(match[1]), int(match[2] or match[1])
    if first > last:
        _die(line, "the boxes run backwards")
    return first, last


def _accession(words):
    match words[:6]:
        case ["ISSUED", _, _, _, "accrual", word] if word.startswith("[") and "]" in word:
            return word[1:word.index("]")]
    return None


def _remark(line):
    return b"".join(line.text.split(maxsplit=4)[4:])


def _add_mentions(mentions, line):
    if line.words[0] == "ISSUED":
        for word in _MENTION.findall(_remark(line)):
            mentions.setdefault(word, line)


def _merged(spans):
    runs = []
    for first, last in sorted(spans):
        if runs and first <= runs[-1][1] + 1:
            runs[-1] = (runs[-1][0], max(runs[-1][1], last))
        else:
            runs.append((first, last))
    return runs


def _warn_if_dated_after(line, today):
    try:
        date = datetime.date.fromisoformat(line.words[3])
    except ValueError:
        _die(line, "can't read this date")
    if date > today:
        print(f"WARNING: line {line.number} of the register is dated after today", file=sys.stderr, flush=True)


def _version(stat):
    return stat.st_ino, stat.st_size, stat.st_mtime_ns


class Register:
    # _version says which state of the file is held in memory. It's always set last, so that after
    # an exception the next call reads the file again.

    def __init__(self, path):
        self._path = path
        self._load()

    def codes(self):
        """Returns the code of each collection, as the file was last read. No entry can crash this."""
        return list(self._titles)

    def collection(self, code):
        """Returns the Collection with this code, or None if there isn't one."""
        with _opening():
            version = _version(os.stat(self._path))
        if version != self._version:
            self._load()
        if code in self._titles and code not in self._collections:
            lines = self._entries[code]
            issued = _merged(_span(line) for line in lines)
            withdrawn = _merged(_span(line) for line in lines if line.words[0] == "WITHDRAWN")
            self._collections[code] = Collection(self._titles[code], issued, withdrawn)
        return self._collections.get(code)

    def entries_for(self, code, accession):
        """Returns (first, last, date) for each entry of an accession, as collection() last read the file."""
        return [(*_span(line), line.words[3]) for line in self._accessions.get((code, accession), [])]

    def first_mention(self, code, accession):
        """Returns (first, last) for the first ISSUED entry whose remark mentions an accession, or None."""
        if accession is None:
            return None
        if code not in self._mentions:
            mentions = {}
            for line in self._entries[code]:
                _add_mentions(mentions, line)
            self._mentions[code] = mentions
        line = self._mentions[code].get(accession.encode())
        return line and _span(line)

    def overlap(self, code, accession):
        """Returns (first, last) for an ISSUED entry that isn't an accession's but has one of its boxes, or None."""
        own_spans = {_span(line) for line in self._accessions.get((code, accession), [])}
        for own_first, own_last in sorted(own_spans):
            issues, reach = self._issues_in_order(code)
            for at in range(bisect.bisect_left(reach, own_first), len(issues)):
                first, last, line = issues[at]
                if first > own_last:
                    break
                if last >= own_first and _accession([_decode(word) for word in line.text.split()]) != accession:
                    return first, last
        return None

    def _issues_in_order(self, code):
        """Returns (first, last, line) for each ISSUED entry, and the highest box up to each of them.

        record() needn't add to these, since its boxes are above every other entry's.
        """
        if code not in self._issues:
            issues = sorted((*_span(line), line) for line in self._entries[code] if line.words[0] == "ISSUED")
            self._issues[code] = issues, list(itertools.accumulate((last for _, last, _ in issues), max))
        return self._issues[code]

    def remarks_on(self, code, first, last):
        """Returns all that follows the date, on each entry that begins as record()'s does for these boxes."""
        start = ["ISSUED", code, f"{first}-{last}"]
        return [_decode(_remark(line)) for line in self._entries[code] if line.words[:3] == start]

    def record(self, code, first, last, today=None, accession=None, remark=None):
        """Issues the boxes from first to last. They're on the disk when this returns.

        Any remark ends the line as it's given, so it mustn't have a line ending or pass for an accession number.
        """
        collection = self.collection(code)
        if collection is None:
            raise RegisterError(f"there's no collection {code}")
        highest = collection.issued[-1][1] if collection.issued else 0
        if not highest + 1 == first <= last:
            raise RegisterError(f"the next box of {code} is {highest + 1}, so {first}-{last} can't be issued")
        if self.entries_for(code, accession):
            raise RegisterError(f"{code} already has accession {accession}")
        if mention := self.first_mention(code, accession):
            raise RegisterError(f"the register's line for {code} {mention[0]}-{mention[1]} now mentions {accession}")

        today = today or datetime.date.today()
        words = ["ISSUED", code, f"{first}-{last}", today.isoformat(), "accrual"]
        if accession:
            words.append(f"[{accession}]")
        if remark:
            words.append(remark)
        text = " ".join(words).encode()
        version = self._append(text + b"\n")

        lines = self._entries[code]
        if lines:
            _warn_if_dated_after(lines[-1], today)
        self._line_count += 1
        lines.append(_Line(self._line_count, words, text))
        if accession:
            self._accessions[code, accession].append(lines[-1])
        if code in self._mentions:
            _add_mentions(self._mentions[code], lines[-1])
        self._collections[code] = collection._replace(issued=_merged(collection.issued + [(first, last)]))
        self._version = version

    def _append(self, text):
        """Returns the file's new version, or None if it has to be read again."""
        with _opening():
            file = os.open(self._path, os.O_RDWR | os.O_APPEND)
        try:
            before = os.fstat(file)
            if _version(before) != self._version:
                raise RegisterError("somebody else is changing the register")
            if os.pread(file, 1, before.st_size - 1) not in b"\r\n":
                text = b"\n" + text
            try:
                written = 0
                while written < len(text):
                    written += os.write(file, text[written:])
                os.fsync(file)
            except OSError as error:
                if written:
                    # Undoing it would cut off a line that somebody else has added since. Without
                    # that, the file has changed, so this mustn't be a RegisterError.
                    if os.fstat(file).st_size != before.st_size + written:
                        raise
                    os.ftruncate(file, before.st_size)
                raise RegisterError(f"can't write to the register: {error.strerror}") from error

            # This write has changed the file's time, so only its contents can show another edit.
            version = _version(os.fstat(file))
            self._contents += text
            return version if self._contents == os.pread(file, len(self._contents) + 1, 0) else None
        finally:
            os.close(file)

    def _load(self):
        with _opening(), open(self._path, "rb") as file:
            version = _version(os.fstat(file.fileno()))
            contents = file.read()
            # A process that crashed may have left an entry that a power cut could still undo.
            os.fsync(file.fileno())

        lines = contents.removeprefix(codecs.BOM_UTF8).splitlines()
        titles, entries, accessions = {}, defaultdict(list), defaultdict(list)
        for number, text in enumerate(lines, 1):
            words = [_decode(word) for word in text.split()]
            if not words or words[0].startswith("#"):
                continue
            if len(words) < 2:
                raise RegisterError(f"line {number} of the register names no collection")
            if words[0] == "COLLECTION":
                titles[words[1]] = " ".join(words[2:])
            else:
                line = _Line(number, words[:4], text)
                entries[words[1]].append(line)
                if words[4:5] == ["accrual"] and (accession := _accession(words)):
                    accessions[words[1], accession].append(line)

        # An entry with a mistyped code could hold any collection's highest number.
        for code, (line, *_) in entries.items():
            if code not in titles:
                raise RegisterError(f"line {line.number} of the register names an unknown collection, {code}")

        self._titles, self._entries, self._accessions = titles, entries, accessions
        self._collections, self._mentions, self._issues = {}, {}, {}  # A collection's are worked out when needed.
        self._contents, self._line_count = bytearray(contents), len(lines)
        self._version = version
