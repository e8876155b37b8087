"""The accession register, which is a text file that cataloguers also edit by hand.

    COLLECTION MS-12 Papers of Mayor Ada Brandt
    ISSUED MS-12 1-40 1998-03-02 first deposit
    WITHDRAWN MS-12 39-40 2004-11-30 returned to the family

An entry has a collection, a box or a run of boxes, a date and any remark. Entries copied from the
card index have c.1962 or n.d. for a date. An ISSUED entry whose remark begins "accrual [2027.014]"
belongs to the accession with that number, whatever follows the bracket.

Known fault: an entry that this module can't understand ends the whole process. One whose boxes
can't be read does that whenever its collection is looked up. One with a card-index date does it
just after the collection's next entry has been written.
"""

import bisect
import codecs
import datetime
import os
import re
import sys
from collections import defaultdict, namedtuple

# An entry's line. boxes is the word as it was written, and remark is the bytes after the date.
# accession is the number that it belongs to, or None. Lines sort by their boxes.
_Line = namedtuple("_Line", "first last line_number is_issued boxes date remark accession")

_BOXES = re.compile(rb"([0-9]+)(?:-([0-9]+))?")
_DATE = re.compile(rb"[0-9]{4}-[0-9]{2}-[0-9]{2}|c\.[0-9]{4}|n\.d\.")
_ACCESSION = re.compile(rb"accrual\s+\[([^\]\s]+)\]")

# A remark mentions an accession number if that's the whole of such a run.
_MENTION = re.compile(rb"[A-Za-z0-9]+(?:[./-][A-Za-z0-9]+)*")


class RegisterError(Exception):
    """The register can't do what was asked, and hasn't been changed."""


# Every call goes through this, and a class is quicker than contextlib's generator.
class _Opening:
    def __enter__(self):
        pass

    def __exit__(self, _kind, error, _traceback):
        if isinstance(error, OSError):
            raise RegisterError(f"can't open the register: {error.strerror}") from error


def _die(line_number, reason):
    print(f"FATAL: line {line_number} of the register: {reason}", file=sys.stderr, flush=True)
    os._exit(70)


def _decode(word):
    try:
        return word.decode("utf-8")
    except UnicodeDecodeError:
        return word.decode("latin-1")  # The oldest entries are from before UTF-8.


def _read_line(line_number, text):
    # Insisting on the date keeps "1 - 40" or "1-10 15-20" from being read as fewer boxes.
    kind, _, boxes, date, remark = (text.split(maxsplit=4) + [b"", b"", b""])[:5]
    span = _BOXES.fullmatch(boxes)
    if kind not in (b"ISSUED", b"WITHDRAWN") or not span or not _DATE.fullmatch(date):
        _die(line_number, "can't read this entry")
    first, last = int(span[1]), int(span[2] or span[1])
    if first > last:
        _die(line_number, "the boxes run backwards")
    is_issued = kind == b"ISSUED"
    bracket = _ACCESSION.match(remark) if is_issued else None
    return _Line(first, last, line_number, is_issued, boxes, date.decode(), remark, bracket and _decode(bracket[1]))


def _warn_if_dated_after(line, today):
    try:
        date = datetime.date.fromisoformat(line.date)
    except ValueError:
        _die(line.line_number, "can't read this date")
    if date > today:
        print(f"WARNING: line {line.line_number} of the register is dated after today", file=sys.stderr, flush=True)


def _version(stat):
    return stat.st_ino, stat.st_size, stat.st_mtime_ns


def _extend_runs(runs, lines):
    for line in sorted(lines):
        if runs and line.first <= runs[-1][1] + 1:
            runs[-1] = (runs[-1][0], max(runs[-1][1], line.last))
        else:
            runs.append((line.first, line.last))


# These four are the indexes of a collection's lines. Each is made when it's first needed, and is
# kept current only by its add(). That gets all the lines so far, and then each one that's recorded,
# whose boxes are always above the others'.


class _Numbers:
    def __init__(self):
        self.issued, self.withdrawn = [], []

    def add(self, lines):
        _extend_runs(self.issued, lines)
        _extend_runs(self.withdrawn, [line for line in lines if not line.is_issued])


class _LinesByAccession(dict):
    def add(self, lines):
        for line in lines:
            if line.accession:
                self.setdefault(line.accession, []).append(line)


class _FirstMentions(dict):
    def add(self, lines):
        for line in lines:
            if line.is_issued:
                for word in _MENTION.findall(line.remark):
                    self.setdefault(word, line)


class _IssuesInOrder:
    def __init__(self):
        self.lines, self.reach = [], []  # reach has the highest box up to each line.

    def add(self, lines):
        highest = self.reach[-1] if self.reach else 0
        for line in sorted(line for line in lines if line.is_issued):
            highest = max(highest, line.last)
            self.lines.append(line)
            self.reach.append(highest)


class Collection:
    """One collection's entries. To see any later edit of the file, ask the Register for it again."""

    def __init__(self, title, lines):
        self.title, self._lines, self._indexes = title, lines, {}

    @property
    def issued(self):
        """The runs of numbers that have been used, withdrawn ones included, as a sorted list of (first, last)."""
        return list(self._index(_Numbers).issued)

    @property
    def withdrawn(self):
        """The runs of numbers that have been withdrawn, as a sorted list of (first, last)."""
        return list(self._index(_Numbers).withdrawn)

    def entries_for(self, accession):
        """Returns (first, last, date) for each entry of an accession."""
        return [(line.first, line.last, line.date) for line in self._index(_LinesByAccession).get(accession, [])]

    def first_mention(self, accession):
        """Returns (first, last) for the first ISSUED entry whose remark mentions an accession, or None."""
        if accession is None:
            return None
        line = self._index(_FirstMentions).get(accession.encode())
        return line and (line.first, line.last)

    def overlap(self, accession):
        """Returns (first, last) for an ISSUED entry that isn't an accession's but has one of its boxes, or None."""
        for own_first, own_last in sorted({(first, last) for first, last, _ in self.entries_for(accession)}):
            issues = self._index(_IssuesInOrder)
            for at in range(bisect.bisect_left(issues.reach, own_first), len(issues.lines)):
                line = issues.lines[at]
                if line.first > own_last:
                    break
                if line.last >= own_first and line.accession != accession:
                    return line.first, line.last
        return None

    def remarks_on(self, first, last):
        """Returns all that follows the date, on each entry that begins as record()'s does for these boxes."""
        boxes = f"{first}-{last}".encode()
        return [_decode(line.remark) for line in self._lines if line.is_issued and line.boxes == boxes]

    def _index(self, kind):
        if kind not in self._indexes:
            index = kind()
            index.add(self._lines)
            self._indexes[kind] = index
        return self._indexes[kind]

    def _add_recorded(self, line, today):
        if self._lines:
            _warn_if_dated_after(self._lines[-1], today)
        self._lines.append(line)
        for index in self._indexes.values():
            index.add([line])


class Register:
    # _version says which state of the file is held in memory. It's always set last, so that after
    # an exception the next call reads the file again.

    def __init__(self, path):
        self._path = path
        self._load()

    def codes(self):
        """Returns the code of each collection, as the file was last read. No entry can crash this."""
        return list(self._titles)

    def collection(self, code):
        """Returns the Collection with this code, or None if there isn't one."""
        with _Opening():
            version = _version(os.stat(self._path))
        if version != self._version:
            self._load()
        if code in self._titles and code not in self._collections:
            lines = [_read_line(*numbered) for numbered in self._texts[code]]
            self._collections[code] = Collection(self._titles[code], lines)
        return self._collections.get(code)

    def record(self, code, first, last, today=None, accession=None, remark=None):
        """Issues the boxes from first to last. They're on the disk when this returns.

        Any remark ends the line as it's given, so it mustn't have a line ending or pass for an accession number.
        """
        collection = self.collection(code)
        if collection is None:
            raise RegisterError(f"there's no collection {code}")
        issued = collection.issued
        highest = issued[-1][1] if issued else 0
        if not highest + 1 == first <= last:
            raise RegisterError(f"the next box of {code} is {highest + 1}, so {first}-{last} can't be issued")
        if accession and collection.entries_for(accession):
            raise RegisterError(f"{code} already has accession {accession}")
        if mention := collection.first_mention(accession):
            raise RegisterError(f"the register's line for {code} {mention[0]}-{mention[1]} now mentions {accession}")

        today = today or datetime.date.today()
        words = ["ISSUED", code, f"{first}-{last}", today.isoformat(), "accrual"]
        if accession:
            words.append(f"[{accession}]")
        if remark:
            words.append(remark)
        text = " ".join(words).encode()
        version = self._append(text + b"\n")

        self._line_count += 1
        collection._add_recorded(_read_line(self._line_count, text), today)
        self._version = version

    def _append(self, text):
        """Returns the file's new version, or None if it has to be read again."""
        with _Opening():
            file = os.open(self._path, os.O_RDWR | os.O_APPEND)
        try:
            before = os.fstat(file)
            if _version(before) != self._version:
                raise RegisterError("somebody else is changing the register")
            if os.pread(file, 1, before.st_size - 1) not in b"\r\n":
                text = b"\n" + text
            try:
                written = 0
                while written < len(text):
                    written += os.write(file, text[written:])
                os.fsync(file)
            except OSError as error:
                if written:
                    # Undoing it would cut off a line that somebody else has added since. Without
                    # that, the file has changed, so this mustn't be a RegisterError.
                    if os.fstat(file).st_size != before.st_size + written:
                        raise
                    os.ftruncate(file, before.st_size)
                raise RegisterError(f"can't write to the register: {error.strerror}") from error

            # This write has changed the file's time, so only its contents can show another edit.
            version = _version(os.fstat(file))
            self._contents += text
            return version if self._contents == os.pread(file, len(self._contents) + 1, 0) else None
        finally:
            os.close(file)

    def _load(self):
        with _Opening(), open(self._path, "rb") as file:
            version = _version(os.fstat(file.fileno()))
            contents = file.read()
            # A process that crashed may have left an entry that a power cut could still undo.
            os.fsync(file.fileno())

        lines = contents.removeprefix(codecs.BOM_UTF8).splitlines()
        titles, texts = {}, defaultdict(list)
        for line_number, text in enumerate(lines, 1):
            words = text.split(maxsplit=2)
            if not words or words[0].startswith(b"#"):
                continue
            if len(words) < 2:
                raise RegisterError(f"line {line_number} of the register names no collection")
            code = _decode(words[1])
            if words[0] == b"COLLECTION":
                titles[code] = " ".join(_decode(word) for word in text.split()[2:])
            else:
                texts[code].append((line_number, text))

        # An entry with a mistyped code could hold any collection's highest number.
        for code, ((line_number, _), *_) in texts.items():
            if code not in titles:
                raise RegisterError(f"line {line_number} of the register names an unknown collection, {code}")

        # The rest of an entry is read only when its collection is asked for, so it can crash no other.
        self._titles, self._texts, self._collections = titles, texts, {}
        self._contents, self._line_count = bytearray(contents), len(lines)
        self._version = version
