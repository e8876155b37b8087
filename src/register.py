"""Answers register.stet's port with the older module."""
from __future__ import annotations

import datetime
import os

import accession_register
from stet import AccessionLine, Answer, Collection, Numbers, RegisterError, Span, Standing, Write


# Every call goes through this, and a class is quicker than contextlib's generator.
class ReportingErrors:
    """Leaves any other exception to count as a crash, since the file may have changed by then."""

    def __enter__(self):
        pass

    def __exit__(self, _kind, error, _traceback):
        if isinstance(error, accession_register.RegisterError):
            raise RegisterError(str(error)) from error


def spans(pairs) -> list[Span]:
    return [Span(first, last) for first, last in pairs]


def optional_span(pair) -> Span | None:
    return None if pair is None else Span(*pair)


def standing(collection: accession_register.Collection, number: str) -> Standing:
    lines = [AccessionLine(boxes=Span(first, last), date=date) for first, last, date in collection.entries_for(number)]
    if lines:
        return Standing.recorded(lines=lines, overlap=optional_span(collection.overlap(number)))
    mention = collection.first_mention(number)
    return Standing.absent if mention is None else Standing.mentioned(Span(*mention))


# The older module isn't thread-safe. The command makes one call at a time.
class Register:
    def __init__(self, path: str):
        self._register = accession_register.Register(path)

    @staticmethod
    def open(folder: str, name: str) -> Register:
        with ReportingErrors():
            return Register(os.path.join(folder, name))

    def codes(self) -> set[str]:
        return set(self._register.codes())

    def look_up(self, code: str, number: str | None, boxes: Span | None) -> Answer | None:
        with ReportingErrors():
            found = self._register.collection(code)
        if found is None:
            return None
        numbers = Numbers(issued=spans(found.issued), withdrawn=spans(found.withdrawn))
        return Answer(
            collection=Collection(title=found.title, numbers=numbers),
            accession=Standing.absent if number is None else standing(found, number),
            remarks=[] if boxes is None else found.remarks_on(boxes.first, boxes.last),
            as_of=datetime.date.today(),
        )

    def record(self, write: Write) -> None:
        with ReportingErrors():
            self._register.record(write.code, write.boxes.first, write.boxes.last, write.date, write.number, write.remark)
