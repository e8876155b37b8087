"""Answers register.stet's port with the older module."""
from __future__ import annotations

import contextlib
import datetime
import os

import accession_register
from stet import Collection, Entry, Numbers, RegisterError, Span, Write


@contextlib.contextmanager
def reporting_errors():
    """Leaves any other exception to count as a crash, since the file may have changed by then."""
    try:
        yield
    except accession_register.RegisterError as error:
        raise RegisterError(str(error)) from error


def spans(pairs) -> list[Span]:
    return [Span(first, last) for first, last in pairs]


def optional_span(pair) -> Span | None:
    return None if pair is None else Span(*pair)


# The older module isn't thread-safe. The command makes one call at a time.
class Register:
    def __init__(self, path: str):
        self._register = accession_register.Register(path)

    @staticmethod
    def open(folder: str, name: str) -> Register:
        with reporting_errors():
            return Register(os.path.join(folder, name))

    def codes(self) -> set[str]:
        return set(self._register.codes())

    def look_up(self, code: str, number: str | None, started: Span | None) -> Collection | None:
        with reporting_errors():
            found = self._register.collection(code)
        if found is None:
            return None
        numbers = Numbers(spans(found.issued), spans(found.withdrawn))
        entries = [Entry(Span(first, last), date) for first, last, date in self._register.entries_for(code, number)]
        is_cut_short = (
            started is not None
            and number is not None
            and not entries
            and self._register.may_be_cut_short(code, started.first, started.last, number)
        )
        remarks = [] if started is None else self._register.remarks_on(code, started.first, started.last)
        mention = None if entries else optional_span(self._register.first_mention(code, number))
        overlap = optional_span(self._register.overlap(code, number))
        return Collection(found.title, numbers, datetime.date.today(), entries, is_cut_short, remarks, mention, overlap)

    def record(self, write: Write) -> None:
        with reporting_errors():
            self._register.record(write.code, write.boxes.first, write.boxes.last, write.date, write.number, write.remark)
