// Works through the queue. Each entry is settled with the register, and then gets its line in
// issued.txt, its labels and its line in the report.
import io
import ./accruals { Accrual, has_one_set, has_own_boxes }
import ./issued
import ./labels
import ./ledger { Ledger }
import ./messages { Exit, Stop, describe, done_line, report_left, report_stop }
import ./numbering { shares_a_number }
import ./options { Options }
import ./progress { Progress }
import ./queue { Entry }
import ./register { Register, Registers }

pub fn work_through(
  register: Register,
  entries: [Entry],
  options: Options,
  take issued_before: Ledger,
  edit noted: Progress,
) -> u8 {
  claim never uses files except [Registers, Progress.start, finish]
  claim never uses io.write_stdout except [finish]

  // Each entry is tried once, in order. Only a file or a report that can't be written stops that.
  claim before try_entry(_, entry, given) {
    entries.get(try_entry.calls.size) == entry and given == options and not has_write_failed()
  }

  claim (result == Exit.stopped.code) == has_write_failed()
  claim result == Exit.stopped.code or try_entry.calls.size == entries.size

  // Just the accruals that come of them are finished, once each, and none is over the limit.
  claim after try_entry(_, entry) returned some(accrual) { finish(entry, accrual) called }
  claim before finish(entry, accrual, given) { is_waiting(entry, accrual) and given == options }
  claim before labels.write(_, accrual) {
    accrual.boxes.last - accrual.boxes.first < options.max_boxes
  }

  // Whatever the register answers, no box gets labels for two accruals, and no accession for two
  // sets of boxes. That goes for this run's accruals, and for those that issued.txt had.
  claim before labels.write(_, accrual) { fits_earlier_labels(accrual) }
  claim before labels.write(_, accrual) { fits_ledger(accrual, issued_before) }
  claim before try_entry(_, _, _, kept) { is_up_to_date(kept, issued_before) }

  // The entries that weren't done are listed as left, and only those.
  claim if result == Exit.all_done.code { try_entry never returned none }
  claim if result != Exit.all_done.code and result != Exit.stopped.code {
    try_entry returned none and report_left returned result
  }

  claim before report_left(lines, can_run_again) {
    try_entry.calls.size == entries.size
      and are_the_lines_left(lines)
      and can_run_again == not may_have_recorded_unnumbered()
  }

  spec at_first = issued_before
  var lines_left = List<Int>(), kept = issued_before, can_run_again = true
  for entry in entries {
    invariant every labels.write(_, earlier) returned _ {
      kept.lines_of(earlier.collection).has(ledger.line_for(earlier))
    }

    invariant is_up_to_date(kept, at_first)
    invariant every code, box in at_first.last_boxes { box <= (kept.last_boxes.get(code) else 0) }

    accrual = try_entry(register, entry, options, kept, edit noted, edit can_run_again) else {
      lines_left.push(entry.line_number)
      continue
    }

    finish(entry, accrual, options, edit kept, edit noted) catch stop {
      return report_stop(entry, accrual, stop)
    }
  }

  if lines_left.is_empty() { Exit.all_done.code } else { report_left(lines_left, can_run_again) }
}

// Returns none if the entry wasn't done, after saying why. Once one with no accession number is or
// may be recorded, running the queue again would give it a second set of boxes.
pub fn try_entry(
  register: Register,
  entry: Entry,
  options: Options,
  kept: Ledger,
  edit noted: Progress,
  edit can_run_again: Bool,
) -> Accrual? {
  // It's sent to `settle` once, as it was read, unless it can't be read or is over the limit.
  claim accruals.settle.calls.size <= 1
  claim before accruals.settle(_, accession, given, as_reprint) {
    Entry.accession(entry, options.max_boxes) returned accession
      and identical(given, kept)
      and as_reprint == options.reprint
  }

  claim Entry.accession(entry, options.max_boxes) failed _ or accruals.settle called

  // No accrual that's over the limit is recorded or passed on, and a reprint records none.
  claim before Registers.record(_, write) {
    write.boxes.last - write.boxes.first < options.max_boxes and not options.reprint
  }

  claim if result is some(accrual) { accrual.boxes.last - accrual.boxes.first < options.max_boxes }

  // Whatever was recorded or found is passed on to get its labels.
  claim every accruals.settle returned accrual { result == accrual }
  claim if result is some(accrual) {
    accruals.settle returned accrual and fits_ledger(accrual, kept)
  }

  claim can_run_again == (old can_run_again and not may_have_recorded_unnumbered())

  // Otherwise the reason is printed, with the entry's line number.
  claim after Entry.accession failed mistake {
    io.print_error("line {entry.line_number}: refused: {mistake.message()}") called
  }

  claim after accruals.settle(_, accession) failed problem {
    io.print_error("line {entry.line_number}: {describe(problem, accession.collection)}") called
  }

  accession = entry.accession(options.max_boxes) catch mistake {
    io.print_error("line {entry.line_number}: refused: {mistake.message()}")
    return none
  }

  accrual = accruals.settle(register, accession, kept, options.reprint, edit noted) catch problem {
    io.print_error("line {entry.line_number}: {describe(problem, accession.collection)}")
    if accession.number is none and problem is :unconfirmed(_) { can_run_again = false }
    return none
  }

  if accession.number is none { can_run_again = false }
  accrual
}

// Adds the accrual to issued.txt and the labels, unless it's already done, and then reports it.
pub fn finish(
  entry: Entry,
  accrual: Accrual,
  options: Options,
  edit kept: Ledger,
  edit noted: Progress,
) {
  claim never uses files except [issued.add, issued.sync, labels.write, Progress.finish]
  claim fails == has_write_failed()

  // A new accrual is added to issued.txt once. So may a repeat be, but nothing else.
  claim accrual.is_repeat or issued.add(options.issued_file(), accrual) called
  claim before issued.add(file, added) {
    file == options.issued_file() and added == accrual and issued.add never called
  }

  // It gets its labels once, unless it's already done, and only when both files have its numbers.
  claim keep failed _
    or labels.write(options.labels.path(), accrual) called
    or was_already_done(accrual, options.reprint)
  claim before labels.write(file, labelled) {
    file == options.labels.path()
      and labelled == accrual
      and labels.write never called
      and keep(_, options.issued_file(), accrual) returned _
      and (not accrual.is_repeat
        or options.reprint
        or last Progress.is_finished(_, accrual) returned false)
  }

  // `kept` gains the accrual's line if it's labelled, and is otherwise unchanged.
  claim if succeeds {
    if labels.write called {
      has_noted(kept, old kept, accrual)
    } else {
      identical(kept, old kept) and issued.add never called
    }
  }

  // Labels are noted as written only once they are.
  claim before Progress.finish(_, done) { last labels.write(_, done) returned _ }

  // It's reported as done, and the report is true.
  claim fails
    or io.write_stdout(done_line(entry, accrual, false)) called
    or io.write_stdout(done_line(entry, accrual, true)) called
  claim before io.write_stdout(text) {
    (labels.write(_, accrual) returned _ and text == done_line(entry, accrual, false))
      or (was_already_done(accrual, options.reprint) and text == done_line(entry, accrual, true))
  }

  is_already_done = accrual.is_repeat and not options.reprint and noted.is_finished(accrual)
  if not is_already_done {
    keep(edit kept, options.issued_file(), accrual) catch e { fail Stop.at_issued("{e}") }
    labels.write(options.labels.path(), accrual) catch e { fail Stop.at_labels("{e}") }
    noted.finish(accrual) catch e { fail Stop.at_progress("{e}") }
  }

  io.write_stdout(done_line(entry, accrual, is_already_done)) catch e { fail Stop.at_report("{e}") }
}

// issued.txt has the accrual's line on the disk when this returns.
fn keep(edit kept: Ledger, issued_file: Path, accrual: Accrual) {
  claim if succeeds {
    issued.add(issued_file, accrual) returned _
      or (issued.sync(issued_file) returned _
        and (old kept).lines_of(accrual.collection).has(ledger.line_for(accrual)))
  }

  claim if succeeds { has_noted(kept, old kept, accrual) }

  if kept.has_repeat(accrual) { return issued.sync(issued_file) }
  issued.add(issued_file, accrual)
  kept.note(accrual.collection, ledger.line_for(accrual))
}

// The rest of this file defines the words that the claims above use.

spec fn has_write_failed() -> Bool {
  issued.add failed _
    or issued.sync failed _
    or labels.write failed _
    or Progress.finish failed _
    or io.write_stdout failed _
}

spec fn was_already_done(accrual: Accrual, is_reprint: Bool) -> Bool {
  accrual.is_repeat and not is_reprint and Progress.is_finished(_, accrual) returned true
}

// `kept` has the accrual's line and all that it had before. Any new highest box is the accrual's.
spec fn has_noted(kept: Ledger, before: Ledger, accrual: Accrual) -> Bool {
  kept.lines_of(accrual.collection).has(ledger.line_for(accrual))
    and (every code: Text {
      every line in before.lines_of(code) { kept.lines_of(code).has(line) }
    })
    and (every code, box in before.last_boxes { box <= (kept.last_boxes.get(code) else 0) })
    and every code, box in kept.last_boxes {
      before.last_boxes.get(code) == box
        or (code == accrual.collection and box == accrual.boxes.last)
    }
}

spec fn may_have_recorded_unnumbered() -> Bool {
  (any accruals.settle(_, accession) returned _ { accession.number is none })
    or (any accruals.settle(_, accession) failed :unconfirmed(_) { accession.number is none })
}

// The last entry to be tried gave this accrual, which hasn't been finished yet.
spec fn is_waiting(entry: Entry, accrual: Accrual) -> Bool {
  last try_entry(_, tried) returned some(given)
    and tried == entry
    and given == accrual
    and finish.calls.size < try_entry.calls.count(call => call.result is some(some(_)))
}

// It has the same boxes as any earlier one with its accession number, and none of any other's. A
// new accrual is above them all.
spec fn fits_earlier_labels(accrual: Accrual) -> Bool {
  every labels.write(_, earlier) returned _ {
    earlier.collection != accrual.collection
      or ((accrual.is_repeat or earlier.boxes.last < accrual.boxes.first)
        and if accrual.number is not none and earlier.number == accrual.number {
          earlier.boxes == accrual.boxes
        } else {
          not shares_a_number(earlier.boxes, accrual.boxes)
        })
  }
}

// The same, for the lines of issued.txt.
spec fn fits_ledger(accrual: Accrual, kept: Ledger) -> Bool {
  has_own_boxes(accrual, kept)
    and has_one_set(accrual, kept)
    and (accrual.is_repeat
      or accrual.boxes.first > (kept.last_boxes.get(accrual.collection) else 0))
}

// `kept` has every line that issued.txt had, and every one that it has gained. It holds the
// register only to the highest boxes that issued.txt had, and to boxes that this run has labelled.
spec fn is_up_to_date(kept: Ledger, issued_before: Ledger) -> Bool {
  (every code: Text {
    every line in issued_before.lines_of(code) { kept.lines_of(code).has(line) }
  })
    and (every issued.add(_, added) returned _ {
      kept.lines_of(added.collection).has(ledger.line_for(added))
    })
    and every code, box in kept.last_boxes {
      issued_before.last_boxes.get(code) == box or any labels.write(_, accrual) returned _ {
        accrual.collection == code and accrual.boxes.last == box
      }
    }
}

spec fn are_the_lines_left(line_numbers: [Int]) -> Bool {
  (every try_entry(_, entry) returned outcome {
    outcome is not none or line_numbers.has(entry.line_number)
  })
    and every line_number in line_numbers {
      any try_entry(_, entry) returned none { entry.line_number == line_number }
    }
}
