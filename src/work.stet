// Works through the queue. Each entry is settled with the register, and then gets its line in
// issued.txt, its labels and its line in the report.
import io
import ./accruals { Accrual, has_one_set, has_own_boxes }
import ./issued
import ./labels
import ./ledger { Ledger }
import ./messages { Exit, describe, done_line, report, report_left, summary }
import ./numbering { BoxCount, shares_a_number }
import ./progress { Progress }
import ./queue { Entry }
import ./register { Register, Registers }

spec fn may_have_recorded_unnumbered() -> Bool {
  (any accruals.settle(_, accession) returned _ { accession.number is none })
    or (any accruals.settle(_, accession) failed :unconfirmed(_) { accession.number is none })
}

// Returns none if the entry wasn't done, after saying why. Once one with no accession number is or
// may be recorded, running the queue again would give it a second set of boxes.
pub fn try_entry(
  register: Register,
  entry: Entry,
  kept: Ledger,
  max_boxes: BoxCount,
  is_reprint: Bool,
  edit noted: Progress,
  edit can_run_again: Bool,
) -> Accrual? {
  // It's sent to `settle` once, as it was read, unless it can't be read or is over the limit.
  claim accruals.settle.calls.size <= 1
  claim before accruals.settle(_, accession, given, as_reprint) {
    Entry.accession(entry, max_boxes) returned accession
      and identical(given, kept)
      and as_reprint == is_reprint
  }

  claim Entry.accession(entry, max_boxes) failed _ or accruals.settle called

  // Whatever was recorded or found is passed on to get its labels.
  claim every accruals.settle returned accrual { result == accrual }
  claim if result is some(accrual) {
    accruals.settle returned accrual and has_own_boxes(accrual, kept) and has_one_set(accrual, kept)
  }

  claim can_run_again == (old can_run_again and not may_have_recorded_unnumbered())

  // Otherwise the reason is printed, with the entry's line number.
  claim after Entry.accession failed mistake {
    io.print_error("line {entry.line_number}: refused: {mistake.message()}") called
  }

  claim after accruals.settle(_, accession) failed problem {
    io.print_error("line {entry.line_number}: {describe(problem, accession.collection)}") called
  }

  accession = entry.accession(max_boxes) catch mistake {
    io.print_error("line {entry.line_number}: refused: {mistake.message()}")
    return none
  }

  accrual = accruals.settle(register, accession, kept, is_reprint, edit noted) catch problem {
    io.print_error("line {entry.line_number}: {describe(problem, accession.collection)}")
    if accession.number is none and problem is :unconfirmed(_) { can_run_again = false }
    return none
  }

  if accession.number is none { can_run_again = false }
  accrual
}

// issued.txt has the accrual's line on the disk when this returns.
fn keep(edit kept: Ledger, issued_file: Path, accrual: Accrual) {
  claim if succeeds {
    issued.add(issued_file, accrual) returned _
      or (issued.sync(issued_file) returned _
        and (old kept).lines_of(accrual.collection).has(ledger.line_for(accrual)))
  }

  if kept.has_repeat(accrual) { return issued.sync(issued_file) }
  issued.add(issued_file, accrual)
  kept.note(accrual.collection, ledger.line_for(accrual))
}

spec fn has_write_failed() -> Bool {
  issued.add failed _
    or issued.sync failed _
    or labels.write failed _
    or Progress.finish failed _
    or io.write_stdout failed _
}

spec fn was_already_done(accrual: Accrual, is_reprint: Bool) -> Bool {
  accrual.is_repeat and not is_reprint and Progress.is_finished(_, accrual) returned true
}

pub fn work_through(
  register: Register,
  entries: [Entry],
  take issued_before: Ledger,
  issued_file: Path,
  labels_file: Path,
  max_boxes: BoxCount,
  is_reprint: Bool,
  edit noted: Progress,
) -> u8 {
  claim never uses files except [
    Registers,
    issued.add,
    issued.sync,
    labels.write,
    Progress.start,
    Progress.finish,
  ]

  // Each entry is tried once, in order. Only a file or a report that can't be written stops that.
  claim before try_entry(_, entry, _, limit, as_reprint) {
    entries.get(try_entry.calls.size) == entry and limit == max_boxes and as_reprint == is_reprint
  }

  claim result == Exit.stopped.code or try_entry.calls.size == entries.size
  claim (result == Exit.stopped.code) == has_write_failed()
  claim before try_entry { not has_write_failed() }

  // No accrual that's over the limit is recorded or labelled, and a reprint records none.
  claim before Registers.record(_, write) {
    write.boxes.last - write.boxes.first < max_boxes and not is_reprint
  }

  claim before labels.write(_, accrual) { accrual.boxes.last - accrual.boxes.first < max_boxes }

  // An entry that was recorded is added to issued.txt once. So may a repeat be, but nothing else.
  claim after try_entry returned some(accrual) {
    accrual.is_repeat or issued.add(issued_file, accrual) called
  }

  claim before issued.add(file, accrual) {
    file == issued_file and last try_entry returned some(done) and done == accrual
  }

  claim before issued.add {
    issued.add.calls.size < try_entry.calls.count(call => call.result is some(some(_)))
  }

  // No box gets a label before both files have its number.
  claim before labels.write(_, accrual) { keep(_, issued_file, accrual) returned _ }

  // It then gets its labels once, unless it's already done, and is reported as done.
  claim after try_entry returned some(accrual) {
    keep failed _
      or labels.write(labels_file, accrual) called
      or was_already_done(accrual, is_reprint)
  }

  claim before labels.write(file, accrual) {
    file == labels_file and last try_entry returned some(done) and done == accrual
  }

  claim before labels.write {
    labels.write.calls.size < try_entry.calls.count(call => call.result is some(some(_)))
  }

  claim before labels.write(_, accrual) {
    not accrual.is_repeat or is_reprint or last Progress.is_finished(_, accrual) returned false
  }

  claim after try_entry(_, entry) returned some(accrual) {
    has_write_failed()
      or io.write_stdout(done_line(entry, accrual, false)) called
      or io.write_stdout(done_line(entry, accrual, true)) called
  }

  claim before io.write_stdout(text) {
    last try_entry(_, entry) returned some(accrual)
      and ((labels.write(_, accrual) returned _ and text == done_line(entry, accrual, false))
        or (was_already_done(accrual, is_reprint) and text == done_line(entry, accrual, true)))
  }

  // Labels are noted as written only once they are.
  claim before Progress.finish(_, accrual) { last labels.write(_, accrual) returned _ }

  // No number is labelled for two accruals, and no accession gets labels for two sets of boxes,
  // whatever the register answers.
  claim before labels.write(_, accrual) {
    every labels.write(_, earlier) returned _ {
      earlier.collection != accrual.collection
        or if accrual.number is not none and earlier.number == accrual.number {
          earlier.boxes == accrual.boxes
        } else {
          not shares_a_number(earlier.boxes, accrual.boxes)
        }
    }
  }

  // The same goes for the accruals that earlier runs put in issued.txt.
  claim before labels.write(_, accrual) {
    has_own_boxes(accrual, issued_before) and has_one_set(accrual, issued_before)
  }

  // A new accrual is above all of those.
  claim before labels.write(_, accrual) {
    accrual.is_repeat
      or (accrual.boxes.first > (issued_before.last_boxes.get(accrual.collection) else 0)
        and every labels.write(_, earlier) returned _ {
          earlier.collection != accrual.collection or earlier.boxes.last < accrual.boxes.first
        })
  }

  // Each entry is compared with every line that issued.txt had, and every one that it has gained.
  claim before try_entry(_, _, given) {
    (every code: Text {
      every line in issued_before.lines_of(code) { given.lines_of(code).has(line) }
    })
      and every issued.add(_, added) returned _ {
        given.lines_of(added.collection).has(ledger.line_for(added))
      }
  }

  // The register is only held to those numbers, and to boxes that this run has labelled.
  claim before try_entry(_, _, given) {
    every code, box in given.last_boxes {
      issued_before.last_boxes.get(code) == box or any labels.write(_, accrual) returned _ {
        accrual.collection == code and accrual.boxes.last == box
      }
    }
  }

  claim before report_left(_, can_run_again) { can_run_again == not may_have_recorded_unnumbered() }

  // The others are listed as left, and only those.
  claim before report_left { try_entry.calls.size == entries.size }
  claim if result == Exit.all_done.code { try_entry never returned none }
  claim if result != Exit.all_done.code and result != Exit.stopped.code {
    try_entry returned none and report_left returned result
  }

  claim before report_left(lines) {
    every try_entry(_, entry) returned outcome {
      outcome is not none or lines.has(entry.line_number)
    }
  }

  claim before report_left(lines) {
    every line in lines {
      any try_entry(_, entry) returned none { entry.line_number == line }
    }
  }

  spec at_first = issued_before
  var lines_left = List<Int>(), kept = issued_before, can_run_again = true
  for entry in entries {
    invariant every labels.write(_, earlier) returned _ {
      kept.lines_of(earlier.collection).has(ledger.line_for(earlier))
    }

    invariant every code: Text {
      every line in at_first.lines_of(code) { kept.lines_of(code).has(line) }
    }

    invariant every code, box in at_first.last_boxes { box <= (kept.last_boxes.get(code) else 0) }

    accrual = try_entry(
      register,
      entry,
      kept,
      max_boxes,
      is_reprint,
      edit noted,
      edit can_run_again,
    ) else {
      lines_left.push(entry.line_number)
      continue
    }

    done = summary(entry, accrual)
    is_already_done = accrual.is_repeat and not is_reprint and noted.is_finished(accrual)
    if not is_already_done {
      stopped = if accrual.is_repeat {
        "stopped while finishing"
      } else {
        "stopped after recording"
      }

      keep(edit kept, issued_file, accrual) catch e {
        return report(:stopped, "{stopped} {done}, which has no labels: {e}")
      }

      labels.write(labels_file, accrual) catch e {
        return report(:stopped, "{stopped} {done}, whose labels are incomplete: {e}")
      }

      noted.finish(accrual) catch e {
        return report(:stopped, "{stopped} {done}, whose labels are written but not noted: {e}")
      }
    }

    io.write_stdout(done_line(entry, accrual, is_already_done)) catch e {
      return report(:stopped, "stopped after {done}, as the report couldn't be written: {e}")
    }
  }

  if lines_left.is_empty() { Exit.all_done.code } else { report_left(lines_left, can_run_again) }
}
