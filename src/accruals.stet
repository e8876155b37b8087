// Turns one accession into an accrual that the register has recorded, even if it crashes meanwhile.
//
// Each call to the register is isolated, so a crash ends only that call. main's handle then reopens
// the register from its file. New numbers always follow the register's latest answer, and never a
// number kept here, which a crash could leave out of date.
import io
import tasks
import ./ledger { LastBoxes, Ledger }
import ./line_format { full_remark, may_be_cut_short }
import ./numbering { BoxNumber, Span, highest, shares_a_number }
import ./progress { Progress }
import ./queue { Accession }
import ./register { Answer, Register, RegisterError, Registers, Write }
import ./repeats { Disagreement }

// Only this module can make one, so nothing else can get labels.
pub type Accrual {
  pub readonly collection: Text,
  pub readonly title: Text,
  pub readonly boxes: Span,
  pub readonly date: Text,                  // as it is on the register's line
  pub readonly number: Text?,               // its accession number
  pub readonly remark: Text? = none,        // from the queue. A repeat has none.
  pub readonly withdrawn: List<Span> = [],  // A new accrual has none of these among its boxes.
  pub readonly is_repeat: Bool = false,     // The register had it already.
}

pub fn Accrual.boxes_to_label(self) -> List<Span> { @boxes.without(@withdrawn) }

// All but the last leave the register as it was.
pub type Problem =
  | unknown_collection
  | out_of_numbers
  | lost_box(BoxNumber)  // issued.txt has it, but the register's highest number is now lower.
  | disagreement(Disagreement)
  | other_count(Span)              // The accession has these boxes already.
  | cut_short(Span, number: Text)  // The register's line for these boxes may be this accession's.
  | mentioned(Span, number: Text)  // The register's line for these boxes mentions its number.
  | no_number_to_reprint
  | nothing_to_reprint
  | progress_error(Text)
  | register_error(Text)
  | keeps_crashing
  | unconfirmed(Span)  // It crashed while recording these, and can't say whether it has.

// An entry that crashes a newly opened register would only do so again.
const max_tries = 2

fn note_crash(code: Str) {
  io.print_error("accrue: the register failed on {code}. Carrying on.")
}

fn look_up(register: Register, code: Str, number: Str?, boxes: Span? = none) -> Answer {
  claim if succeeds { result.collection.numbers.is_consistent() }
  claim if succeeds {
    any Registers.look_up(_, asked, sought) returned answer {
      asked == code and sought == number and answer == result
    }
  }

  for _ in 0..max_tries {
    found = tasks.isolated(() => register.look_up(code, number, boxes)) catch failure {
      if failure is RegisterError(e) { fail Problem.register_error(e.message) }
      note_crash(code)
      continue
    }

    return found else fail Problem.unknown_collection
  }

  fail Problem.keeps_crashing
}

spec fn is_in_neither_file(code: Str, last_boxes: LastBoxes) -> Bool {
  Registers.look_up(_, code) returned none and (last_boxes.get(code) else 0) == 0
}

// The box is issued.txt's highest, and the register has reported a lower one, or no collection.
spec fn has_lost(code: Str, box: Int, last_boxes: LastBoxes) -> Bool {
  last_boxes.get(code) == box
    and any Registers.look_up(_, asked) returned answer {
      asked == code
        and (if answer is some(found) { highest(found.collection.numbers.issued) } else { 0 }) < box
    }
}

// Fails if the register has lost a box that issued.txt has, which holds up all of the collection's
// entries.
fn look_up_unless_lost(
  register: Register,
  accession: Accession,
  last_boxes: LastBoxes,
  boxes: Span? = none,
) -> Answer {
  // A collection is held up only for a true reason.
  claim if fails :unknown_collection { is_in_neither_file(accession.collection, last_boxes) }
  claim if fails :lost_box(box) { has_lost(accession.collection, box, last_boxes) }

  last_box = last_boxes.get(accession.collection) else 0
  found = look_up(
    register, accession.collection, accession.number, boxes,
  ) catch :unknown_collection {
    if last_box > 0 { fail Problem.lost_box(last_box) }
    fail Problem.unknown_collection
  }

  if highest(found.collection.numbers.issued) < last_box { fail Problem.lost_box(last_box) }
  found
}

// issued.txt has none of its boxes, unless it's a repeat and they're on the accession's own line.
pub spec fn has_own_boxes(accrual: Accrual, kept: Ledger) -> Bool {
  every line in kept.lines_of(accrual.collection) {
    not shares_a_number(line.boxes, accrual.boxes)
      or (accrual.is_repeat and accrual.number is not none and line == ledger.line_for(accrual))
  }
}

// If issued.txt has its accession number, that's with the same boxes.
pub spec fn has_one_set(accrual: Accrual, kept: Ledger) -> Bool {
  accrual.number is none or every line in kept.lines_of(accrual.collection) {
    line.number != accrual.number or line.boxes == accrual.boxes
  }
}

// Returns the accrual that the register already has for this accession, or none if it's new.
fn find(register: Register, accession: Accession, kept: Ledger, noted: Progress) -> Accrual? {
  // An accession is new only if neither file has its number.
  claim if succeeds and result is none and accession.number is not none {
    (every line in kept.lines_of(accession.collection) { line.number != accession.number })
      and any look_up(_, code, number) returned found {
        code == accession.collection
          and number == accession.number
          and found.accession.lines().is_empty()
      }
  }

  // A repeat has the boxes that the register gives it alone, in a collection that isn't held up.
  claim if succeeds and result is some(accrual) {
    accrual.is_repeat and any look_up(_, code, number) returned found {
      code == accrual.collection
        and number == accrual.number
        and not found.accession.lines().is_empty()
        and (every line in found.accession.lines() { line.boxes == accrual.boxes })
        and found.accession.overlap() is none
        and accrual.withdrawn == found.collection.numbers.withdrawn
        and highest(found.collection.numbers.issued) >= (kept.last_boxes.get(code) else 0)
    }
  }

  claim if succeeds and result is some(accrual) {
    has_own_boxes(accrual, kept) and has_one_set(accrual, kept)
  }

  claim if fails :disagreement(_) { repeats.agreed_line failed _ }
  claim if fails :disagreement(:overlap(:register, _, other)) {
    any look_up returned found { found.accession.overlap() == other }
  }

  claim if fails :other_count(boxes) {
    boxes.last - boxes.first + 1 != accession.count
      and any repeats.agreed_line returned some(line) { line.boxes == boxes }
  }

  claim if fails :cut_short(boxes, number) {
    any look_up(_, _, _, asked) returned found {
      asked == boxes
        and found.accession.lines().is_empty()
        and found.remarks.any(remark => may_be_cut_short(remark, number))
    }
  }

  claim if fails :keeps_crashing { note_crash.calls.size >= 2 }
  claim if fails :register_error(_) { Registers.look_up failed _ }

  number = try accession.number
  started = noted.started_boxes(accession.collection, number)
  found = look_up_unless_lost(register, accession, kept.last_boxes, started)
  issued = kept.lines_of(accession.collection)
  agreed = repeats.agreed_line(number, found.accession, issued) catch disagreement {
    fail Problem.disagreement(disagreement)
  }

  own = agreed else {
    // A kill can leave the register with an accession's boxes but not its number. If issued.txt has
    // those boxes, though, they went to a later accrual.
    if started is some(boxes)
        and found.remarks.any(remark => may_be_cut_short(remark, number))
        and not issued.any(line => line.boxes == boxes) {
      fail Problem.cut_short(boxes, number)
    }

    return none
  }

  if own.boxes.last - own.boxes.first != accession.count - 1 { fail Problem.other_count(own.boxes) }

  Accrual {
    collection: accession.collection,
    title: found.collection.title,
    boxes: own.boxes,
    date: own.date,
    number,
    withdrawn: found.collection.numbers.withdrawn,
    is_repeat: true,
  }
}

// Returns false if the register crashed.
fn try_to_record(register: Register, write: Write) -> Bool {
  claim Registers.record.calls.size <= 1

  tasks.isolated(() => register.record(write)) catch failure {
    if failure is RegisterError(e) { fail Problem.register_error(e.message) }
    note_crash(write.code)
    return false
  }

  true
}

// A crash may come before or after the entry is written, and only the register can say which. It
// may also come part of the way through the remark.
fn was_recorded(register: Register, write: Write) -> Bool {
  claim if succeeds {
    last look_up(_, write.code) returned found
      and highest(found.collection.numbers.issued)
        == if result { write.boxes.last } else { write.boxes.first - 1 }
      and (not result
        or write.number is none
        or any line in found.accession.lines() { line.boxes == write.boxes })
  }

  // Boxes that were also issued by hand meanwhile aren't taken for this accession's.
  claim if succeeds and result and write.number is not none {
    last look_up(_, write.code, write.number) returned found and found.accession.overlap() is none
  }

  claim if succeeds and result and write.remark is not none {
    last look_up(_, write.code, write.number, write.boxes) returned found
      and found.remarks.has(full_remark(write.number, write.remark))
  }

  // It's left in doubt only if the register gives no answer, or one that fits neither outcome.
  claim if fails {
    look_up(_, write.code) failed _ or any look_up(_, asked) returned found {
      asked == write.code
        and (highest(found.collection.numbers.issued) != write.boxes.last
          or (write.number is not none
            and not found.accession.lines().any(line => line.boxes == write.boxes))
          or (write.number is not none and found.accession.overlap() is not none)
          or (write.remark is not none
            and not found.remarks.has(full_remark(write.number, write.remark))))
        and highest(found.collection.numbers.issued) != write.boxes.first - 1
    }
  }

  Write { code, boxes, number, remark, .. } = write
  found = look_up(register, code, number, boxes) catch _ { fail Problem.unconfirmed(boxes) }
  latest = highest(found.collection.numbers.issued)
  if latest == boxes.first - 1 { return false }
  is_its_own = number is none
    or (found.accession.lines().any(line => line.boxes == boxes)
      and found.accession.overlap() is none)
  is_whole = remark is none or found.remarks.has(full_remark(number, remark))
  if latest != boxes.last or not is_its_own or not is_whole { fail Problem.unconfirmed(boxes) }
  true
}

fn record(register: Register, write: Write) {
  claim before Registers.record(_, sent) { sent == write }

  // It tries again only if the register has said that the last try left nothing behind.
  claim before Registers.record {
    Registers.record never called or last was_recorded(_, write) returned false
  }

  // Each write that crashes is then asked about. An answer from before the write won't do.
  claim never uses Registers.record except [try_to_record]
  claim after try_to_record returned false { was_recorded(_, write) called }
  claim before try_to_record {
    after try_to_record returned _ { was_recorded(_, write) returned false }
  }

  // It returns only if the register has said that it has the boxes, with their remark.
  claim if succeeds {
    Registers.record(_, write) returned _ or last was_recorded(_, write) returned true
  }

  for _ in 0..max_tries {
    if try_to_record(register, write) or was_recorded(register, write) { return }
  }

  fail Problem.keeps_crashing
}

fn accrue(
  register: Register,
  accession: Accession,
  last_boxes: LastBoxes,
  edit noted: Progress,
) -> Accrual {
  // The register is only asked to record this many boxes, just after the highest that it reported.
  claim before Registers.record(_, write) {
    write.code == accession.collection
      and write.boxes.last - write.boxes.first + 1 == accession.count
      and any look_up(_, asked) returned found {
        asked == write.code and write.boxes.first == highest(found.collection.numbers.issued) + 1
      }
  }

  // It's never asked to record a number that it reported as issued or withdrawn.
  claim before Registers.record(_, write) {
    any look_up returned found {
      (every span in found.collection.numbers.issued { span.last < write.boxes.first })
        and (every span in found.collection.numbers.withdrawn { span.last < write.boxes.first })
    }
  }

  // Nor a number that it has lost.
  claim before Registers.record(_, write) {
    write.boxes.first > (last_boxes.get(write.code) else 0)
  }

  // Nor an accession whose number it reported in a remark. That one isn't even noted as started.
  claim before Registers.record(_, write) {
    write.number is none or any look_up(_, asked, sought) returned found {
      asked == write.code and sought == write.number and found.accession is not :mentioned(_)
    }
  }

  claim if fails :mentioned(_, _) {
    Progress.start never called and Registers.record never called
  }

  // It's sent with its accession number, if it has one, and once it's noted as started.
  claim before Registers.record(_, write) {
    write.number == accession.number
      and if write.number is some(number) {
        Progress.start(_, write.code, number, write.boxes) returned _
      }
  }

  claim if fails :progress_error(_) { Progress.start failed _ and Registers.record never called }

  // A refused entry changes nothing.
  claim if fails :unknown_collection or fails :out_of_numbers or fails :lost_box(_) {
    Registers.record never called
  }

  // An entry is turned down only for a true reason. A proof can't see a crash, only its note.
  // look_up_unless_lost makes the first two claims too, but these also cover a failure from any
  // other step here.
  claim if fails :unknown_collection { is_in_neither_file(accession.collection, last_boxes) }
  claim if fails :lost_box(box) { has_lost(accession.collection, box, last_boxes) }
  claim if fails :out_of_numbers {
    any Registers.look_up(_, asked) returned some(found) {
      asked == accession.collection
        and highest(found.collection.numbers.issued) + accession.count > Int.max_value()
    }
  }

  claim if fails :mentioned(boxes, number) {
    accession.number == number and any look_up(_, asked, sought) returned found {
      asked == accession.collection
        and sought == accession.number
        and found.accession == :mentioned(boxes)
    }
  }

  claim if fails :register_error(_) { Registers.look_up failed _ or Registers.record failed _ }
  claim if fails :keeps_crashing { note_crash.calls.size >= 2 }
  claim if fails :unconfirmed(boxes) {
    note_crash called and any was_recorded(_, write) failed _ {
      write.code == accession.collection and write.boxes == boxes
    }
  }

  // "Not recorded" invites queueing it again, so it's never said while a write is in doubt.
  claim if fails :register_error(_) or fails :keeps_crashing {
    was_recorded never returned true and was_recorded never failed _
  }

  claim if fails :keeps_crashing { Registers.record.calls.size <= was_recorded.calls.size }
  claim if fails :register_error(_) { Registers.record.calls.size <= was_recorded.calls.size + 1 }
  claim if fails :register_error(_) { record never called or Registers.record failed _ }
  claim never uses Registers.record except [record]

  // The boxes that get labels are the ones that were recorded.
  claim if succeeds {
    result.collection == accession.collection and any record(_, write) returned _ {
      write.code == result.collection
        and write.boxes == result.boxes
        and "{write.date}" == result.date
    }
  }

  // The register gets the queue's remark, and the accrual carries the same one on to issued.txt.
  claim before record(_, write) { write.remark == accession.remark }
  claim if succeeds { result.remark == accession.remark }

  claim if succeeds {
    result.boxes.first > (last_boxes.get(result.collection) else 0)
  }

  found = look_up_unless_lost(register, accession, last_boxes)
  boxes = found.collection.numbers.next_boxes(accession.count) else fail Problem.out_of_numbers
  if accession.number is some(number) {
    if found.accession is :mentioned(other) { fail Problem.mentioned(other, number) }
    noted.start(accession.collection, number, boxes) catch e { fail Problem.progress_error("{e}") }
  }

  Accession { collection: code, number, remark, .. } = accession
  date = found.as_of
  record(register, Write { code, boxes, date, number, remark })
  Accrual { collection: code, title: found.collection.title, boxes, date: "{date}", number, remark }
}

// Returns the accrual that the accession already has, or else records a new one.
pub fn settle(
  register: Register,
  accession: Accession,
  kept: Ledger,
  is_reprint: Bool,
  edit noted: Progress,
) -> Accrual {
  // Only a new accession is recorded, and never in a reprint.
  claim never uses Registers.record except [accrue]
  claim accrue.calls.size <= 1
  claim before find(_, _, given) { identical(given, kept) }
  claim before accrue(_, sent, last_boxes) {
    sent == accession
      and last_boxes == kept.last_boxes
      and not is_reprint
      and find(_, accession) returned none
  }

  claim every accrue returned accrual { succeeds and result == accrual }
  claim every accrue failed problem { fails problem }
  claim if fails :no_number_to_reprint { is_reprint and accession.number is none }
  claim if fails :nothing_to_reprint { is_reprint and find(_, accession) returned none }

  claim if succeeds {
    result.collection == accession.collection
      and result.number == accession.number
      and result.boxes.last - result.boxes.first + 1 == accession.count
  }

  claim if succeeds {
    result.remark == if result.is_repeat { none } else { accession.remark }
  }

  claim if succeeds {
    if result.is_repeat { find returned some(result) } else { accrue returned result }
  }

  claim if succeeds { has_own_boxes(result, kept) and has_one_set(result, kept) }

  if find(register, accession, kept, noted) is some(accrual) { return accrual }
  if is_reprint and accession.number is none { fail Problem.no_number_to_reprint }
  if is_reprint { fail Problem.nothing_to_reprint }
  accrue(register, accession, kept.last_boxes, edit noted)
}
