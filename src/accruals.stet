// Turns one accession into an accrual that the register has recorded, even if it crashes meanwhile.
//
// Each call to the register is isolated, so a crash ends only that call. main's handle then reopens
// the register from its file. No number is kept from one accession to the next, so there's none
// that a crash could leave out of date.
import io
import tasks
import ./numbering { Span, highest }
import ./queue { Accession }
import ./register { Collection, Register, RegisterError }

// Only this module can make one, so nothing else can get labels.
pub type Accrual {
  pub readonly collection: Text,
  pub readonly title: Text,
  pub readonly boxes: Span,
}

// All but the last leave the register as it was.
pub type Problem =
  | unknown_collection
  | out_of_numbers
  | register_error(Text)
  | keeps_crashing
  | unconfirmed(Span)  // It crashed while recording these, and can't say whether it has.

// An entry that crashes a newly opened register would only do so again.
const max_tries = 2

fn note_crash(code: Str) {
  io.print_error("accrue: the register failed on {code}. Carrying on.")
}

fn look_up(register: Register, code: Str) -> Collection {
  for _ in 0..max_tries {
    found = tasks.isolated(() => register.look_up(code)) catch failure {
      if failure is RegisterError(e) { fail Problem.register_error(e.message) }
      note_crash(code)
      continue
    }

    return found else fail Problem.unknown_collection
  }

  fail Problem.keeps_crashing
}

// A crash may come before or after the entry is written, and only the register can say which.
fn was_recorded(register: Register, code: Str, boxes: Span) -> Bool {
  collection = look_up(register, code) catch _ { fail Problem.unconfirmed(boxes) }
  latest = highest(collection.numbers.issued)
  if latest != boxes.last and latest != boxes.first - 1 { fail Problem.unconfirmed(boxes) }
  latest == boxes.last
}

fn record(register: Register, code: Str, boxes: Span) {
  for _ in 0..max_tries {
    tasks.isolated(() => register.record(code, boxes)) catch failure {
      if failure is RegisterError(e) { fail Problem.register_error(e.message) }
      note_crash(code)
      if not was_recorded(register, code, boxes) { continue }
    }

    return
  }

  fail Problem.keeps_crashing
}

pub fn accrue(register: Register, accession: Accession) -> Accrual {
  collection = look_up(register, accession.collection)
  boxes = collection.numbers.next_boxes(accession.count) else fail Problem.out_of_numbers
  record(register, accession.collection, boxes)
  Accrual { collection: accession.collection, title: collection.title, boxes }
}
