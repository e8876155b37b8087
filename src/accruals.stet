// Turns one accession into an accrual that the register has recorded.
import ./numbering { Span }
import ./queue { Accession }
import ./register { Register }

pub type Accrual {
  pub readonly collection: Text,
  pub readonly title: Text,
  pub readonly boxes: Span,
}

pub type Problem = unknown_collection | out_of_numbers | register_error(Text)

pub fn accrue(register: Register, accession: Accession) -> Accrual {
  code = accession.collection
  found = register.look_up(code) catch e { fail Problem.register_error(e.message) }
  collection = found else fail Problem.unknown_collection
  boxes = collection.numbers.next_boxes(accession.count) else fail Problem.out_of_numbers
  register.record(code, boxes) catch e { fail Problem.register_error(e.message) }
  Accrual { collection: code, title: collection.title, boxes }
}
