// Decides whether the register and issued.txt agree about an accession's boxes.
import ./ledger
import ./numbering { Span, shares_a_number }
import ./register

pub type Disagreement =
  | only_in_issued(Span)
  | two_sets(Span, Span)
  | shared(own: Span, other: Span)  // issued.txt has the other boxes on a line that isn't its own.

spec fn agree(
  number: Str,
  registered: [register.AccessionLine],
  issued: [ledger.IssuedLine],
) -> Bool {
  (registered.size > 0 or every line in issued { line.number != number })
    and every own in registered {
      (every other in registered { other.boxes == own.boxes }) and every line in issued {
        if line.number == number {
          line.boxes == own.boxes
        } else {
          not shares_a_number(line.boxes, own.boxes)
        }
      }
    }
}

// Takes the register's lines for the accession, and issued.txt's for its whole collection.
// Returns the register's first, or none if neither file has the accession.
pub fn agreed_line(
  number: Str,
  registered: [register.AccessionLine],
  issued: [ledger.IssuedLine],
) -> register.AccessionLine? {
  claim succeeds == agree(number, registered, issued)
  claim if succeeds { result == registered.first() }

  first = registered.first() else {
    own = try issued.first_where(line => line.number == number)
    fail Disagreement.only_in_issued(own.boxes)
  }

  for line in registered {
    if line.boxes != first.boxes { fail Disagreement.two_sets(first.boxes, line.boxes) }
  }

  for line in issued {
    if line.number == number and line.boxes != first.boxes {
      fail Disagreement.two_sets(first.boxes, line.boxes)
    }
  }

  for line in issued {
    if line.number != number and line.boxes.overlaps(first.boxes) {
      fail Disagreement.shared(first.boxes, line.boxes)
    }
  }

  first
}
