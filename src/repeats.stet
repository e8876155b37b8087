// Decides whether the register and issued.txt agree about an accession's boxes.
import ./ledger
import ./numbering { Span, shares_a_number }
import ./register

pub type Disagreement =
  | only_in_issued(Span)
  | two_sets(Span, Span)
  | shared(own: Span, other: Span)  // issued.txt has the other boxes on a line that isn't its own.

spec fn agree(number: Str, registered: [register.Entry], issued: [ledger.Entry]) -> Bool {
  (registered.size > 0 or every line in issued { line.number != number })
    and every entry in registered {
      (every other in registered { other.boxes == entry.boxes }) and every line in issued {
        if line.number == number {
          line.boxes == entry.boxes
        } else {
          not shares_a_number(line.boxes, entry.boxes)
        }
      }
    }
}

// Takes the register's entries for the accession, and issued.txt's for its whole collection.
// Returns the register's first, or none if neither file has the accession.
pub fn agreed_entry(
  number: Str,
  registered: [register.Entry],
  issued: [ledger.Entry],
) -> register.Entry? {
  claim succeeds == agree(number, registered, issued)
  claim if succeeds { result == registered.first() }

  first = registered.first() else {
    own = try issued.first_where(entry => entry.number == number)
    fail Disagreement.only_in_issued(own.boxes)
  }

  for entry in registered {
    if entry.boxes != first.boxes { fail Disagreement.two_sets(first.boxes, entry.boxes) }
  }

  for entry in issued {
    if entry.number == number and entry.boxes != first.boxes {
      fail Disagreement.two_sets(first.boxes, entry.boxes)
    }
  }

  for entry in issued {
    if entry.number != number and entry.boxes.overlaps(first.boxes) {
      fail Disagreement.shared(first.boxes, entry.boxes)
    }
  }

  first
}
