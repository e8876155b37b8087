// Decides whether the register and issued.txt agree about an accession's boxes.
import ./ledger
import ./numbering { Span }
import ./register

pub type Disagreement =
  | only_in_issued(Span)
  | two_sets(Span, Span)
  | shared(own: Span, other: Span)  // issued.txt has the other boxes on a line that isn't its own.

// Takes the register's entries for the accession, and issued.txt's for its whole collection.
// Returns the register's first, or none if neither file has the accession.
pub fn agreed_entry(
  number: Str,
  registered: [register.Entry],
  issued: [ledger.Entry],
) -> register.Entry? {
  first = registered.first() else {
    own = try issued.first_where(entry => entry.number == number)
    fail Disagreement.only_in_issued(own.boxes)
  }

  for entry in registered {
    if entry.boxes != first.boxes { fail Disagreement.two_sets(first.boxes, entry.boxes) }
  }

  for entry in issued {
    if entry.number == number and entry.boxes != first.boxes {
      fail Disagreement.two_sets(first.boxes, entry.boxes)
    }
  }

  for entry in issued {
    if entry.number != number and entry.boxes.overlaps(first.boxes) {
      fail Disagreement.shared(first.boxes, entry.boxes)
    }
  }

  first
}
