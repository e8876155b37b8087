// Decides whether the register and issued.txt agree about an accession's boxes.
import ./ledger { IssuedLine }
import ./numbering { Span, shares_a_number }
import ./register { AccessionLine, Standing }

pub type Source = register | issued

pub type Disagreement =
  | only_in_issued(Span)
  | two_sets(Span, Span)
  // That file has the other boxes on a line that isn't the accession's.
  | overlap(source: Source, own: Span, other: Span)

spec fn agree(number: Str, registered: [AccessionLine], issued: [IssuedLine]) -> Bool {
  (registered.size > 0 or every line in issued { line.number != number })
    and every own in registered {
      (every other in registered { other.boxes == own.boxes }) and every line in issued {
        if line.number == number {
          line.boxes == own.boxes
        } else {
          not shares_a_number(line.boxes, own.boxes)
        }
      }
    }
}

// Takes what the register says about the accession, and issued.txt's lines for its whole
// collection. Returns its first line in the register, or none if neither file has it.
pub fn agreed_line(number: Str, standing: Standing, issued: [IssuedLine]) -> AccessionLine? {
  claim succeeds
    == (agree(number, standing.lines(), issued)
      and (standing.lines().is_empty() or standing.overlap() is none))
  claim if succeeds { result == standing.lines().first() }
  claim if fails :overlap(:register, _, other) { standing.overlap() == other }

  registered = standing.lines()
  first = registered.first() else {
    own = try issued.first_where(line => line.number == number)
    fail Disagreement.only_in_issued(own.boxes)
  }

  for line in registered {
    if line.boxes != first.boxes { fail Disagreement.two_sets(first.boxes, line.boxes) }
  }

  for line in issued {
    if line.number == number and line.boxes != first.boxes {
      fail Disagreement.two_sets(first.boxes, line.boxes)
    }
  }

  for line in issued {
    if line.number != number and line.boxes.overlaps(first.boxes) {
      fail Disagreement.overlap(:issued, first.boxes, line.boxes)
    }
  }

  if standing.overlap() is some(other) { fail Disagreement.overlap(:register, first.boxes, other) }
  first
}
