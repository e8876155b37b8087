// What issued.txt says, as it was read and as this run has added to it.
import ./accruals { Accrual }
import ./numbering { BoxNumber, Span }

// `number` is the accession number that the line's remark begins with.
pub data IssuedLine { boxes: Span, number: Text? }

// The highest box that issued.txt has for each collection, by its code.
pub type LastBoxes = Map<Text, BoxNumber>

pub type Ledger { pub readonly last_boxes: LastBoxes, lines: Map<Text, List<IssuedLine>> }
  // Each collection's last box is the highest on its lines.
  claim every code, lines in @lines {
    every line in lines { line.boxes.last <= (@last_boxes.get(code) else 0) }
  }
  claim every code, box in @last_boxes {
    @lines.get(code) is some(lines) and any line in lines { line.boxes.last == box }
  }

pub fn Ledger.new() -> Ledger { Ledger { last_boxes: Map(), lines: Map() } }

pub fn Ledger.lines_of(self, code: Str) -> [IssuedLine] { @lines.get(code) else [] }

pub fn Ledger.note(edit self, code: Str, take line: IssuedLine) {
  claim @lines_of(code) == (old self).lines_of(code) + [line]
  claim every other: Text {
    other == code or @lines_of(other) == (old self).lines_of(other)
  }

  if line.boxes.last > (@last_boxes.get(code) else 0) { @last_boxes[code] = line.boxes.last }
  @lines.get_or_insert(code, []).push(line)
}

// Says whether the accrual is a repeat whose line is here already. A new one's boxes are above
// every line's, so it isn't searched for.
pub fn Ledger.has_repeat(self, accrual: Accrual) -> Bool {
  accrual.is_repeat and @lines_of(accrual.collection).has(line_for(accrual))
}

pub fn line_for(accrual: Accrual) -> IssuedLine {
  IssuedLine { boxes: accrual.boxes, number: accrual.number }
}
