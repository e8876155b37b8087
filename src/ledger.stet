// What issued.txt says, as it was read and as this run has added to it.
import ./accruals { Accrual, LastBoxes }
import ./numbering { Span }

// `number` is the accession number that the line's remark begins with.
pub data Entry { boxes: Span, number: Text? }

pub type Ledger { pub readonly last_boxes: LastBoxes, entries: Map<Text, List<Entry>> }
  // Each collection's last box is the highest on its lines.
  claim every code, lines in @entries {
    every entry in lines { entry.boxes.last <= (@last_boxes.get(code) else 0) }
  }
  claim every code, number in @last_boxes {
    @entries.get(code) is some(lines) and any entry in lines { entry.boxes.last == number }
  }

pub fn Ledger.new() -> Ledger { Ledger { last_boxes: Map(), entries: Map() } }

pub fn Ledger.entries_of(self, code: Str) -> [Entry] { @entries.get(code) else [] }

pub fn Ledger.note(edit self, code: Str, take entry: Entry) {
  claim @entries_of(code) == (old self).entries_of(code) + [entry]
  claim every other: Text {
    other == code or @entries_of(other) == (old self).entries_of(other)
  }

  if entry.boxes.last > (@last_boxes.get(code) else 0) { @last_boxes[code] = entry.boxes.last }
  @entries.get_or_insert(code, []).push(entry)
}

pub fn Ledger.has(self, accrual: Accrual) -> Bool {
  accrual.is_repeat and @entries_of(accrual.collection).has(entry_for(accrual))
}

pub fn entry_for(accrual: Accrual) -> Entry {
  Entry { boxes: accrual.boxes, number: accrual.number }
}
