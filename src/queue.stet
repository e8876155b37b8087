// Reads the day's queue, which has a line such as `MS-12 40` for each accession.
import ./numbering { BoxCount }

pub data Accession { collection: Text, count: BoxCount }

pub table Mistake | message: Str {
  not_utf8        | "the line isn't UTF-8"
  lone_return     | "lines have to end in LF or CR LF, and not in CR alone"
  wrong_shape     | "expected a collection and a box count, as in MS-12 40"
  not_a_count     | "the box count has to be written in digits alone"
  zero_boxes      | "an accrual needs at least one box"
  too_large       | "the box count is too large"
}

// Lines count from 1, and include the blank ones and the comments.
pub data Entry { line_number: Int, text: [u8] }

const byte_order_mark = "\u{feff}"

// Returns the lines that aren't blank or comments.
pub fn entries(contents: [u8]) -> List<Entry> {
  var found = List<Entry>(), line_number = 0
  for line in (contents.strip_prefix(byte_order_mark) else contents).split('\n') {
    line_number += 1
    text = line.trim()

    // After a lone CR, an editor may show what follows as entries, so they can't go unmentioned.
    is_comment = text.starts_with("#") and not text.has('\r')
    if not text.is_empty() and not is_comment { found.push(Entry { line_number, text }) }
  }

  found
}

pub fn Entry.accession(self) -> Accession {
  line = @text.utf8() else fail Mistake.not_utf8
  if line.has('\r') { fail Mistake.lone_return }
  [collection, digits] = line.words().list() else fail Mistake.wrong_shape
  if not digits.bytes.all(byte => byte.is_digit()) { fail Mistake.not_a_count }
  number = digits.parse_digits(10) else fail Mistake.too_large
  count = BoxCount.of(number) else fail Mistake.zero_boxes
  Accession { collection, count }
}
