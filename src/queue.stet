// Reads the day's queue, which has a line such as `MS-12 40 2027.014` for each accession.
import ./numbering { BoxCount }

// Without an accession number, it's a new delivery every time that it's queued.
pub data Accession { collection: Text, count: BoxCount, number: Text? = none }

pub type Mistake =
  | not_utf8
  | lone_return
  | wrong_shape
  | not_a_count
  | zero_boxes
  | over_limit(BoxCount)
  | not_an_accession_number

pub fn Mistake.message(self) -> Text {
  match self {
    :not_utf8 => "the line isn't UTF-8"
    :lone_return => "lines have to end in LF or CR LF, and not in CR alone"
    :wrong_shape => "expected a collection and a box count, as in MS-12 40"
    :not_a_count => "the box count has to be written in digits alone"
    :zero_boxes => "an accrual needs at least one box"
    :over_limit(limit) => "the box count is over the limit of {limit}, which --max-boxes can change"
    :not_an_accession_number =>
      "only an accession number, such as 2027.014, can follow the box count."
        + " It has ASCII letters, digits and the marks . - /, with at least one digit and one mark"
  }
}

// Lines count from 1, and include the blank ones and the comments.
pub data Entry { line_number: Int, text: [u8] }

const byte_order_mark = "\u{feff}"

spec fn lines_of(contents: [u8]) -> [[u8]] {
  (contents.strip_prefix(byte_order_mark) else contents).split('\n').remaining()
}

spec fn is_skipped(line: [u8]) -> Bool {
  text = line.trim()
  text.size == 0 or (text[0] == '#' and not text.has('\r'))
}

// Returns the lines that aren't blank or comments.
pub fn entries(contents: [u8]) -> List<Entry> {
  // No line is lost or taken twice, and each entry has its own line's number and text.
  claim every at, line in lines_of(contents) {
    is_skipped(line) or any entry in result { entry.line_number == at + 1 }
  }

  claim every entry in result {
    lines_of(contents).get(entry.line_number - 1) is some(line)
      and not is_skipped(line)
      and entry.text == line.trim()
  }

  claim every at in 1..result.size { result[at - 1].line_number < result[at].line_number }

  var found = List<Entry>(), line_number = 0
  for line in (contents.strip_prefix(byte_order_mark) else contents).split('\n') {
    line_number += 1
    text = line.trim()

    // After a lone CR, an editor may show what follows as entries, so they can't go unmentioned.
    is_comment = text.starts_with("#") and not text.has('\r')
    if not text.is_empty() and not is_comment { found.push(Entry { line_number, text }) }
  }

  found
}

fn is_mark(byte: u8) -> Bool { byte is '.' | '-' | '/' }

fn is_accession_number(word: [u8]) -> Bool {
  word.all(byte => byte.is_letter() or byte.is_digit() or is_mark(byte))
    and word.any(byte => byte.is_digit())
    and word.any(is_mark)
}

spec fn follows_the_pattern(word: [u8]) -> Bool {
  (every byte in word { byte is 'a'..='z' | 'A'..='Z' | '0'..='9' | '.' | '-' | '/' })
    and (any byte in word { byte is '0'..='9' })
    and (any byte in word { byte is '.' | '-' | '/' })
}

spec fn asks_for_boxes(text: [u8], max_boxes: Int) -> Bool {
  text.utf8() is some(line)
    and not line.has('\r')
    and line.words().list() is [_, digits] | [_, digits, _]
    and (if line.words().list() is [_, _, word] { follows_the_pattern(word) })
    and digits.parse_digits(10) is some(count)
    and 1 <= count <= max_boxes
}

pub fn Entry.accession(self, max_boxes: BoxCount) -> Accession {
  // It's accepted just if it has a code, a count from 1 to the limit and at most an accession
  // number, and is read as written.
  claim succeeds == asks_for_boxes(@text, max_boxes)
  claim if succeeds {
    @text.utf8() is some(line)
      and line.words().list() is [code, digits, ..]
      and result.collection == code
      and digits.parse_digits(10) == result.count
      and if line.words().list() is [_, _, word] {
        result.number is some(number) and number == word
      } else {
        result.number is none
      }
  }

  line = @text.utf8() else fail Mistake.not_utf8
  if line.has('\r') { fail Mistake.lone_return }
  words = line.words().list()
  if words.size is not 2 | 3 { fail Mistake.wrong_shape }
  digits = words[1]
  if not digits.bytes.all(byte => byte.is_digit()) { fail Mistake.not_a_count }
  number = digits.parse_digits(10) else fail Mistake.over_limit(max_boxes)
  if number > max_boxes { fail Mistake.over_limit(max_boxes) }
  count = BoxCount.of(number) else fail Mistake.zero_boxes
  if words.size == 3 and not is_accession_number(words[2]) { fail Mistake.not_an_accession_number }
  Accession { collection: words[0], count, number: words.get(2) }
}
