// Reads the day's queue, which has a line such as `MS-12 40 2027.014 -- gift` for each accession.
import ./ledger { Ledger }
import ./line_format
import ./numbering { BoxCount }

// Without an accession number, it's a new delivery every time that it's queued.
pub data Accession { collection: Text, count: BoxCount, number: Text? = none, remark: Text? = none }

pub type Mistake =
  | not_utf8
  | lone_return
  | wrong_shape
  | not_a_count
  | zero_boxes
  | over_limit(BoxCount)
  | not_an_accession_number
  | empty_remark
  | remark_passes_for_a_number

pub fn Mistake.message(self) -> Text {
  match self {
    :not_utf8 => "the line isn't UTF-8"
    :lone_return => "lines have to end in LF or CR LF, and not in CR alone"
    :wrong_shape => "expected a collection and a box count, as in MS-12 40"
    :not_a_count => "the box count has to be written in digits alone"
    :zero_boxes => "an accrual needs at least one box"
    :over_limit(limit) => "the box count is over the limit of {limit}, which --max-boxes can change"
    :not_an_accession_number =>
      "only an accession number, such as 2027.014, can follow the box count."
        + " It has ASCII letters, digits and the marks . - /, with at least one digit and one mark,"
        + " and no mark at either end or next to another. A remark's -- needs a space on each side"
    :empty_remark => "expected a remark after --"
    :remark_passes_for_a_number =>
      "the register would take the remark's first word for this accrual's accession number."
        + " If it is, put it before the --, without brackets. If not, start with another word"
  }
}

// Lines count from 1, and include the blank ones and the comments.
pub data Entry { line_number: Int, text: [u8] }

const byte_order_mark = "\u{feff}"

spec fn lines_of(contents: [u8]) -> [[u8]] {
  (contents.strip_prefix(byte_order_mark) else contents).split('\n').remaining()
}

// It's decoded as the register's are, so that a code in Latin-1 is refused and not skipped.
fn first_word(text: [u8]) -> Text { line_format.decode(text.words().first() else "") }

spec fn is_skipped(line: [u8], declared: Set<Text>, kept: Ledger) -> Bool {
  text = line.trim()
  word = first_word(text)
  text.size == 0
    or (text[0] == '#'
      and not text.has('\r')
      and (word == "#" or (not declared.has(word) and kept.lines_of(word).size == 0)))
}

// Returns the lines that aren't blank or comments. A line that starts with # isn't a comment if its
// first word is a code that the register has `declared`, or that issued.txt has.
pub fn entries(contents: [u8], declared: Set<Text>, kept: Ledger) -> List<Entry> {
  from contents

  // No line is lost or taken twice, and each entry has its own line's number and text.
  claim every at, line in lines_of(contents) {
    is_skipped(line, declared, kept) or any entry in result { entry.line_number == at + 1 }
  }

  claim every entry in result {
    lines_of(contents).get(entry.line_number - 1) is some(line)
      and not is_skipped(line, declared, kept)
      and entry.text == line.trim()
  }

  claim every at in 1..result.size { result[at - 1].line_number < result[at].line_number }

  var found = List<Entry>(), line_number = 0
  for line in (contents.strip_prefix(byte_order_mark) else contents).split('\n') {
    line_number += 1
    text = line.trim()
    word = first_word(text)
    is_code = word != "#" and (declared.has(word) or not kept.lines_of(word).is_empty())

    // After a lone CR, an editor may show what follows as entries, so they can't go unmentioned.
    is_comment = text.starts_with("#") and not is_code and not text.has('\r')
    if not text.is_empty() and not is_comment { found.push(Entry { line_number, text }) }
  }

  found
}

fn is_mark(byte: u8) -> Bool { byte is '.' | '-' | '/' }

// Finds a mark at either end, or two in a row, as in a remark whose `--` has lost its spaces.
fn has_a_stray_mark(word: [u8]) -> Bool {
  for at, byte in word {
    if is_mark(byte) and (at == 0 or at == word.size - 1 or is_mark(word[at + 1])) { return true }
  }

  false
}

fn is_accession_number(word: [u8]) -> Bool {
  claim result == follows_the_pattern(word)

  word.all(byte => byte.is_letter() or byte.is_digit() or is_mark(byte))
    and word.any(byte => byte.is_digit())
    and word.any(is_mark)
    and not has_a_stray_mark(word)
}

// Returns the position of the `--` that starts a remark. It can't stand for the code or the count.
fn find_dashes(words: [Str]) -> Int? {
  if words.size > 2 and words[2] == "--" { return 2 }
  if words.size > 3 and words[3] == "--" { return 3 }
  none
}

const blanks = ascii_set(" \t")

fn remark_after(line: Str, dashes: Int) -> Text {
  rest = line.words_n(dashes + 2)[dashes + 1]
  rest.split_in(blanks).filter(part => not part.is_empty()).join(" ")
}

// Says whether `accrual` and then this remark would be read as some accession's line.
fn passes_for_a_number(remark: Str) -> Bool {
  first = remark.split_in(line_format.spaces).first_where(word => not word.is_empty())
  first is some(word)
    and line_format.bracketed_start(word) is some(inside)
    and is_accession_number(inside)
}

spec fn follows_the_pattern(word: [u8]) -> Bool {
  (every byte in word { byte is 'a'..='z' | 'A'..='Z' | '0'..='9' | '.' | '-' | '/' })
    and (any byte in word { byte is '0'..='9' })
    and (any byte in word { byte is '.' | '-' | '/' })
    and every at, byte in word {
      // Each mark is between two letters or digits.
      if byte is '.' | '-' | '/' {
        0 < at < word.size - 1 and word[at + 1] is not '.' | '-' | '/'
      }
    }
}

// The words before any remark.
spec fn head_of(line: Str) -> [Str] {
  words = line.words().list()
  match words {
    [_, _, "--", ..] => words[..2]
    [_, _, _, "--", ..] => words[..3]
    else => words
  }
}

spec fn has_dashes(line: Str) -> Bool { head_of(line).size < line.words().list().size }

spec fn asks_for_boxes(text: [u8], max_boxes: Int) -> Bool {
  text.utf8() is some(line)
    and not line.has('\r')
    and head_of(line) is [_, digits] | [_, digits, _]
    and (if head_of(line) is [_, _, word] { follows_the_pattern(word) })
    and digits.parse_digits(10) is some(count)
    and 1 <= count <= max_boxes
    and line.words().list().size != head_of(line).size + 1
}

pub fn Entry.accession(self, max_boxes: BoxCount) -> Accession {
  // It's accepted just if it has a code, a count from 1 to the limit and at most an accession
  // number, and then nothing or `--` and more, and is read as written. The one exception is a
  // remark that would give an accession number to an accrual that has none.
  claim succeeds == (asks_for_boxes(@text, max_boxes) and passes_for_a_number never returned true)
  claim before passes_for_a_number(remark) {
    @text.utf8() is some(line) and head_of(line).size == 2 and remark_after(line, 2) returned remark
  }

  claim if succeeds {
    @text.utf8() is some(line)
      and head_of(line) is [code, digits, ..]
      and result.collection == code
      and digits.parse_digits(10) == result.count
      and if head_of(line) is [_, _, word] {
        result.number is some(number) and number == word
      } else {
        result.number is none
      }
  }

  claim if succeeds {
    @text.utf8() is some(line)
      and if result.remark is some(remark) {
        has_dashes(line)
          and remark_after(line, head_of(line).size) returned remark
          and (result.number is not none or passes_for_a_number(remark) returned false)
      } else {
        not has_dashes(line)
      }
  }

  line = @text.utf8() else fail Mistake.not_utf8
  if line.has('\r') { fail Mistake.lone_return }
  all_words = line.words().list()
  dashes = find_dashes(all_words)
  words = all_words[..(dashes else all_words.size)]
  if words.size is not 2 | 3 { fail Mistake.wrong_shape }
  digits = words[1]
  if not digits.bytes.all(byte => byte.is_digit()) { fail Mistake.not_a_count }
  asked = digits.parse_digits(10) else fail Mistake.over_limit(max_boxes)
  if asked > max_boxes { fail Mistake.over_limit(max_boxes) }
  count = BoxCount.of(asked) else fail Mistake.zero_boxes
  if words.size == 3 and not is_accession_number(words[2]) { fail Mistake.not_an_accession_number }
  if dashes == all_words.size - 1 { fail Mistake.empty_remark }
  remark = dashes.map(at => remark_after(line, at))
  if words.size == 2 and remark is some(text) and passes_for_a_number(text) {
    fail Mistake.remark_passes_for_a_number
  }

  Accession { collection: words[0], count, number: words.get(2), remark }
}
