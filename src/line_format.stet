// The format of the register's lines, which issued.txt shares and the queue's remarks have to fit.
// It's read here as legacy/accession_register.py reads it.

pub const line_ends = ascii_set("\r\n")
pub const spaces = ascii_set(" \t\u{b}\u{c}")

pub fn decode(word: [u8]) -> Text { word.utf8() else Text.from_latin1(word) }

pub fn is_date(word: [u8]) -> Bool {
  shape = word.map(byte => if byte.is_digit() { u8('0') } else { byte })
  shape == "0000-00-00".bytes or shape == "c.0000".bytes or shape == "n.d.".bytes
}

// Returns 2027.014 for a word that begins `[2027.014]`, whatever follows the bracket.
pub fn bracketed_start(word: [u8]) -> Text? {
  (inside, some(_)) = (try word.strip_prefix("[")).cut(']') else return none
  inside.utf8()
}

pub fn parse_accession_number(words: [[u8]]) -> Text? {
  [_, _, _, _, first, second, ..] = words else return none
  if first != "accrual".bytes { return none }
  bracketed_start(second)
}

// All that follows the date on an accrual's line, as the register writes it.
pub fn full_remark(number: Str?, remark: Str?) -> Text {
  start = if number is some(given) { "accrual [{given}]" } else { "accrual" }
  if remark is some(text) { "{start} {text}" } else { start }
}

// Says whether a line's remark is what a kill could leave of the one that's written for an
// accession, by cutting it before the closing bracket.
pub fn may_be_cut_short(remark: Str, number: Str) -> Bool {
  words = remark.split_in(spaces).filter(word => not word.is_empty())
  "accrual [{number}".starts_with(words.join(" "))
}
