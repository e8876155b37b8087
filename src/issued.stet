// The command's own record of what it has issued, which outlasts an older copy of the register.
// Each accrual has the same line here as it has there.
import io
import ./accruals { Accrual }
import ./ledger { IssuedLine, Ledger }
import ./line_format
import ./numbering { parse_span }

// Its name inside the register's folder.
pub const file_name = "issued.txt"

pub data Unreadable { line_numbers: List<Int> }

type Line = skipped | issued(code: Text, IssuedLine) | unreadable

fn parse_issued(words: [[u8]]) -> Line? {
  [kind, code, boxes, date, ..] = words else return none
  if kind != "ISSUED".bytes or not line_format.is_date(date) { return none }

  issued = IssuedLine {
    boxes: try parse_span(boxes),
    number: line_format.parse_accession_number(words),
  }

  :issued(line_format.decode(code), issued)
}

fn parse_line(text: [u8]) -> Line {
  words = text.split_in(line_format.spaces).filter(word => not word.is_empty())
  if words.is_empty() or words[0].starts_with("#") { return :skipped }
  parse_issued(words) else :unreadable
}

fn parse(contents: [u8]) -> List<Line> {
  text = (contents.strip_prefix("\u{feff}") else contents).replace("\r\n", "\n")
  text.split_in(line_format.line_ends).map(parse_line)
}

fn ledger_of(lines: [Line]) -> Ledger {
  // No line is passed over for being unreadable.
  claim fails == any line in lines { line is :unreadable }

  // Each collection has its own ISSUED lines, and no others.
  claim if succeeds {
    every line in lines {
      if line is :issued(code, issued) { result.lines_of(code).has(issued) }
    }
  }

  claim if succeeds {
    every code: Text {
      every issued in result.lines_of(code) { lines.has(:issued(code, issued)) }
    }
  }

  var found = Ledger(), line_numbers = List<Int>()
  for at, line in lines {
    match line {
      :skipped => {}
      :issued(code, issued) => found.note(code, issued)
      :unreadable => line_numbers.push(at + 1)
    }
  }

  if not line_numbers.is_empty() { fail Unreadable { line_numbers } }
  found
}

pub fn read(path: Path) -> Ledger {
  // Only a file that's missing counts as empty.
  claim if succeeds {
    (io.read(path) failed io.Error { reason: :missing, .. } and identical(result, Ledger()))
      or (any io.read(from) returned contents {
        from == path and identical(result, ledger_of(parse(contents)))
      })
  }

  contents = io.read(path) catch io.Error { reason: :missing, .. } { return Ledger() }
  ledger_of(parse(contents))
}

fn text_for(accrual: Accrual) -> Text {
  remark = line_format.full_remark(accrual.number, accrual.remark)
  "ISSUED {accrual.collection} {accrual.boxes.first}-{accrual.boxes.last} {accrual.date} {remark}\n"
}

// A run that was killed may have left its last line where a power cut could still undo it.
pub fn sync(path: Path) {
  claim if succeeds { io.sync(path) returned _ }

  io.sync(path)
}

// The line is on the disk when this returns.
pub fn add(path: Path, accrual: Accrual) {
  claim if succeeds { io.File.write_at returned _ }
  claim if succeeds {
    after io.File.write_at returned _ { io.Appender.sync returned _ }
  }

  var log = io.open_appender(path)
  in_place = io.open_to_write(path, create: false)
  if log.size > 0 and log.file.read_exact(log.size - 1, 1) is not some(['\n' | '\r']) {
    log.add("\n")
  }

  // A kill can cut a write short, and part of an entry would stop later runs. So it's written as a
  // comment, and becomes an entry when its first byte is put right.
  line = text_for(accrual)
  start = log.size
  log.add("#{line[1..]}")
  in_place.write_at(start, line[..1])
  log.sync()
}
