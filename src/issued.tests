import system { FakeDisk }
import ./accruals { sample_accrual }
import ./line_format
import ./numbering { Span, span }
import ./queue

with Fs, Disk, FileInfo, FileControl = FakeDisk.new()

const earlier = "ISSUED SOC-3 8-8 2026-11-02 accrual"
const added = "ISSUED MS-12 41-80 2026-12-31 accrual\n"

fn add_sample() { add("issued.txt", sample_accrual("MS-12", 41, 80)) }

fn read_contents(contents: [u8]) -> ledger.LastBoxes { ledger_of(parse(contents)).last_boxes }

test "a missing issued.txt is empty, but one that can't be read isn't" {
  expect read("issued.txt").last_boxes.is_empty()
  io.make_folders("issued.txt")
  expect read("issued.txt") fails io.Error { reason: :is_folder, .. }
}

test "issued.txt gives each collection's highest box, in whatever order its lines are" {
  text = "ISSUED A 8-9 2026-11-02 see 50-60\nISSUED a 007 n.d.\nISSUED A 3-4 c.1962"
  expect read_contents(text) == Map.of_pairs([("A", 9), ("a", 7)])
}

test "issued.txt's blank lines, comments, line endings and old encodings are as in the register" {
  end = each("\n", "\r\n", "\r")
  text = concat([
    "\u{feff}# ISSUED A 90 n.d.{end}{end} \t{end}  #Caf",
    [0xe9],
    end,
    "\tISSUED  Caf",
    [0xe9],
    "\u{b}1-2\u{c}n.d. Caf",
    [0xe9],
    end,
  ])
  expect read_contents(text) == Map.of_pairs([("Café", 2)])
  expect read_contents(concat([text, "?"])) fails Unreadable { line_numbers: [6] }
}

test "each line of issued.txt that can't be read is named, even one with no line ending" {
  line = each(
    "ISSUED A 41-8O n.d.",
    "ISSUED A 1 - 40 n.d.",
    "ISSUED A 1-10 15-20 n.d.",
    "ISSUED A 41-8 n.d.",
    "ISSUED A 1- n.d.",
    "ISSUED A -4 n.d.",
    "ISSUED A +4 n.d.",
    "ISSUED A 9223372036854775808 n.d.",
    "ISSUED A 1-4",
    "ISSUED A 1-4 2026-11",
    "ISSUED",
    "ISUED A 1 n.d.",
    "WITHDRAWN A 1 n.d.",
    "COLLECTION A Papers",
  )
  expect read_contents("{line}\n{earlier}\n{line}") fails Unreadable { line_numbers: [1, 3] }
}

test "a line belongs to the accession that its remark begins with" {
  remark = each("accrual [27.1]", "accrual\t [27.1] shelved in bay 4")
  expect ledger_of(parse("ISSUED A 3-4 n.d. {remark}")).lines_of("A")
    == [IssuedLine { boxes: span(3, 4), number: "27.1" }]
}

test "a line is an accession's whatever follows the bracket after its number" (tail: List<u8>) {
  line = concat([
    "ISSUED A 3-4 n.d. accrual [27.1]",
    tail.filter(byte => not line_format.line_ends.has(byte)),
  ])
  expect ledger_of(parse(line)).lines_of("A") == [IssuedLine { boxes: span(3, 4), number: "27.1" }]
}

test "a line belongs to no accession unless its remark begins with accrual and a bracketed number" {
  remark =
    each("", "accrual", "accrual 27.1", "accrual [27.1", "Accrual [27.1]", "see accrual [27.1]")
  expect ledger_of(parse("ISSUED A 3-4 n.d. {remark}")).lines_of("A")
    == [IssuedLine { boxes: span(3, 4), number: none }]
}

test "any accrual's line in issued.txt reads back" (boxes: Span) {
  number: Text? = each(none, "A27/16")
  add("issued.txt", sample_accrual("Zürich-1", boxes.first, boxes.last, number))
  expect (read("issued.txt").last_boxes.get("Zürich-1") else 0) == boxes.last
  expect read("issued.txt").lines_of("Zürich-1") == [IssuedLine { boxes, number }]
}

table Piece | typed: Str {
  bracketed | "[27.1]"
  open      | "["
  number    | "27.1"
  close     | "]"
  dashes    | "--"
  hash      | "#"
  word      | "é"
  space     | " "
  tab       | "\t"
  vertical  | "\u{b}"
  form_feed | "\u{c}"
  lone_cr   | "\r"
  separator | "\u{2028}"
  entry     | "ISSUED A 99 n.d."
}

test "no remark that the queue accepts changes what its line says" (pieces: List<Piece>) {
  typed = pieces.map(piece => piece.typed).join("")
  entry = queue.Entry { line_number: 1, text: "A 2 {each("", "27.2")} -- {typed}" }
  accession = entry.accession(2) catch _ { return }
  line = text_for(sample_accrual("A", 3, 4, accession.number, accession.remark))
  [found] = ledger_of(parse(line)).lines_of("A") else panic("it isn't one entry")
  expect found.boxes == span(3, 4)

  // Its brackets may hold a word that's nobody's accession number, as in [sic].
  if found.number != accession.number {
    expect accession.number is none
    word = found.number else panic("the two differ")
    later = queue.Entry { line_number: 2, text: "A 2 {word}" }.accession(2) catch _ { return }
    expect later.number is none
  }
}

// A failure that can't be undone leaves what a kill at that point would.
test "wherever a write is cut short, issued.txt can still be read and added to" {
  io.save("issued.txt", earlier + each("\n", ""))
  Fs.free_bytes = each(0..=added.size + 1)
  Fs.failing_changes = [each(0..8), 0, 0, 0, 0, 0, 0, 0]
  add_sample() catch _ {}
  (Fs.free_bytes, Fs.failing_changes) = (1000, [])

  found = read("issued.txt").last_boxes
  expect found.get("SOC-3") == 8 and found.get("MS-12") is none | some(80)
  add("issued.txt", sample_accrual("MS-12", 81, 81))
  expect read("issued.txt").last_boxes == Map.of_pairs([("SOC-3", 8), ("MS-12", 81)])
}

test "a line is added to a new issued.txt, and outlasts a power cut" {
  add_sample()
  Disk.restart(each(0..10))
  expect io.read_text("issued.txt") == added
}

test "a new line of issued.txt starts after whatever the file ends in" {
  ending = each("\n", "\r\n", "\r", "")
  io.save("issued.txt", earlier + ending)
  add_sample()
  expect io.read_text("issued.txt") == earlier + (if ending == "" { "\n" } else { ending }) + added
}

test "a full disk leaves no part of a line in issued.txt" {
  io.save("issued.txt", "{earlier}\n")
  Fs.free_bytes = each(0..added.size)
  expect add_sample() fails io.Error { reason: :full, .. }
  expect io.read_text("issued.txt") == "{earlier}\n"
}
