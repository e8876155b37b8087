// Remembers how far each accession has got: the boxes that the register was about to be given, and
// those that have had labels, since the labels file gets deleted.
//
//     STARTED MS-12 41-80 [2027.014]
//     LABELLED MS-12 41-78 80-80 [2027.014]
//
// The accession number comes last, so a line that was cut short can't be read. Any such line is
// skipped, which at worst has some labels written twice.
import io
import ./accruals { Accrual }
import ./numbering { Span, has_box, parse_span }

// Its name inside the register's folder.
pub const file_name = "progress.txt"

data AccessionKey { collection: Text, number: Text }

pub type Progress {
  pub readonly path: Path,
  started: Map<AccessionKey, Span>,
  labelled: Map<AccessionKey, List<Span>>,
}

data Line { kind: Text, accession: AccessionKey, boxes: List<Span> }

fn parse_line(text: [u8]) -> Line? {
  words = (try text.utf8()).words().list()
  if words.size < 3 { return none }
  number = try words[words.size - 1].strip_prefix("[")?.strip_suffix("]")
  var boxes = List<Span>()
  for word in words[2..words.size - 1] { boxes.push(try parse_span(word)) }
  Line { kind: words[0], accession: AccessionKey { collection: words[1], number }, boxes }
}

fn Progress.apply(edit self, line: Line) {
  if line.kind == "STARTED" and line.boxes is [boxes] {
    @started[line.accession] = boxes
    _ = @labelled.swap_remove(line.accession)  // Those were for numbers that have been freed since.
  } else if line.kind == "LABELLED" {
    _ = @started.swap_remove(line.accession)
    @labelled.get_or_insert(line.accession, []).extend(line.boxes)
  }
}

pub fn read(take path: Path) -> Progress {
  contents = io.read(path) catch io.Error { reason: :missing, .. } { [] }
  var found = Progress { path, started: Map(), labelled: Map() }
  for text in contents.split('\n') {
    if parse_line(text) is some(line) { found.apply(line) }
  }

  found
}

// The line is on the disk when this returns.
fn Progress.add(edit self, line: Line) {
  boxes = line.boxes.map(span => "{span.first}-{span.last} ").join("")
  io.append_lines(
    @path,
    "{line.kind} {line.accession.collection} {boxes}[{line.accession.number}]\n",
  )
  @apply(line)
}

// Call this before the register is asked to record the boxes.
pub fn Progress.start(edit self, collection: Str, number: Str, boxes: Span) {
  @add(Line { kind: "STARTED", accession: AccessionKey { collection, number }, boxes: [boxes] })
}

// Returns none if it was never started, or has been finished since.
pub fn Progress.started_boxes(self, collection: Str, number: Str) -> Span? {
  @started.get(AccessionKey { collection, number })
}

// A box that was withdrawn when the others got their labels may not be withdrawn now.
pub fn Progress.is_finished(self, accrual: Accrual) -> Bool {
  claim result
    == (accrual.number is some(number)
      and @labelled.get(AccessionKey { collection: accrual.collection, number }) is some(labelled)
      and every box in accrual.boxes.first..=accrual.boxes.last {
        has_box(labelled, box) or has_box(accrual.withdrawn, box)
      })

  number = accrual.number else return false
  labelled =
    @labelled.get(AccessionKey { collection: accrual.collection, number }) else return false
  missing = accrual.boxes.without(labelled + accrual.withdrawn)
  prove if missing.size > 0 { has_box(missing, missing[0].first) }
  missing.is_empty()
}

// Call this only once the labels are on the disk.
pub fn Progress.finish(edit self, accrual: Accrual) {
  number = accrual.number else return
  if @is_finished(accrual) { return }
  accession = AccessionKey { collection: accrual.collection, number }
  @add(Line { kind: "LABELLED", accession, boxes: accrual.boxes_to_label() })
}
