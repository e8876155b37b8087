// Adds a line to the labels file for each box that isn't withdrawn. It may still hold unprinted
// ones.
import io
import ./accruals { Accrual }

// An accrual can be of any size, so its labels are written about this much at a time.
const batch_bytes = 1 << 20

// The file may be large, so it's searched from its end, this much at a time.
const search_bytes = 1 << 16

// Returns the file's last line if that has no line ending, as when a run was killed while writing
// it.
pub fn unended_line(path: Path) -> Text? {
  if io.stat(path)?.kind is not some(:file) { return none }
  file = io.open(path)
  file.lock(shared: true)  // A run on another register may be in the middle of a write.
  size = file.size()
  var start = size
  while start > 0 {
    at = max(start - search_bytes, 0)
    piece = try file.read_exact(at, start - at)  // If the file has shrunk, the line has gone.
    if piece.find_last_where(byte => byte is '\n' | '\r') is some(ending) {
      start = at + ending + 1
      break
    }

    start = at
  }

  if start == size { return none }
  (try file.read_exact(start, size - start)).utf8_lossy()
}

// Creates the file if it's missing, ends any unended line, and fails if it can't be written.
pub fn prepare(file: Path) { io.append_lines(file, "") }

pub fn write(file: Path, accrual: Accrual) {
  // Labels are only ever added, to this file, and a failure to add some isn't hidden.
  claim never uses files except [io.append_lines]
  claim before io.append_lines(path) { path == file }
  claim fails == io.append_lines failed _

  ending = if accrual.number is some(number) { "\t{number}\n" } else { "\n" }
  var batch = ""
  for boxes in accrual.boxes_to_label() {
    for box in boxes.first..=boxes.last {
      batch.add("{accrual.collection}\tBox {box}\t{accrual.title}{ending}")
      if batch.size >= batch_bytes {
        io.append_lines(file, batch)
        batch.clear()
      }
    }
  }

  if not batch.is_empty() { io.append_lines(file, batch) }
}
