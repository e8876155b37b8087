// Adds a line to the labels file for each box that isn't withdrawn. It may still hold unprinted
// ones.
import io
import ./accruals { Accrual }

// An accrual can be of any size, so its labels are written about this much at a time.
const batch_bytes = 1 << 20

// Creates the file if it's missing, and fails if it can't be written.
pub fn prepare(file: Path) { io.append_lines(file, "") }

pub fn write(file: Path, accrual: Accrual) {
  // Labels are only ever added, to this file, and a failure to add some isn't hidden.
  claim never uses files except [io.append_lines]
  claim before io.append_lines(path) { path == file }
  claim fails == io.append_lines failed _

  ending = if accrual.number is some(accession) { "\t{accession}\n" } else { "\n" }
  var batch = ""
  for boxes in accrual.boxes_to_label() {
    for number in boxes.first..=boxes.last {
      batch.add("{accrual.collection}\tBox {number}\t{accrual.title}{ending}")
      if batch.size >= batch_bytes {
        io.append_lines(file, batch)
        batch.clear()
      }
    }
  }

  if not batch.is_empty() { io.append_lines(file, batch) }
}
