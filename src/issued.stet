// The command's own record of what it has issued, which outlasts an older copy of the register.
// Each accrual has the same line here as it has there.
import io
import ./accruals { Accrual }

// Its name inside the register's folder.
pub const file_name = "issued.txt"

fn line_for(accrual: Accrual) -> Text {
  "ISSUED {accrual.collection} {accrual.boxes.first}-{accrual.boxes.last} {accrual.date} accrual\n"
}

// The line is on the disk when this returns.
pub fn add(path: Path, accrual: Accrual) {
  claim if succeeds { io.File.write_at returned _ }
  claim if succeeds {
    after io.File.write_at returned _ { io.Appender.sync returned _ }
  }

  var log = io.open_appender(path)
  in_place = io.open_to_write(path, create: false)
  if log.size > 0 and log.file.read_exact(log.size - 1, 1) is not some(['\n' | '\r']) {
    log.add("\n")
  }

  // A kill can cut a write short, and part of an entry would stop later runs. So it's written as a
  // comment, and becomes an entry when its first byte is put right.
  line = line_for(accrual)
  start = log.size
  log.add("#{line[1..]}")
  in_place.write_at(start, line[..1])
  log.sync()
}
