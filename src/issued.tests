import system { FakeDisk }
import ./accruals { sample_accrual }

with Fs, Disk, FileInfo, FileControl = FakeDisk.new()

const earlier = "ISSUED SOC-3 8-8 2026-11-02 accrual"
const added = "ISSUED MS-12 41-80 2026-12-31 accrual\n"

fn add_sample() { add("issued.txt", sample_accrual("MS-12", 41, 80)) }

test "a line is added to a new file, and outlasts a power cut" {
  add_sample()
  Disk.restart(each(0..10))
  expect io.read_text("issued.txt") == added
}

test "a line starts after whatever the file ends in" {
  ending = each("\n", "\r\n", "\r", "")
  io.save("issued.txt", earlier + ending)
  add_sample()
  expect io.read_text("issued.txt") == earlier + (if ending == "" { "\n" } else { ending }) + added
}

test "a full disk leaves no part of the line" {
  io.save("issued.txt", "{earlier}\n")
  Fs.free_bytes = each(0..added.size)
  expect add_sample() fails io.Error { reason: :full, .. }
  expect io.read_text("issued.txt") == "{earlier}\n"
}
