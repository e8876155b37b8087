import system { FakeDisk }
import ./accruals { sample_accrual, sample_repeat }
import ./numbering { span }

with Fs, Disk, FileInfo, FileControl = FakeDisk.new()

const added = "LABELLED MS-12 41-80 [27.1]\n"

fn finish(accrual: Accrual) {
  var progress = read("progress.txt")
  progress.finish(accrual)
  expect progress.is_finished(accrual)
}

fn is_finished(accrual: Accrual) -> Bool { read("progress.txt").is_finished(accrual) }

test "a missing progress.txt is empty, but one that can't be read isn't" {
  expect not is_finished(sample_repeat([]))
  io.make_folders("progress.txt")
  expect read("progress.txt") fails io.Error { reason: :is_folder, .. }
}

test "a finished accession is noted once, and outlasts a power cut" {
  finish(sample_repeat([]))
  finish(sample_repeat([span(50, 50)]))
  Disk.restart(each(0..10))
  expect io.read_text("progress.txt") == added
  expect is_finished(sample_repeat([]))
}

test "finishing one accession doesn't finish another accession, collection or box" {
  finish(sample_repeat([]))
  expect not is_finished(sample_accrual("MS-12", 41, 80, each(none, "27.10")))
  expect not is_finished(sample_accrual("MS-1", 41, 80, "27.1"))
  expect not is_finished(sample_accrual("MS-12", 41, 81, "27.1"))
}

test "a box that was withdrawn when its accession was finished needs a label once it's restored" {
  finish(sample_repeat([span(50, 51)]))
  expect is_finished(sample_repeat([span(50, 60)]))
  expect not is_finished(sample_repeat([span(51, 60)]))
  finish(sample_repeat([span(60, 70)]))
  expect is_finished(sample_repeat([]))
}

test "an accession whose boxes are all withdrawn has to be finished once" {
  expect not is_finished(sample_repeat([span(1, 80)]))
  finish(sample_repeat([span(1, 80)]))
  expect is_finished(sample_repeat([span(1, 80)])) and not is_finished(sample_repeat([]))
}

test "an accession that's started afresh is unfinished, even with the same boxes" {
  finish(sample_repeat([]))
  var progress = read("progress.txt")
  progress.start("MS-12", "27.1", span(41, 80))
  expect not progress.is_finished(sample_repeat([])) and not is_finished(sample_repeat([]))
  expect read("progress.txt").started_boxes("MS-12", "27.1") == span(41, 80)
  finish(sample_repeat([]))
  expect read("progress.txt").started_boxes("MS-12", "27.1") is none
}

test "a line of progress.txt that's cut short counts for nothing, and doesn't spoil the next" {
  io.save("progress.txt", added[..each(0..added.size - 1)])
  expect read("progress.txt").labelled.is_empty()
  finish(sample_repeat([]))
  expect is_finished(sample_repeat([]))
}

test "any damage to progress.txt is skipped" (damage: List<u8>) {
  io.save("progress.txt", damage)
  finish(sample_repeat([]))
  expect is_finished(sample_repeat([]))
}
