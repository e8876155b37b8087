// Checks the files that the command line names, waits for this run's turn and opens them.
import grants
import io
import reopen
import ./accruals { has_own_boxes }
import ./issued
import ./labels
import ./messages { Exit, cut_short_warning, report }
import ./options { Options }
import ./progress
import ./queue
import ./register { Register, Registers }
import ./work { work_through }

fn labels_would_spoil_an_input(options: Options) -> Bool {
  io.is_same_file(options.labels.path(), options.queue.path())
    or io.is_same_file(options.labels.path(), "{options.register.path()}/{register.file_name}")
    or io.is_same_file(options.labels.path(), options.issued_file())
    or io.is_within(options.labels.path(), options.issued_file())  // It may not exist yet.
    or io.is_same_file(options.labels.path(), options.progress_file())
    or io.is_within(options.labels.path(), options.progress_file())
}

fn refuse_labels() -> u8 {
  report(
    :not_started,
    "--labels can't be the queue, the register, {issued.file_name} or {progress.file_name}",
  )
}

pub fn run(options: Options) -> u8 {
  // It works through the whole of the queue that was named, once it's this run's turn.
  claim before work_through(_, entries, given, issued_before, noted) {
    given == options
      and io.lock returned _
      and (last progress.read returned found and identical(found, noted))
      and (last issued.read returned kept and identical(kept, issued_before))
      and last Registers.codes returned declared
      and any io.read(path) returned contents {
        path == options.queue.path() and entries == queue.entries(contents, declared, issued_before)
      }
  }

  // No accrual that's over the limit is recorded or labelled.
  claim before Registers.record(_, write) {
    write.boxes.last - write.boxes.first < options.max_boxes
  }

  claim before labels.write(_, accrual) {
    accrual.boxes.last - accrual.boxes.first < options.max_boxes
  }

  claim if options.reprint { Registers.record never called }

  // No box is labelled with a number that issued.txt had for another accrual when this run's turn
  // came, whatever the register answers.
  claim before progress.read(file) { file == options.progress_file() and io.lock returned _ }
  claim before issued.read(file) { file == options.issued_file() and io.lock returned _ }
  claim before labels.write(_, accrual) {
    last issued.read returned kept
      and has_own_boxes(accrual, kept)
      and (accrual.is_repeat
        or accrual.boxes.first > (kept.last_boxes.get(accrual.collection) else 0))
  }

  // A line that may be cut short is warned of before it's ended, which would hide it.
  claim before labels.prepare(file) {
    io.lock returned _
      and last labels.unended_line(file) returned found
      and if found is some(line) { io.print_error(cut_short_warning(line)) called }
  }

  claim before labels.write { labels.prepare(options.labels.path()) returned _ }

  claim before labels.prepare { labels_would_spoil_an_input(options) returned false }
  claim before work_through {
    after labels.prepare returned _ { labels_would_spoil_an_input(options) returned false }
  }

  claim if succeeds {
    work_through returned result
      or (labels_would_spoil_an_input(options) returned true and result == Exit.not_started.code)
  }

  claim if fails { work_through never called }

  if labels_would_spoil_an_input(options) { return refuse_labels() }

  contents = io.read(options.queue.path())

  // Runs take turns. The lock is held here, since one in Python would be lost in a crash, and
  // another run's boxes could then be mistaken for this one's.
  _lock = io.lock("{options.register.path()}/")
  issued_before = issued.read(options.issued_file())
  var noted = progress.read(options.progress_file())
  folder = grants.writable(options.register.path())
  opened = reopen.after_crash(() => Register.open(folder, register.file_name))
  if labels.unended_line(options.labels.path()) is some(line) {
    io.print_error(cut_short_warning(line))
  }

  labels.prepare(options.labels.path())

  // A link to a missing issued.txt, or its name in another case, shows only once the file exists.
  if labels_would_spoil_an_input(options) { return refuse_labels() }

  entries = queue.entries(contents, opened.codes(), issued_before)
  work_through(opened, entries, options, issued_before, edit noted)
}
