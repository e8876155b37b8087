// accrue QUEUE --register FOLDER --labels FILE [--max-boxes N] [--reprint]
import cli
import grants
import io
import reopen
import ./accruals { Accrual, has_one_set, has_own_boxes }
import ./issued
import ./labels
import ./ledger { Ledger }
import ./numbering { BoxCount, shares_a_number }
import ./progress { Progress }
import ./queue { Entry }
import ./register { Register, Registers }
import ./repeats { Disagreement }

// The claims on `accrue` cover everything that's recorded.
claim never uses Registers.record except [accruals.accrue]

// The claims on `work_through` cover every accrual and every label, and it runs at most once.
claim never uses accruals.accrue except [accruals.settle]
claim never uses accruals.settle except [try_entry]
claim never uses try_entry except [work_through]
claim never uses issued.add except [work_through]
claim never uses Progress.finish except [work_through]
claim never uses labels.write except [work_through]
claim before work_through { work_through never called }

// Numbers the boxes of each accession in the queue, records them and writes their labels.
data Options {
  queue: cli.File,  // has a line such as "MS-12 40 2027.014 -- a remark" for each accession
  register: cli.File,  // the folder that has register.txt, where the command keeps its records too
  labels: cli.File,  // gets a line added for each new box
  max_boxes: BoxCount = 1000,  // refuse a line that asks for more boxes than this
  reprint: Bool,  // write the labels again for accessions that the register has, and record nothing
}

Options is cli.Cli {
  queue as "QUEUE",
  register as "--register FOLDER",
  labels as "--labels FILE",
  max_boxes as "--max-boxes N",
  reprint as "--reprint"
}

table Exit    | code: u8 {
  all_done    | 0
  some_left   | 1
  not_started | 2
  stopped     | 3
}

fn report(exit: Exit, message: Str) -> u8 {
  claim result == exit.code and io.print_error("accrue: {message}") called

  io.print_error("accrue: {message}")
  exit.code
}

fn describe_disagreement(disagreement: Disagreement, code: Str) -> Text {
  match disagreement {
    :only_in_issued(boxes) =>
      "{issued.file_name} has this accession, as {code} {boxes}, and the register doesn't"
    :two_sets(one, other) =>
      "two lines, in the register or {issued.file_name}, give this accession different boxes: "
        + "{code} {one} and {other}"
    :overlap(source, own, other) => {
      file = match source {
        :register => "the register"
        :issued => issued.file_name
      }

      "this accession has {code} {own}, but {file} has {other} on a line that isn't this accession's"
    }
  }
}

fn describe(problem: accruals.Problem, code: Str) -> Text {
  match problem {
    :unknown_collection => "refused: there's no collection {code}"
    :out_of_numbers => "refused: {code} can't number that many boxes"
    :lost_box(box) =>
      "not recorded: the register has lost {code} box {box}. Was an older copy saved over it?"
        + " See {issued.file_name} for the lines to copy back."
    :disagreement(disagreement) => "not recorded: {describe_disagreement(disagreement, code)}"
    :other_count(boxes) => "refused: this accession already has {code} {boxes}, a different count"
    :cut_short(boxes, number) => "not recorded: the register's line for {code} {boxes} may be this accession's, cut short. If so,"
      + " make its remark \"accrual [{number}]\". If not, give it another remark."
    :mentioned(boxes, number) =>
      "not recorded: the register's line for {code} {boxes} mentions {number}."
        + " If they're this accession's boxes, make its remark begin \"accrual [{number}]\", in"
        + " {issued.file_name} too if it's there. If not, take the number out of its remark."
    :no_number_to_reprint => "refused: only a line with an accession number can be reprinted"
    :nothing_to_reprint => "refused: {code} has no such accession to reprint"
    :progress_error(message) | :register_error(message) => "not recorded: {message}"
    :keeps_crashing => "not recorded: the register keeps failing on {code}"
    :unconfirmed(boxes) =>
      "not confirmed, and not labelled: look for {code} {boxes} in the register before trying again"
  }
}

spec fn may_have_recorded_unnumbered() -> Bool {
  (any accruals.settle(_, accession) returned _ { accession.number is none })
    or (any accruals.settle(_, accession) failed :unconfirmed(_) { accession.number is none })
}

// Returns none if the entry wasn't done, after saying why. Once one with no accession number is or
// may be recorded, running the queue again would give it a second set of boxes.
fn try_entry(
  register: Register,
  entry: Entry,
  kept: Ledger,
  max_boxes: BoxCount,
  is_reprint: Bool,
  edit noted: Progress,
  edit can_run_again: Bool,
) -> Accrual? {
  // It's sent to `settle` once, as it was read, unless it can't be read or is over the limit.
  claim accruals.settle.calls.size <= 1
  claim before accruals.settle(_, accession, given, as_reprint) {
    Entry.accession(entry, max_boxes) returned accession
      and identical(given, kept)
      and as_reprint == is_reprint
  }

  claim Entry.accession(entry, max_boxes) failed _ or accruals.settle called

  // Whatever was recorded or found is passed on to get its labels.
  claim every accruals.settle returned accrual { result == accrual }
  claim if result is some(accrual) {
    accruals.settle returned accrual and has_own_boxes(accrual, kept) and has_one_set(accrual, kept)
  }

  claim can_run_again == (old can_run_again and not may_have_recorded_unnumbered())

  // Otherwise the reason is printed, with the entry's line number.
  claim after Entry.accession failed mistake {
    io.print_error("line {entry.line_number}: refused: {mistake.message()}") called
  }

  claim after accruals.settle(_, accession) failed problem {
    io.print_error("line {entry.line_number}: {describe(problem, accession.collection)}") called
  }

  accession = entry.accession(max_boxes) catch mistake {
    io.print_error("line {entry.line_number}: refused: {mistake.message()}")
    return none
  }

  accrual = accruals.settle(register, accession, kept, is_reprint, edit noted) catch problem {
    io.print_error("line {entry.line_number}: {describe(problem, accession.collection)}")
    if accession.number is none and problem is :unconfirmed(_) { can_run_again = false }
    return none
  }

  if accession.number is none { can_run_again = false }
  accrual
}

fn summary(entry: Entry, accrual: Accrual) -> Text {
  "line {entry.line_number}: {accrual.collection} {accrual.boxes}"
}

fn done_line(entry: Entry, accrual: Accrual, is_already_done: Bool) -> Text {
  if is_already_done { return "{summary(entry, accrual)}, already done\n" }
  if not accrual.is_repeat { return "{summary(entry, accrual)}\n" }
  count = accrual.boxes_to_label().sum(boxes => boxes.last - boxes.first + 1)
  "{summary(entry, accrual)}, labels written: {count}\n"
}

fn report_left(line_numbers: [Int], can_run_again: Bool) -> u8 {
  claim result == Exit.some_left.code and report called

  lines = line_numbers.map(line_number => "{line_number}").join(", ")
  advice = if can_run_again {
    "The queue can be run again."
  } else {
    "Don't queue the others again."
  }

  report(:some_left, "every line is done except {lines}. {advice}")
}

// issued.txt has the accrual's line on the disk when this returns.
fn keep(edit kept: Ledger, issued_file: Path, accrual: Accrual) {
  claim if succeeds {
    issued.add(issued_file, accrual) returned _
      or (issued.sync(issued_file) returned _
        and (old kept).lines_of(accrual.collection).has(ledger.line_for(accrual)))
  }

  if kept.has_repeat(accrual) { return issued.sync(issued_file) }
  issued.add(issued_file, accrual)
  kept.note(accrual.collection, ledger.line_for(accrual))
}

spec fn has_write_failed() -> Bool {
  issued.add failed _
    or issued.sync failed _
    or labels.write failed _
    or Progress.finish failed _
    or io.write_stdout failed _
}

spec fn was_already_done(accrual: Accrual, is_reprint: Bool) -> Bool {
  accrual.is_repeat and not is_reprint and Progress.is_finished(_, accrual) returned true
}

fn work_through(
  register: Register,
  entries: [Entry],
  take issued_before: Ledger,
  issued_file: Path,
  labels_file: Path,
  max_boxes: BoxCount,
  is_reprint: Bool,
  edit noted: Progress,
) -> u8 {
  claim never uses files except [
    Registers,
    issued.add,
    issued.sync,
    labels.write,
    Progress.start,
    Progress.finish,
  ]

  // Each entry is tried once, in order. Only a file or a report that can't be written stops that.
  claim before try_entry(_, entry, _, limit, as_reprint) {
    entries.get(try_entry.calls.size) == entry and limit == max_boxes and as_reprint == is_reprint
  }

  claim result == Exit.stopped.code or try_entry.calls.size == entries.size
  claim (result == Exit.stopped.code) == has_write_failed()
  claim before try_entry { not has_write_failed() }

  // No accrual that's over the limit is recorded or labelled, and a reprint records none.
  claim before Registers.record(_, write) {
    write.boxes.last - write.boxes.first < max_boxes and not is_reprint
  }

  claim before labels.write(_, accrual) { accrual.boxes.last - accrual.boxes.first < max_boxes }

  // An entry that was recorded is added to issued.txt once. So may a repeat be, but nothing else.
  claim after try_entry returned some(accrual) {
    accrual.is_repeat or issued.add(issued_file, accrual) called
  }

  claim before issued.add(file, accrual) {
    file == issued_file and last try_entry returned some(done) and done == accrual
  }

  claim before issued.add {
    issued.add.calls.size < try_entry.calls.count(call => call.result is some(some(_)))
  }

  // No box gets a label before both files have its number.
  claim before labels.write(_, accrual) { keep(_, issued_file, accrual) returned _ }

  // It then gets its labels once, unless it's already done, and is reported as done.
  claim after try_entry returned some(accrual) {
    keep failed _
      or labels.write(labels_file, accrual) called
      or was_already_done(accrual, is_reprint)
  }

  claim before labels.write(file, accrual) {
    file == labels_file and last try_entry returned some(done) and done == accrual
  }

  claim before labels.write {
    labels.write.calls.size < try_entry.calls.count(call => call.result is some(some(_)))
  }

  claim before labels.write(_, accrual) {
    not accrual.is_repeat or is_reprint or last Progress.is_finished(_, accrual) returned false
  }

  claim after try_entry(_, entry) returned some(accrual) {
    has_write_failed()
      or io.write_stdout(done_line(entry, accrual, false)) called
      or io.write_stdout(done_line(entry, accrual, true)) called
  }

  claim before io.write_stdout(text) {
    last try_entry(_, entry) returned some(accrual)
      and ((labels.write(_, accrual) returned _ and text == done_line(entry, accrual, false))
        or (was_already_done(accrual, is_reprint) and text == done_line(entry, accrual, true)))
  }

  // Labels are noted as written only once they are.
  claim before Progress.finish(_, accrual) { last labels.write(_, accrual) returned _ }

  // No number is labelled for two accruals, and no accession gets labels for two sets of boxes,
  // whatever the register answers.
  claim before labels.write(_, accrual) {
    every labels.write(_, earlier) returned _ {
      earlier.collection != accrual.collection
        or if accrual.number is not none and earlier.number == accrual.number {
          earlier.boxes == accrual.boxes
        } else {
          not shares_a_number(earlier.boxes, accrual.boxes)
        }
    }
  }

  // The same goes for the accruals that earlier runs put in issued.txt.
  claim before labels.write(_, accrual) {
    has_own_boxes(accrual, issued_before) and has_one_set(accrual, issued_before)
  }

  // A new accrual is above all of those.
  claim before labels.write(_, accrual) {
    accrual.is_repeat
      or (accrual.boxes.first > (issued_before.last_boxes.get(accrual.collection) else 0)
        and every labels.write(_, earlier) returned _ {
          earlier.collection != accrual.collection or earlier.boxes.last < accrual.boxes.first
        })
  }

  // Each entry is compared with every line that issued.txt had, and every one that it has gained.
  claim before try_entry(_, _, given) {
    (every code: Text {
      every line in issued_before.lines_of(code) { given.lines_of(code).has(line) }
    })
      and every issued.add(_, added) returned _ {
        given.lines_of(added.collection).has(ledger.line_for(added))
      }
  }

  // The register is only held to those numbers, and to boxes that this run has labelled.
  claim before try_entry(_, _, given) {
    every code, box in given.last_boxes {
      issued_before.last_boxes.get(code) == box or any labels.write(_, accrual) returned _ {
        accrual.collection == code and accrual.boxes.last == box
      }
    }
  }

  claim before report_left(_, can_run_again) { can_run_again == not may_have_recorded_unnumbered() }

  // The others are listed as left, and only those.
  claim before report_left { try_entry.calls.size == entries.size }
  claim if result == Exit.all_done.code { try_entry never returned none }
  claim if result != Exit.all_done.code and result != Exit.stopped.code {
    try_entry returned none and report_left returned result
  }

  claim before report_left(lines) {
    every try_entry(_, entry) returned outcome {
      outcome is not none or lines.has(entry.line_number)
    }
  }

  claim before report_left(lines) {
    every line in lines {
      any try_entry(_, entry) returned none { entry.line_number == line }
    }
  }

  spec at_first = issued_before
  var lines_left = List<Int>(), kept = issued_before, can_run_again = true
  for entry in entries {
    invariant every labels.write(_, earlier) returned _ {
      kept.lines_of(earlier.collection).has(ledger.line_for(earlier))
    }

    invariant every code: Text {
      every line in at_first.lines_of(code) { kept.lines_of(code).has(line) }
    }

    invariant every code, box in at_first.last_boxes { box <= (kept.last_boxes.get(code) else 0) }

    accrual = try_entry(
      register,
      entry,
      kept,
      max_boxes,
      is_reprint,
      edit noted,
      edit can_run_again,
    ) else {
      lines_left.push(entry.line_number)
      continue
    }

    done = summary(entry, accrual)
    is_already_done = accrual.is_repeat and not is_reprint and noted.is_finished(accrual)
    if not is_already_done {
      stopped = if accrual.is_repeat {
        "stopped while finishing"
      } else {
        "stopped after recording"
      }

      keep(edit kept, issued_file, accrual) catch e {
        return report(:stopped, "{stopped} {done}, which has no labels: {e}")
      }

      labels.write(labels_file, accrual) catch e {
        return report(:stopped, "{stopped} {done}, whose labels are incomplete: {e}")
      }

      noted.finish(accrual) catch e {
        return report(:stopped, "{stopped} {done}, whose labels are written but not noted: {e}")
      }
    }

    io.write_stdout(done_line(entry, accrual, is_already_done)) catch e {
      return report(:stopped, "stopped after {done}, as the report couldn't be written: {e}")
    }
  }

  if lines_left.is_empty() { Exit.all_done.code } else { report_left(lines_left, can_run_again) }
}

fn Options.issued_file(self) -> Path { "{@register.path()}/{issued.file_name}" }

fn Options.progress_file(self) -> Path { "{@register.path()}/{progress.file_name}" }

fn labels_would_spoil_an_input(options: Options) -> Bool {
  io.is_same_file(options.labels.path(), options.queue.path())
    or io.is_same_file(options.labels.path(), "{options.register.path()}/{register.file_name}")
    or io.is_same_file(options.labels.path(), options.issued_file())
    or io.is_within(options.labels.path(), options.issued_file())  // It may not exist yet.
    or io.is_same_file(options.labels.path(), options.progress_file())
    or io.is_within(options.labels.path(), options.progress_file())
}

fn refuse_labels() -> u8 {
  report(
    :not_started,
    "--labels can't be the queue, the register, {issued.file_name} or {progress.file_name}",
  )
}

fn cut_short_warning(line: Str) -> Text {
  "accrue: the labels file's last line may be cut short, and needs checking before printing: \"{line}\""
}

fn run(options: Options) -> u8 {
  // It works through the whole of the queue that was named, once it's this run's turn.
  claim before work_through(
    _, entries, issued_before, issued_file, labels_file, max_boxes, is_reprint, noted,
  ) {
    issued_file == options.issued_file()
      and labels_file == options.labels.path()
      and max_boxes == options.max_boxes
      and is_reprint == options.reprint
      and io.lock returned _
      and (last progress.read returned found and identical(found, noted))
      and (last issued.read returned kept and identical(kept, issued_before))
      and last Registers.codes returned declared
      and any io.read(path) returned contents {
        path == options.queue.path() and entries == queue.entries(contents, declared, issued_before)
      }
  }

  // No accrual that's over the limit is recorded or labelled.
  claim before Registers.record(_, write) {
    write.boxes.last - write.boxes.first < options.max_boxes
  }

  claim before labels.write(_, accrual) {
    accrual.boxes.last - accrual.boxes.first < options.max_boxes
  }

  claim if options.reprint { Registers.record never called }

  // No box is labelled with a number that issued.txt had for another accrual when this run's turn
  // came, whatever the register answers.
  claim before progress.read(file) { file == options.progress_file() and io.lock returned _ }
  claim before issued.read(file) { file == options.issued_file() and io.lock returned _ }
  claim before labels.write(_, accrual) {
    last issued.read returned kept
      and has_own_boxes(accrual, kept)
      and (accrual.is_repeat
        or accrual.boxes.first > (kept.last_boxes.get(accrual.collection) else 0))
  }

  // A line that may be cut short is warned of before it's ended, which would hide it.
  claim before labels.prepare(file) {
    io.lock returned _
      and last labels.unended_line(file) returned found
      and if found is some(line) { io.print_error(cut_short_warning(line)) called }
  }

  claim before labels.write { labels.prepare(options.labels.path()) returned _ }

  claim before labels.prepare { labels_would_spoil_an_input(options) returned false }
  claim before work_through {
    after labels.prepare returned _ { labels_would_spoil_an_input(options) returned false }
  }

  claim if succeeds {
    work_through returned result
      or (labels_would_spoil_an_input(options) returned true and result == Exit.not_started.code)
  }

  claim if fails { work_through never called }

  if labels_would_spoil_an_input(options) { return refuse_labels() }

  contents = io.read(options.queue.path())

  // Runs take turns. The lock is held here, since one in Python would be lost in a crash, and
  // another run's boxes could then be mistaken for this one's.
  _lock = io.lock("{options.register.path()}/")
  issued_before = issued.read(options.issued_file())
  var noted = progress.read(options.progress_file())
  folder = grants.writable(options.register.path())
  opened = reopen.after_crash(() => Register.open(folder, register.file_name))
  if labels.unended_line(options.labels.path()) is some(line) {
    io.print_error(cut_short_warning(line))
  }

  labels.prepare(options.labels.path())

  // A link to a missing issued.txt, or its name in another case, shows only once the file exists.
  if labels_would_spoil_an_input(options) { return refuse_labels() }

  work_through(
    opened,
    queue.entries(contents, opened.codes(), issued_before),
    issued_before,
    options.issued_file(),
    options.labels.path(),
    options.max_boxes,
    options.reprint,
    edit noted,
  )
}

fn main() -> u8 {
  // "It couldn't start" means that the register is unchanged.
  claim if result == Exit.not_started.code { work_through never called }
  claim every work_through returned code { result == code }

  // Once the command line is read, any other code comes from working through the queue.
  claim after cli.read<Options> returned options {
    result == Exit.not_started.code or run(options) returned result
  }

  options = cli.read<Options>("accrue") catch e { return cli.report(e) }
  run(options) catch failure {
    report(:not_started, match failure {
      io.Error(e) => "{e}"
      issued.Unreadable(e) => "{options.register}/{issued.file_name}: "
        + e.line_numbers.map(line_number => "can't read line {line_number}").join(", ")
      register.RegisterError(e) => "{options.register}/{register.file_name}: {e.message}"
    })
  }
}
