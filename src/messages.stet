// The exit codes, and the wording of the report and of each problem.
import io
import ./accruals { Accrual }
import ./issued
import ./queue { Entry }
import ./repeats { Disagreement }

pub table Exit | code: u8 {
  all_done     | 0
  some_left    | 1
  not_started  | 2
  stopped      | 3
}

pub fn report(exit: Exit, message: Str) -> u8 {
  claim result == exit.code and io.print_error("accrue: {message}") called

  io.print_error("accrue: {message}")
  exit.code
}

fn describe_disagreement(disagreement: Disagreement, code: Str) -> Text {
  match disagreement {
    :only_in_issued(boxes) =>
      "{issued.file_name} has this accession, as {code} {boxes}, and the register doesn't"
    :two_sets(one, other) =>
      "two lines, in the register or {issued.file_name}, give this accession different boxes: "
        + "{code} {one} and {other}"
    :overlap(source, own, other) => {
      file = match source {
        :register => "the register"
        :issued => issued.file_name
      }

      "this accession has {code} {own}, but {file} has {other} on a line that isn't this accession's"
    }
  }
}

pub fn describe(problem: accruals.Problem, code: Str) -> Text {
  match problem {
    :unknown_collection => "refused: there's no collection {code}"
    :out_of_numbers => "refused: {code} can't number that many boxes"
    :lost_box(box) =>
      "not recorded: the register has lost {code} box {box}. Was an older copy saved over it?"
        + " See {issued.file_name} for the lines to copy back."
    :disagreement(disagreement) => "not recorded: {describe_disagreement(disagreement, code)}"
    :other_count(boxes) => "refused: this accession already has {code} {boxes}, a different count"
    :cut_short(boxes, number) => "not recorded: the register's line for {code} {boxes} may be this accession's, cut short. If so,"
      + " make its remark \"accrual [{number}]\". If not, give it another remark."
    :mentioned(boxes, number) =>
      "not recorded: the register's line for {code} {boxes} mentions {number}."
        + " If they're this accession's boxes, make its remark begin \"accrual [{number}]\", in"
        + " {issued.file_name} too if it's there. If not, take the number out of its remark."
    :no_number_to_reprint => "refused: only a line with an accession number can be reprinted"
    :nothing_to_reprint => "refused: {code} has no such accession to reprint"
    :progress_error(message) | :register_error(message) => "not recorded: {message}"
    :keeps_crashing => "not recorded: the register keeps failing on {code}"
    :unconfirmed(boxes) =>
      "not confirmed, and not labelled: look for {code} {boxes} in the register before trying again"
  }
}

fn summary(entry: Entry, accrual: Accrual) -> Text {
  "line {entry.line_number}: {accrual.collection} {accrual.boxes}"
}

pub fn done_line(entry: Entry, accrual: Accrual, is_already_done: Bool) -> Text {
  if is_already_done { return "{summary(entry, accrual)}, already done\n" }
  if not accrual.is_repeat { return "{summary(entry, accrual)}\n" }
  count = accrual.boxes_to_label().sum(boxes => boxes.last - boxes.first + 1)
  "{summary(entry, accrual)}, labels written: {count}\n"
}

// The write that failed after an entry had its boxes, with the reason. It ends the run.
pub type Stop = at_issued(Text) | at_labels(Text) | at_progress(Text) | at_report(Text)

pub fn report_stop(entry: Entry, accrual: Accrual, stop: Stop) -> u8 {
  claim result == Exit.stopped.code

  done = summary(entry, accrual)
  stopped = if accrual.is_repeat { "stopped while finishing" } else { "stopped after recording" }
  report(:stopped, match stop {
    :at_issued(reason) => "{stopped} {done}, which has no labels: {reason}"
    :at_labels(reason) => "{stopped} {done}, whose labels are incomplete: {reason}"
    :at_progress(reason) => "{stopped} {done}, whose labels are written but not noted: {reason}"
    :at_report(reason) => "stopped after {done}, as the report couldn't be written: {reason}"
  })
}

pub fn report_left(line_numbers: [Int], can_run_again: Bool) -> u8 {
  claim result == Exit.some_left.code and report called

  lines = line_numbers.map(line_number => "{line_number}").join(", ")
  advice = if can_run_again {
    "The queue can be run again."
  } else {
    "Don't queue the others again."
  }

  report(:some_left, "every line is done except {lines}. {advice}")
}

pub fn cut_short_warning(line: Str) -> Text {
  "accrue: the labels file's last line may be cut short, and needs checking before printing: \"{line}\""
}
