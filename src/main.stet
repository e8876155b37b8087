// accrue QUEUE --register FOLDER
import cli
import grants
import io
import ./accruals { Accrual }
import ./queue { Entry }
import ./register { Register }

// Numbers the boxes of each accession in the queue, and records them in the register.
data Options {
  queue: cli.File,     // has a line such as "MS-12 40" for each accession
  register: cli.File,  // the folder that has register.txt
}

Options is cli.Cli { queue as "QUEUE", register as "--register FOLDER" }

table Exit    | code: u8 {
  all_done    | 0
  some_left   | 1
  not_started | 2
  stopped     | 3
}

fn report(exit: Exit, message: Str) -> u8 {
  io.print_error("accrue: {message}")
  exit.code
}

fn describe(problem: accruals.Problem, code: Str) -> Text {
  match problem {
    :unknown_collection => "refused: there's no collection {code}"
    :out_of_numbers => "refused: {code} can't number that many boxes"
    :register_error(message) => "not recorded: {message}"
  }
}

// Returns none if the entry wasn't done, after saying why.
fn try_entry(register: Register, entry: Entry) -> Accrual? {
  accession = entry.accession() catch mistake {
    io.print_error("line {entry.line_number}: refused: {mistake.message}")
    return none
  }

  accruals.accrue(register, accession) catch problem {
    io.print_error("line {entry.line_number}: {describe(problem, accession.collection)}")
    return none
  }
}

fn work_through(register: Register, entries: [Entry]) -> u8 {
  var lines_left = List<Int>()
  for entry in entries {
    accrual = try_entry(register, entry) else {
      lines_left.push(entry.line_number)
      continue
    }

    summary = "line {entry.line_number}: {accrual.collection} {accrual.boxes}"
    io.write_stdout("{summary}\n") catch e {
      return report(:stopped, "stopped after {summary}, as the report couldn't be written: {e}")
    }
  }

  if lines_left.is_empty() { return Exit.all_done.code }

  // Running the whole queue again would give the finished entries a second set of numbers.
  lines = lines_left.map(number => "{number}").join(", ")
  report(:some_left, "every line is done except {lines}. Don't queue the others again.")
}

fn main() -> u8 {
  options = cli.read<Options>("accrue") catch e { return cli.report(e) }
  contents = io.read(options.queue.path()) catch e { return report(:not_started, "{e}") }
  folder = grants.writable(options.register.path())
  opened = Register.open(folder, register.file_name) catch e {
    return report(:not_started, "{options.register}/{register.file_name}: {e.message}")
  }

  work_through(opened, queue.entries(contents))
}
