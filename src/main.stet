// accrue QUEUE --register FOLDER --labels FILE [--max-boxes N] [--reprint]
import cli
import io
import ./accruals
import ./issued
import ./labels
import ./messages { Exit, report }
import ./options { Options }
import ./progress { Progress }
import ./register { Registers }
import ./startup { run }
import ./work { finish, try_entry, work_through }

// The claims on `accrue` cover everything that's recorded.
claim never uses Registers.record except [accruals.accrue]

// The claims on `try_entry` cover every accrual, and those on `finish` every line and label.
claim never uses accruals.accrue except [accruals.settle]
claim never uses accruals.settle except [try_entry]
claim never uses issued.add except [finish]
claim never uses Progress.finish except [finish]
claim never uses labels.write except [finish]

// Only `work_through` calls those two, and it runs at most once.
claim never uses try_entry except [work_through]
claim never uses finish except [work_through]
claim before work_through { work_through never called }

fn main() -> u8 {
  // "It couldn't start" means that the register is unchanged.
  claim if result == Exit.not_started.code { work_through never called }
  claim every work_through returned code { result == code }

  // Once the command line is read, any other code comes from working through the queue.
  claim after cli.read<Options> returned options {
    result == Exit.not_started.code or run(options) returned result
  }

  options = cli.read<Options>("accrue") catch e { return cli.report(e) }
  run(options) catch failure {
    report(:not_started, match failure {
      io.Error(e) => "{e}"
      issued.Unreadable(e) => "{options.register}/{issued.file_name}: "
        + e.line_numbers.map(line_number => "can't read line {line_number}").join(", ")
      register.RegisterError(e) => "{options.register}/{register.file_name}: {e.message}"
    })
  }
}
