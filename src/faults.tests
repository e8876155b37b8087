// A real crash of Python would end a test, so these helpers wrap the real register in one that
// panics on cue, which is all that a caller sees of a crash. The scripts in test/ have real ones.
import ./numbering { Span }
import ./register { Answer, Register, RegisterError, Registers, Write }

pub type Fault = works | crashes_before | crashes_after

pub port Faults {
  next() readonly -> Fault
}

// Has a fault for each call in turn. The calls after those work.
pub shared type FaultScript { pub upcoming: List<Fault> = [] }

pub FaultScript is Faults {
  fn next(edit self) -> Fault {
    if @upcoming.is_empty() { :works } else { @upcoming.remove(0) }
  }
}

fn with_next_fault<R: Any, E>(call: fn() -> R fails E) -> R {
  fault = Faults.next()
  if fault is :crashes_before { panic("the register crashed before its work") }
  answer = call()
  if fault is :crashes_after { panic("the register crashed after its work") }
  answer
}

pub data CrashingRegisters {}

pub CrashingRegisters is Registers {
  forward open, codes

  fn look_up(self, register: Register, code: Str, number: Str?, boxes: Span?) -> Answer?
      fails RegisterError {
    with_next_fault(() => register.look_up(code, number, boxes))
  }

  fn record(self, register: Register, write: Write) fails RegisterError {
    with_next_fault(() => register.record(write))
  }
}
