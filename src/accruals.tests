import sim
import system { FakeDisk }
import ./faults { CrashingRegisters, Fault, FaultScript, Faults }
import ./numbering { span }
import ./register { Registers, sample_answer, sample_date, sample_register, sample_write }

with Faults = FaultScript {}, Registers = CrashingRegisters {}
with Fs, Disk, FileInfo, FileControl = FakeDisk.new()

pub fn sample_accrual(
  code: Str,
  first: BoxNumber,
  last: BoxNumber,
  number: Str? = none,
  remark: Str? = none,
) -> Accrual {
  Accrual {
    collection: code,
    title: "",
    boxes: span(first, last),
    date: "{sample_date}",
    number,
    remark,
  }
}

pub fn sample_repeat(take withdrawn: List<Span>) -> Accrual {
  Accrual { ..sample_accrual("MS-12", 41, 80, "27.1"), withdrawn, is_repeat: true }
}

fn accrue_afresh(register: Register, code: Str, count: numbering.BoxCount) -> Accrual {
  var noted = progress.read("progress.txt") catch e { panic("{e}") }
  accrue(register, Accession { collection: code, count }, Map(), edit noted)
}

fn accrue_with(faults: [Fault], register: Register, code: Str, count: numbering.BoxCount) -> Span {
  Faults.upcoming = copy faults
  accrue_afresh(register, code, count).boxes
}

fn highest_issued(register: Register, code: Str) -> Int {
  Faults.upcoming = []
  found = register.look_up(code, none, none) else panic("the sample has this collection")
  found.collection.numbers.issued.last()?.last else 0
}

test "one crash, wherever it comes, makes no difference" {
  sim.allow_panics(1)
  register = sample_register()
  crash: Fault = each(:crashes_before, :crashes_after)
  faults: List<Fault> = if each(false, true) { [crash] } else { [:works, crash] }
  expect accrue_with(faults, register, "MS-12", 40) == span(41, 80)
  expect accrue_with([], register, "MS-12", 1) == span(81, 81)
}

test "an accrual keeps the date that it was recorded with, though midnight passes in a crash" {
  sim.allow_panics(1)
  register = sample_register()
  numbers = numbering.Numbers { issued: [span(1, 40)], withdrawn: [] }
  Registers.look_up.answer_next(sample_answer(numbers))
  Faults.upcoming = [:works, each(Fault.crashes_before, :crashes_after)]
  expect accrue_afresh(register, "MS-12", 1).date == "{sample_date}"
  expect Registers.record called
  expect Registers.record.calls.all(call => call.args.write.date == sample_date)
}

test "an entry is given up if the register keeps crashing, and its numbers stay free" {
  sim.allow_panics(4)
  register = sample_register()
  expect accrue_with([:crashes_before, :crashes_before], register, "MS-12", 5) fails :keeps_crashing
  expect accrue_with(
    [:works, :crashes_before, :works, :crashes_before],
    register,
    "MS-12",
    5,
  ) fails :keeps_crashing
  expect accrue_with([], register, "MS-12", 1) == span(41, 41)
}

test "numbers that were recorded but not confirmed aren't issued again" {
  sim.allow_panics(3)
  register = sample_register()
  expect accrue_with(
    [:works, :crashes_after, :crashes_before, :crashes_before],
    register,
    "MS-12",
    5,
  ) fails :unconfirmed(Span { first: 41, last: 45 })
  expect accrue_with([], register, "MS-12", 1) == span(46, 46)
}

test "somebody else's numbers aren't taken for this accrual's" {
  register = sample_register()
  register.record(sample_write("MS-12", span(41, 50)))
  expect was_recorded(register, sample_write("MS-12", span(41, each(45, 60)))) fails :unconfirmed(_)
  expect was_recorded(register, sample_write("MS-12", span(41, 50), "27.1")) fails :unconfirmed(_)
}

test "after a crash, an accrual counts as recorded only with the whole of its remark" {
  register = sample_register()
  number: Text? = each(none, "27.1")
  written: Text? = each(none, "gift of", "gift of Ada", "gift of Ada Brandt")
  register.record(sample_write("MS-12", span(41, 50), number, written))
  write = sample_write("MS-12", span(41, 50), number, "gift of Ada")
  if written == "gift of Ada" {
    expect was_recorded(register, write)
  } else {
    expect was_recorded(register, write) fails :unconfirmed(_)
  }
}

test "a register that can't be written is reported, and not tried again" {
  register = sample_register()
  Registers.record.answer_next(RegisterError { message: "the disk is full" })
  expect accrue_with([], register, "MS-12", 1) fails :register_error("the disk is full")
  expect Registers.record.calls.size == 1
}

test "a register that can't be read is reported, and nothing is recorded" {
  register = sample_register()
  Registers.look_up.answer_next(RegisterError { message: "it has gone" })
  expect accrue_with([], register, "MS-12", 1) fails :register_error("it has gone")
  expect Registers.record never called
}

// `highest` is what testdata/archive/register.txt starts with.
table Sample | code: Str | highest: Int {
  mayor      | "MS-12"   | 40
  society    | "SOC-3"   | 7
  empty      | "NEW-1"   | 0
}

type SmallCount = Int where 1 <= it <= 100
type Step { sample: Sample, count: SmallCount, faults: [Fault; 6] }
type Steps = List<Step> where it.size <= 8

test "whatever crashes, the register matches a counter for each collection" (steps: Steps) {
  sim.allow_panics(steps.size * 6)
  register = sample_register()
  var counters = Sample.all.map(sample => sample.highest)
  for step in steps {
    edit counter = counters[Int(step.sample)]
    expected = span(counter + 1, counter + step.count)
    boxes = accrue_with(step.faults, register, step.sample.code, step.count) catch problem {
      expect step.faults.count(fault => fault is not :works) >= 2
      actual = highest_issued(register, step.sample.code)
      if problem == :unconfirmed(expected) {
        expect actual == counter or actual == expected.last
      } else {
        expect problem == :keeps_crashing and actual == counter
      }

      counter = actual
      continue
    }

    expect boxes == expected
    counter = expected.last
    expect highest_issued(register, step.sample.code) == counter
  }
}
