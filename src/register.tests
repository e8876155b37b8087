// These tests call the real Python, which gets its own copy of testdata/archive.
import sim
import tasks
import ./numbering { span }

pub const sample_date = Date { year: 2026, month: 12, day: 31 }

pub fn sample_register() -> Register {
  Register.open(grants.writable("testdata/archive"), file_name)
}

pub fn sample_answer(take numbers: Numbers, take accession: Standing = :absent) -> Answer {
  Answer { collection: Collection { title: "Mayor", numbers }, accession, as_of: sample_date }
}

pub fn sample_write(code: Str, boxes: Span, number: Str? = none, remark: Str? = none) -> Write {
  Write { code, boxes, date: sample_date, number, remark }
}

test "the register reports issued and withdrawn numbers" {
  register = sample_register()
  found = register.look_up("MS-12", none, none) else panic("the sample has this collection")
  expect found.collection.title == "Papers of Mayor Ada Brandt"
  expect found.collection.numbers == Numbers { issued: [span(1, 40)], withdrawn: [span(39, 40)] }
  expect register.look_up("MS-99", none, none) is none
}

test "numbers are recorded only once" {
  register = sample_register()
  register.record(sample_write("SOC-3", span(8, 9)))
  expect register.look_up("SOC-3", none, none)?.collection.numbers.issued
    == [span(1, 4), span(7, 9)]
  expect register.record(sample_write("SOC-3", span(8, 9))) fails RegisterError { .. }
}

test "the register reports an accession's entries, in its own collection" {
  register = sample_register()
  register.record(sample_write("SOC-3", span(8, 9), "27.1"))
  expect register.look_up("SOC-3", "27.1", none)?.accession
    == some(:recorded([AccessionLine { boxes: span(8, 9), date: "2026-12-31" }], none))
  expect register.look_up("MS-12", "27.1", none)?.accession is some(:absent)
}

test "a line's remark is reported whole, when its boxes are asked about" {
  register = sample_register()
  remark = each("don de la Société", "a\u{0}b\u{b}c\u{c}d\u{85}e\u{2028}f\u{a0}")
  register.record(sample_write("SOC-3", span(8, 9), "27.1", remark))
  expect register.look_up("SOC-3", none, span(8, 9))?.remarks == ["accrual [27.1] {remark}"]
  expect register.look_up("SOC-3", none, span(8, 8))?.remarks == []
}

test "a missing register can't be opened" {
  expect Register.open(grants.writable("empty"), file_name) fails RegisterError { .. }
}

test "an answer whose highest number is below a withdrawn one is stopped" {
  sim.allow_panics(1)
  register = sample_register()
  numbers = Numbers { issued: [span(1, 38)], withdrawn: [span(39, 40)] }
  Registers.look_up.answer_next(sample_answer(numbers))
  expect tasks.isolated(() => register.look_up("MS-12", none, none)) fails tasks.StopReport {
    reason: :panic,
    ..,
  }
}
