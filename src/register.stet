// The cataloguers' accession register. register.py answers the port, by calling the older module
// in legacy/. Any call may crash that module, which is a panic here.
import grants
import time { Date }
import ./numbering { Numbers, Span }

// The register's name inside its folder.
pub const file_name = "register.txt"

// One of an accession's ISSUED lines. Its date is as written, such as c.1962.
pub data AccessionLine { boxes: Span, date: Text }

pub data Collection { title: Text, numbers: Numbers }

// What a collection's ISSUED lines say about an accession number.
pub type Standing =
  | absent
  | mentioned(Span)  // No line is its own, and these are the boxes of the first that mentions it.
  // It has these lines. `overlap` is the boxes of a line that isn't its own, but has one of its
  // boxes.
  | recorded(lines: List<AccessionLine>, overlap: Span?)

pub fn Standing.lines(self) -> [AccessionLine] {
  if self is :recorded(lines, _) { lines } else { [] }
}

pub fn Standing.overlap(self) -> Span? {
  if self is :recorded(_, overlap) { overlap } else { none }
}

// There's a field for each thing that `look_up` is asked about, all from one reading of the file.
pub data Answer {
  collection: Collection,
  accession: Standing = :absent,
  remarks: List<Text> = [],  // all that follows the date, on each ISSUED line for just those boxes
  as_of: Date,               // the day of the answer, in the register's local time
}

// One write to the register, which is the ISSUED line for a new accrual.
pub data Write {
  code: Text,
  boxes: Span,
  date: Date,
  number: Text? = none,  // its accession number
  remark: Text? = none,  // from the queue, for the end of the line
}

// The register didn't do what it was asked, and its file is as it was.
pub data RegisterError { message: Text }

pub foreign type Register

pub port Registers {
  Register.open(folder: grants.Writable, name: Str) -> Register fails RegisterError

  // The codes that it declared when it was last read.
  Register.codes(self) readonly -> Set<Text>

  // Asks about a collection, and about any accession number and run of boxes in it. Returns none if
  // there's no such collection.
  Register.look_up(self, code: Str, number: Str?, boxes: Span?) readonly -> Answer?
    fails RegisterError
    // Numbering from a highest number that's too low would use a withdrawn one again.
    guarded claim if succeeds and result is some(found) { found.collection.numbers.is_consistent() }

  // Fails unless the boxes come just after the collection's highest number, and none of its ISSUED
  // remarks mentions the accession number.
  Register.record(self, write: Write) keeps fails RegisterError
}
