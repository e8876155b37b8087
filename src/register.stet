// The cataloguers' accession register. register.py answers the port, by calling the older module
// in legacy/. Any call may crash that module, which is a panic here.
import grants
import time { Date }
import ./numbering { Numbers, Span }

// The register's name inside its folder.
pub const file_name = "register.txt"

// One of an accession's ISSUED lines. Its date is as written, such as c.1962.
pub data Entry { boxes: Span, date: Text }

pub data Collection {
  title: Text,
  numbers: Numbers,
  as_of: Date,                // the day of the answer, in the register's local time
  entries: List<Entry> = [],  // those of the accession number that was asked about
  // It has none, but the line for its started boxes may be part of one.
  is_cut_short: Bool = false,
  remarks: List<Text> = [],  // all that follows the date, on each ISSUED line for the started boxes
  // If it has no entries, the boxes of the first ISSUED line whose remark mentions its number.
  mention: Span? = none,
  // The boxes of an ISSUED line that isn't the accession's, but has one of its boxes.
  overlap: Span? = none,
}

// One write to the register, which is the ISSUED line for a new accrual.
pub data Write {
  code: Text,
  boxes: Span,
  date: Date,
  number: Text? = none,  // its accession number
  remark: Text? = none,  // from the queue, for the end of the line
}

// The register didn't do what it was asked, and its file is as it was.
pub data RegisterError { message: Text }

pub foreign type Register

pub port Registers {
  Register.open(folder: grants.Writable, name: Str) -> Register fails RegisterError

  // The codes that it declared when it was last read.
  Register.codes(self) readonly -> Set<Text>

  Register.look_up(self, code: Str, number: Str?, started: Span?) readonly -> Collection?
    fails RegisterError
    // Numbering from a highest number that's too low would use a withdrawn one again.
    guarded claim if succeeds and result is some(found) { found.numbers.is_consistent() }

  // Fails unless the boxes come just after the collection's highest number, and none of its ISSUED
  // remarks mentions the accession number.
  Register.record(self, write: Write) keeps fails RegisterError
}
