// The command line. The comments on `Options` are the text of --help.
import cli
import ./issued
import ./numbering { BoxCount }
import ./progress

// Numbers the boxes of each accession in the queue, records them and writes their labels.
pub data Options {
  queue: cli.File,  // has a line such as "MS-12 40 2027.014 -- a remark" for each accession
  register: cli.File,  // the folder that has register.txt, where the command keeps its records too
  labels: cli.File,  // gets a line added for each new box
  max_boxes: BoxCount = 1000,  // refuse a line that asks for more boxes than this
  reprint: Bool,  // write the labels again for accessions that the register has, and record nothing
}

Options is cli.Cli {
  queue as "QUEUE",
  register as "--register FOLDER",
  labels as "--labels FILE",
  max_boxes as "--max-boxes N",
  reprint as "--reprint"
}

pub fn Options.issued_file(self) -> Path { "{@register.path()}/{issued.file_name}" }

pub fn Options.progress_file(self) -> Path { "{@register.path()}/{progress.file_name}" }
