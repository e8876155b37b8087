// These tests run main on a simulated machine. It calls the real Python, which gets its own copy of
// testdata/archive.
import server/scenarios {
  CommandResult, main_host, read_file, read_file_bytes, run_command, set_disk_fault, start_command,
  write_file,
}
import sim
import ./faults { CrashingRegisters, Fault, FaultScript, Faults }
import ./numbering { BoxNumber, Numbers, Span, span }
import ./register {
  RegisterError, Registers, Standing, sample_answer, sample_register, sample_write,
}

with Faults = FaultScript {}, Registers = CrashingRegisters {}

const arguments = "queue --register testdata/archive --labels labels"
const issued_path = "testdata/archive/issued.txt"
const progress_path = "testdata/archive/progress.txt"

fn with_tool(scene: fn()) {
  scenarios.run(main, autostart: false, files: [("testdata/archive/register.txt", "")], scene)
}

fn run_queue(text: Str, more_arguments: Str = "") -> CommandResult {
  write_file("queue", text)
  run_command("{arguments} {more_arguments}".trim())
}

// Has the register answer the next look-ups as if it had these lines for the accession.
fn answer_with(
  times: Int,
  take lines: List<register.AccessionLine>,
  take withdrawn: List<Span> = [],
) {
  numbers = Numbers { issued: [span(1, 50)], withdrawn }
  accession: Standing = if lines.is_empty() { :absent } else { :recorded(lines, none) }
  for _ in 0..times {
    Registers.look_up.answer_next(sample_answer(numbers, accession))
  }
}

fn by_hand(first: BoxNumber, last: BoxNumber) -> register.AccessionLine {
  register.AccessionLine { boxes: span(first, last), date: "c.1962" }
}

// Returns issued.txt's lines without their dates. test/drawn.py compares those with the register's.
fn issued_lines() -> List<Text> {
  (read_file(issued_path) else "").lines().map(line => line.words().list().first_items(3).join(" "))
}

// Returns what follows the date on each line of issued.txt.
fn issued_remarks() -> List<Text> {
  (read_file(issued_path) else "").lines().map(line => Text(line.words_n(5)[4]))
}

fn lost(line_number: Int, box: Str) -> Text {
  "line {line_number}: not recorded: the register has lost {box}. Was an older copy saved over it? "
    + "See issued.txt for the lines to copy back."
}

fn cut_short(line: Str) -> Text {
  "accrue: the labels file's last line may be cut short, and needs checking before printing: \"{line}\"\n"
}

// ---- Numbers and labels

test "each accrual follows the highest number that its collection has issued" with scenarios {
  with_tool(() => {
    expect run_queue("MS-12 40\nSOC-3 1\nNEW-1 2\nMS-12 2\n") == CommandResult {
      stdout: "line 1: MS-12 boxes 41-80\nline 2: SOC-3 box 8\nline 3: NEW-1 boxes 1-2\n"
        + "line 4: MS-12 boxes 81-82\n",
    }

    expect run_queue("MS-12 1") == CommandResult { stdout: "line 1: MS-12 box 83\n" }
  })
}

test "each new box gets a label, after those that were waiting" with scenarios {
  with_tool(() => {
    write_file("labels", "an earlier label\n")
    expect run_queue("NEW-1 2\nSOC-3 1").exit_code == 0
    expect read_file("labels") == """
      an earlier label
      NEW-1\tBox 1\tParish Magazines
      NEW-1\tBox 2\tParish Magazines
      SOC-3\tBox 8\tRecords of the Harbour Rowing Society

      """
  })
}

test "a refused entry is reported by its line, and changes nothing" with scenarios {
  with_tool(() => {
    text = "MS-99 4\n\nMS-12 0\nMS-12 9223372036854775807\nMS-12 1\n"
    expect run_queue(text, "--max-boxes 9223372036854775807") == CommandResult {
      exit_code: 1,
      stdout: "line 5: MS-12 box 41\n",
      stderr: """
        line 1: refused: there's no collection MS-99
        line 3: refused: an accrual needs at least one box
        line 4: refused: MS-12 can't number that many boxes
        accrue: every line is done except 1, 3, 4. Don't queue the others again.

        """,
    }

    expect Registers.record.calls.size == 1
    expect issued_lines() == ["ISSUED MS-12 41-41"]
    expect read_file("labels") == "MS-12\tBox 41\tPapers of Mayor Ada Brandt\n"
  })
}

// ---- The limit on a line's boxes

test "a mistyped count uses up no numbers" with scenarios {
  with_tool(() => {
    result = run_queue("MS-12 4000\nMS-12 40\n")
    expect result.stdout == "line 2: MS-12 boxes 41-80\n"
    expect result.exit_code == 1
  })
}

test "each line may ask for 1,000 boxes, and no more" with scenarios {
  with_tool(() => {
    slip = each("4000000000000", "9223372036854775808")
    expect run_queue("MS-12 1001\nMS-12 1000\nSOC-3 {slip}\nSOC-3 1\nMS-12 1\n") == CommandResult {
      exit_code: 1,
      stdout: "line 2: MS-12 boxes 41-1040\nline 4: SOC-3 box 8\nline 5: MS-12 box 1041\n",
      stderr: """
        line 1: refused: the box count is over the limit of 1000, which --max-boxes can change
        line 3: refused: the box count is over the limit of 1000, which --max-boxes can change
        accrue: every line is done except 1, 3. Don't queue the others again.

        """,
    }

    expect Registers.record.calls.size == 3
    expect read_file("labels")?.lines().size == 1002
  })
}

test "--max-boxes sets a higher or a lower limit, for that run" with scenarios {
  with_tool(() => {
    limit = each(2, 2500)
    expect run_queue("MS-12 {limit + 1}\nMS-12 {limit}\n", "--max-boxes {limit}") == CommandResult {
      exit_code: 1,
      stdout: "line 2: MS-12 boxes 41-{40 + limit}\n",
      stderr: """
        line 1: refused: the box count is over the limit of {limit}, which --max-boxes can change
        accrue: every line is done except 1. Don't queue the others again.

        """,
    }

    expect run_queue("NEW-1 1001\nNEW-1 1000").stdout == "line 2: NEW-1 boxes 1-1000\n"
  })
}

test "a run doesn't start unless --max-boxes is a whole number from 1 to 2^63 - 1" with scenarios {
  with_tool(() => {
    limit = each("0", "-1", "9223372036854775808", "2.5", "1e3", "1,000", "many", "")
    result = run_queue("MS-12 1", "--max-boxes {limit}")
    expect result.exit_code == 2 and result.stderr.contains("--max-boxes")
    expect Registers.record never called
  })
}

// ---- Starting up

test "a run doesn't start without a queue and a register" with scenarios {
  with_tool(() => {
    expect run_command(arguments)
      == CommandResult { exit_code: 2, stderr: "accrue: \"queue\": no such file or folder\n" }
    write_file("queue", "MS-12 1")
    expect run_command("queue --register testdata/none --labels labels").exit_code == 2
    expect Registers.record never called
  })
}

test "a run says why if the register can't be opened" with scenarios {
  with_tool(() => {
    Registers.open.answer_next(RegisterError { message: "line 3 is damaged" })
    expect run_queue("MS-12 1") == CommandResult {
      exit_code: 2,
      stderr: "accrue: testdata/archive/register.txt: line 3 is damaged\n",
    }
  })
}

test "a run doesn't start if a line of issued.txt can't be read" with scenarios {
  with_tool(() => {
    write_file(
      issued_path,
      "ISSUED MS-12 41-8O 2026-11-02 accrual\nISSUED SOC-3 3-4 n.d.\nISSUED\n",
    )
    expect run_queue("SOC-3 1") == CommandResult {
      exit_code: 2,
      stderr: "accrue: testdata/archive/issued.txt: can't read line 1, can't read line 3\n",
    }

    expect Registers.record never called
  })
}

test "a run doesn't start if issued.txt or progress.txt can't be read" with scenarios {
  with_tool(() => {
    name = each("issued.txt", "progress.txt")
    write_file("testdata/archive/{name}/inside", "")
    result = run_queue("SOC-3 1")
    expect result.exit_code == 2 and result.stderr.contains(name)
    expect Registers.record never called
  })
}

test "nothing is recorded if the labels have nowhere safe to go" with scenarios {
  with_tool(() => {
    write_file("queue", "MS-12 1")
    file = each("queue", "./testdata/archive/register.txt", "missing/labels", "testdata")
    expect run_command("queue --register testdata/archive --labels {file}").exit_code == 2
    expect Registers.record never called
  })
}

test "the labels can't go to issued.txt or progress.txt, whether or not it exists" with scenarios {
  with_tool(() => {
    write_file("queue", "MS-12 1")
    path = each(issued_path, progress_path)
    if each(false, true) { write_file(path, "# kept by accrue\n") }
    before = read_file(path)
    file = each(path, "./testdata/archive/../../{path}")
    expect run_command("queue --register testdata/archive --labels {file}") == CommandResult {
      exit_code: 2,
      stderr: "accrue: --labels can't be the queue, the register, issued.txt or progress.txt\n",
    }

    expect Registers.record never called
    expect read_file(path) == before
  })
}

// ---- A labels file that was cut short

test "a label that an interrupted run left unfinished is warned of" with scenarios {
  with_tool(() => {
    sample_register().record(sample_write("MS-12", span(41, 1040), "2027.014"))
    write_file(issued_path, "ISSUED MS-12 41-1040 2027-01-05 accrual [2027.014]\n")
    write_file("labels", "MS-12\tBox 999\tPapers of Mayor Ada Brandt\t2027.014\nMS-12\tBox 10")
    expect run_queue("MS-12 1000 2027.014") == CommandResult {
      stdout: "line 1: MS-12 boxes 41-1040, labels written: 1000\n",
      stderr: cut_short("MS-12\tBox 10"),
    }
  })
}

test "wherever the labels were cut, the next run warns just once, and is otherwise the same"
    with scenarios {
  with_tool(() => {
    whole = "Z\tBox 9\tZoë\nZ\tBox 10\tZoë\n".bytes
    before = whole[..each(0..=whole.size)]
    write_file("labels", before)
    last_line = before.split('\n').last() else ""
    (text, exit_code, added) =
      each(("", 0, ""), ("NEW-1 0", 1, ""), ("NEW-1 1", 0, "NEW-1\tBox 1\tParish Magazines\n"))
    result = run_queue(text)
    warning = if last_line.is_empty() { "" } else { cut_short(last_line.utf8_lossy()) }
    expect result.stderr.strip_prefix(warning)?.contains("cut short") == false
    expect Int(result.exit_code) == exit_code
    ending = if last_line.is_empty() { "" } else { "\n" }
    expect read_file_bytes("labels") == concat([before, ending, added])
    expect run_queue("") == CommandResult {}
  })
}

test "a label that's cut short is quoted whole, however long, and a CR ends a label too"
    with scenarios {
  with_tool(() => {
    line = "x".repeat(each(1, 65_535, 65_536, 65_537, 200_000))
    write_file("labels", each("", "a\n", "a\r") + line)
    expect run_queue("", each("", "--reprint")) == CommandResult { stderr: cut_short(line) }
    write_file("labels", line + each("\r", "\r\n"))
    expect run_queue("") == CommandResult {}
  })
}

// ---- A register that crashes, or turns an entry down

test "an entry that keeps crashing the register is reported as not recorded" with scenarios {
  sim.allow_panics(2)
  with_tool(() => {
    Faults.upcoming = [:works, :crashes_before, :works, :crashes_before]
    expect run_queue("MS-12 5\nMS-12 1") == CommandResult {
      exit_code: 1,
      stdout: "line 2: MS-12 box 41\n",
      stderr: "accrue: the register failed on MS-12. Carrying on.\n".repeat(2)
        + "line 1: not recorded: the register keeps failing on MS-12\n"
        + "accrue: every line is done except 1. Don't queue the others again.\n",
    }

    expect read_file("labels") == "MS-12\tBox 41\tPapers of Mayor Ada Brandt\n"
  })
}

test "an accrual that can't be confirmed is named, and gets no labels" with scenarios {
  sim.allow_panics(3)
  with_tool(() => {
    is_written = each(true, false)
    crash: Fault = if is_written { :crashes_after } else { :crashes_before }
    Faults.upcoming = [:works, crash, :crashes_before, :crashes_before]
    next = if is_written { 46 } else { 41 }
    expect run_queue("MS-12 5\nMS-12 1") == CommandResult {
      exit_code: 1,
      stdout: "line 2: MS-12 box {next}\n",
      stderr: "accrue: the register failed on MS-12. Carrying on.\n".repeat(3)
        + "line 1: not confirmed, and not labelled: "
        + "look for MS-12 boxes 41-45 in the register before trying again\n"
        + "accrue: every line is done except 1. Don't queue the others again.\n",
    }

    expect issued_lines() == ["ISSUED MS-12 {next}-{next}"]
    expect read_file("labels") == "MS-12\tBox {next}\tPapers of Mayor Ada Brandt\n"
  })
}

test "an entry that the register turns down is given the register's reason" with scenarios {
  with_tool(() => {
    error = RegisterError { message: "the disk is full" }
    if each(true, false) {
      Registers.look_up.answer_next(error)
    } else {
      Registers.record.answer_next(error)
    }

    expect run_queue("MS-12 5\nMS-12 1") == CommandResult {
      exit_code: 1,
      stdout: "line 2: MS-12 box 41\n",
      stderr: """
        line 1: not recorded: the disk is full
        accrue: every line is done except 1. Don't queue the others again.

        """,
    }

    expect read_file("labels") == "MS-12\tBox 41\tPapers of Mayor Ada Brandt\n"
  })
}

// ---- A register that has lost boxes

test "an entry isn't recorded if the register has lost a box from this run" with scenarios {
  with_tool(() => {
    for last in [40, each(0, 40, 41)] {
      numbers = Numbers { issued: [span(0, last)], withdrawn: [] }
      Registers.look_up.answer_next(sample_answer(numbers))
    }

    expect run_queue("MS-12 2\nMS-12 1\nMS-12 1") == CommandResult {
      exit_code: 1,
      stdout: "line 1: MS-12 boxes 41-42\nline 3: MS-12 box 43\n",
      stderr: """
        {lost(2, "MS-12 box 42")}
        accrue: every line is done except 2. Don't queue the others again.

        """,
    }

    expect Registers.record.calls.size == 2
  })
}

test "entries are left where the register is behind issued.txt, or lacks the collection"
    with scenarios {
  with_tool(() => {
    before = "# kept by accrue\r\nISSUED GONE-5 1-3 2026-11-02 accrual\r\n\r\n"
      + "ISSUED MS-12 21-30 2026-11-02 accrual\r\nISSUED SOC-3 8-9 2026-11-02 accrual\r\n"
      + "ISSUED SOC-3 3-4 2026-11-03 accrual\r\n"
    write_file(issued_path, before)
    expect run_queue("GONE-5 1\nMS-12 2\nSOC-3 2\n") == CommandResult {
      exit_code: 1,
      stdout: "line 2: MS-12 boxes 41-42\n",
      stderr: """
        {lost(1, "GONE-5 box 3")}
        {lost(3, "SOC-3 box 9")}
        accrue: every line is done except 1, 3. Don't queue the others again.

        """,
    }

    expect Registers.record.calls.size == 1
    expect read_file(issued_path)?.strip_prefix(before)?.lines().size == 1
  })
}

// ---- Files and reports that can't be written

test "a run stops, names the boxes and labels none, if issued.txt can't be written" with scenarios {
  with_tool(() => {
    write_file("labels", "")
    write_file("queue", "MS-12 2\nMS-12 1")
    set_disk_fault(:full)
    result = run_command(arguments)
    expect result.exit_code == 3 and result.stdout == ""
    expect result.stderr.starts_with(
      "accrue: stopped after recording line 1: MS-12 boxes 41-42, which has no labels: "
    )
    expect result.stderr.contains("issued.txt")
    expect Registers.record.calls.size == 1
    expect read_file("labels") == "" and issued_lines() == []
  })
}

test "a run stops, and names the boxes, if their labels can't be written" with scenarios {
  with_tool(() => {
    write_file("labels", "")
    write_file("queue", "MS-12 2\nMS-12 1")
    main_host().edit_disk(disk => { disk.free_bytes = 50 })  // issued.txt's line fits in this.
    result = run_command(arguments)
    expect result.exit_code == 3
    expect result.stderr.starts_with(
      "accrue: stopped after recording line 1: MS-12 boxes 41-42, whose labels are incomplete: "
    )
    expect Registers.record.calls.size == 1
    expect issued_lines() == ["ISSUED MS-12 41-42"]
  })
}

test "a run stops, and says where, if nobody reads its report" with scenarios {
  with_tool(() => {
    write_file("queue", "MS-12 1\nMS-12 1\n")
    process = start_command(arguments)
    process.close_output()
    expect process.wait_for_exit(1m) == 3
    expect process.stderr().starts_with("accrue: stopped after line 1: MS-12 box 41, ")
    expect Registers.record.calls.size == 1
  })
}

test "an accession isn't recorded unless progress.txt can say that it's started" with scenarios {
  with_tool(() => {
    write_file("labels", "")
    write_file("queue", "MS-12 2 27.1")
    set_disk_fault(:full)
    result = run_command(arguments)
    expect result.exit_code == 1 and result.stderr.starts_with("line 1: not recorded: ")
    expect result.stderr.contains("progress.txt")
    expect Registers.record never called
  })
}

// ---- Accession numbers

test "an accession number goes into the register, issued.txt and the labels" with scenarios {
  with_tool(() => {
    expect run_queue("NEW-1 2 2027.014\nSOC-3 1 2027.014\nNEW-1 1\n") == CommandResult {
      stdout: "line 1: NEW-1 boxes 1-2\nline 2: SOC-3 box 8\nline 3: NEW-1 box 3\n",
    }

    expect Registers.record.calls.map(call => call.args.write.number)
      == ["2027.014", "2027.014", none]
    date = Registers.record.calls[0].args.write.date
    expect read_file(issued_path)?.starts_with("ISSUED NEW-1 1-2 {date} accrual [2027.014]\n")
      == true
    expect read_file("labels") == """
      NEW-1\tBox 1\tParish Magazines\t2027.014
      NEW-1\tBox 2\tParish Magazines\t2027.014
      SOC-3\tBox 8\tRecords of the Harbour Rowing Society\t2027.014
      NEW-1\tBox 3\tParish Magazines

      """
  })
}

test "a slip in the dashes before a remark isn't taken for an accession number" with scenarios {
  with_tool(() => {
    result = run_queue(
      "MS-12 2 --2nd\nMS-12 2 --1987-1990\nMS-12 2 2027.014--gift\nMS-12 2 2027.014.\n"
        + "MS-12 2 /2027.014\nMS-12 2 2027./14\nMS-12 2 2027.014 -- gift\nMS-12 1 Acc.2027/14-b\n"
        + "MS-12 1 1/2\n"
    )
    expect result.stdout
      == "line 7: MS-12 boxes 41-42\nline 8: MS-12 box 43\nline 9: MS-12 box 44\n"
    expect result.exit_code == 1
    expect result.stderr.ends_with("except 1, 2, 3, 4, 5, 6. The queue can be run again.\n")
  })
}

test "files with a number like --2nd still open, but it can't be repeated or reprinted"
    with scenarios {
  with_tool(() => {
    sample_register().record(sample_write("MS-12", span(41, 42), "--2nd"))
    write_file(issued_path, "ISSUED MS-12 41-42 2026-12-31 accrual [--2nd]\n")
    write_file(progress_path, "STARTED MS-12 41-42 [--2nd]\nLABELLED MS-12 41-42 [--2nd]\n")
    result = run_queue("MS-12 2 --2nd", each("", "--reprint"))
    expect result.stdout == "" and result.stderr.starts_with("line 1: refused: only an accession")
    expect run_queue("MS-12 2 -- 2nd") == CommandResult { stdout: "line 1: MS-12 boxes 43-44\n" }
  })
}

test "a new accession is left if a remark mentions it, even one from this run" with scenarios {
  with_tool(() => {
    result = run_queue("MS-12 1 27.1\nMS-12 2 -- with 27.1 and 27.2.\nMS-12 2 27.2\nMS-12 1 27.1")
    expect result == CommandResult {
      exit_code: 1,
      stdout: "line 1: MS-12 box 41\nline 2: MS-12 boxes 42-43\nline 4: MS-12 box 41, already done\n",
      stderr: "line 3: not recorded: the register's line for MS-12 boxes 42-43 mentions 27.2. If "
        + "they're this accession's boxes, make its remark begin \"accrual [27.2]\", in issued.txt "
        + "too if it's there. If not, take the number out of its remark.\n"
        + "accrue: every line is done except 3. Don't queue the others again.\n",
    }

    expect Registers.record.calls.size == 2
    expect read_file(progress_path) == "STARTED MS-12 41-41 [27.1]\nLABELLED MS-12 41-41 [27.1]\n"
  })
}

// ---- Queueing an accession again

test "a finished accession is already done, in the same queue or a later one" with scenarios {
  with_tool(() => {
    expect run_queue("MS-12 40 2027.014\nMS-12 40 2027.014\nMS-12 1 2027.14") == CommandResult {
      stdout: "line 1: MS-12 boxes 41-80\nline 2: MS-12 boxes 41-80, already done\nline 3: MS-12 box 81\n",
    }

    expect read_file("labels")?.lines().size == 41
    write_file("labels", "")
    before = (read_file(issued_path), read_file(progress_path))
    expect run_queue("MS-12 1 2027.14")
      == CommandResult { stdout: "line 1: MS-12 box 81, already done\n" }
    expect Registers.record.calls.size == 2
    expect read_file("labels") == ""
      and (read_file(issued_path), read_file(progress_path)) == before
  })
}

test "an accession that was entered by hand is finished, but for its withdrawn boxes"
    with scenarios {
  with_tool(() => {
    answer_with(1, [by_hand(41, 45)], [span(39, 41), span(43, 44)])
    expect run_queue("MS-12 5 1962/4")
      == CommandResult { stdout: "line 1: MS-12 boxes 41-45, labels written: 2\n" }
    expect Registers.record never called
    expect read_file(issued_path) == "ISSUED MS-12 41-45 c.1962 accrual [1962/4]\n"
    expect read_file("labels") == "MS-12\tBox 42\tMayor\t1962/4\nMS-12\tBox 45\tMayor\t1962/4\n"
  })
}

test "an accession that wasn't confirmed is finished when it's queued again" with scenarios {
  sim.allow_panics(3)
  with_tool(() => {
    Faults.upcoming = [:works, :works, :crashes_after, :crashes_before, :crashes_before]
    result = run_queue("MS-12 5 27.1\nMS-12 1\nMS-12 5 27.1")
    expect result.stdout == "line 2: MS-12 box 46\nline 3: MS-12 boxes 41-45, labels written: 5\n"
    expect issued_lines() == ["ISSUED MS-12 46-46", "ISSUED MS-12 41-45"]
  })
}

test "an accession whose labels couldn't be written is finished by the next run" with scenarios {
  with_tool(() => {
    write_file("labels", "")
    write_file("queue", "MS-12 9 27.1")
    main_host().edit_disk(disk => { disk.free_bytes = 130 })
    expect run_command(arguments).exit_code == 3
    expect run_command(arguments).stderr.starts_with(
      "accrue: stopped while finishing line 1: MS-12 boxes 41-49, whose labels are incomplete: "
    )

    main_host().edit_disk(disk => { disk.free_bytes = 10_000 })
    expect run_command(arguments).stdout == "line 1: MS-12 boxes 41-49, labels written: 9\n"
    expect issued_lines() == ["ISSUED MS-12 41-49"] and read_file("labels")?.lines().size == 9
  })
}

test "wherever the disk fills up, the next run finishes the accession" with scenarios {
  with_tool(() => {
    write_file("queue", "NEW-1 2 27.1")
    main_host().edit_disk(disk => { disk.free_bytes = each(0..24) * 10 })
    first = run_command(arguments)
    main_host().edit_disk(disk => { disk.free_bytes = 10_000 })
    second = run_command(arguments)
    expect second.exit_code == 0 and second.stdout.starts_with("line 1: NEW-1 boxes 1-2")
    expect second.stdout.contains("already done") == (first.exit_code == 0)
    expect issued_lines() == ["ISSUED NEW-1 1-2"]
    expect read_file("labels")
        ?.ends_with("NEW-1\tBox 1\tParish Magazines\t27.1\nNEW-1\tBox 2\tParish Magazines\t27.1\n")
      == true
  })
}

test "started boxes that went to another accrual don't hold an accession up" with scenarios {
  with_tool(() => {
    Registers.record.answer_next(RegisterError { message: "the disk is full" })
    expect run_queue("MS-12 2 27.1\nMS-12 2\nMS-12 2 27.1").stdout
      == "line 2: MS-12 boxes 41-42\nline 3: MS-12 boxes 43-44\n"
  })
}

test "a repeat is left, with the reason, if its count or the records disagree" with scenarios {
  with_tool(() => {
    before = "ISSUED MS-12 41-43 n.d. accrual [27.1]\nISSUED SOC-3 9 n.d. accrual [27.1]\n"
    write_file(issued_path, before)
    answer_with(1, [by_hand(41, 43)])
    answer_with(1, [])
    answer_with(1, [by_hand(41, 44)])
    answer_with(1, [by_hand(43, 44)])
    text = "MS-12 4 27.1\nMS-12 3 27.1\nMS-12 4 27.1\nMS-12 2 27.2\nSOC-3 1 27.1\nMS-12 5 27.1\n"
    result = run_queue(text, "--max-boxes 4")
    expect result.exit_code == 1 and result.stdout == ""
    expect result.stderr.lines().first_items(6) == [
      "line 1: refused: this accession already has MS-12 boxes 41-43, a different count",
      "line 2: not recorded: issued.txt has this accession, as MS-12 boxes 41-43, and the register doesn't",
      "line 3: not recorded: two lines, in the register or issued.txt, give this accession different "
        + "boxes: MS-12 boxes 41-44 and boxes 41-43",
      "line 4: not recorded: this accession has MS-12 boxes 43-44, but issued.txt has boxes 41-43 on a "
        + "line that isn't this accession's",
      lost(5, "SOC-3 box 9"),
      "line 6: refused: the box count is over the limit of 4, which --max-boxes can change",
    ]

    expect Registers.record never called
    expect read_file(issued_path) == before and read_file("labels") == ""
  })
}

test "an accession can't take boxes that this run has labelled for another" with scenarios {
  with_tool(() => {
    answer_with(2, [by_hand(41, 43)])
    result = run_queue("MS-12 3 27.1\nMS-12 3 27.2")
    expect result.stdout == "line 1: MS-12 boxes 41-43, labels written: 3\n"
    expect result.stderr.contains("on a line that isn't this accession's")
  })
}

test "the queue can be run again unless a line with no accession number was done" with scenarios {
  with_tool(() => {
    (text, advice) = each(
      ("MS-99 1", "The queue can be run again."),
      ("MS-99 1\nMS-12 1 27.1\nMS-12 1 27.1", "The queue can be run again."),
      ("MS-99 1\nMS-12 1\nMS-12 1 27.1", "Don't queue the others again."),
    )
    expect run_queue(text).stderr.ends_with("accrue: every line is done except 1. {advice}\n")
  })
}

test "the queue can't be run again if a line with no accession number wasn't confirmed"
    with scenarios {
  sim.allow_panics(3)
  with_tool(() => {
    is_numbered = each(false, true)
    Faults.upcoming = [:works, :crashes_after, :crashes_before, :crashes_before]
    if is_numbered { Faults.upcoming.insert(0, :works) }
    errors = run_queue(if is_numbered { "MS-12 1 27.1" } else { "MS-12 1" }).stderr
    expect errors.contains("line 1: not confirmed")
    expect errors.ends_with(if is_numbered { "can be run again.\n" } else { "the others again.\n" })
  })
}

// ---- Reprints

test "--reprint writes the labels again, and records nothing" with scenarios {
  with_tool(() => {
    expect run_queue("NEW-1 2 27.1").exit_code == 0
    first = read_file("labels") else ""
    before = (read_file(issued_path), read_file(progress_path))
    result =
      run_queue("NEW-1 2 27.1\nNEW-1 2\nSOC-3 2 27.1\nNEW-1 3 27.1\nNEW-1 2 27.1", "--reprint")
    expect result.exit_code == 1
    expect result.stdout
      == "line 1: NEW-1 boxes 1-2, labels written: 2\nline 5: NEW-1 boxes 1-2, labels written: 2\n"
    expect result.stderr.lines().first_items(3) == [
      "line 2: refused: only a line with an accession number can be reprinted",
      "line 3: refused: SOC-3 has no such accession to reprint",
      "line 4: refused: this accession already has NEW-1 boxes 1-2, a different count",
    ]

    expect Registers.record.calls.size == 1
    expect read_file("labels") == first.repeat(3)
    expect (read_file(issued_path), read_file(progress_path)) == before
  })
}

test "--reprint finishes an accession that was unfinished" with scenarios {
  with_tool(() => {
    answer_with(2, [by_hand(41, 42)])
    expect run_queue("MS-12 2 27.1", "--reprint").stdout
      == "line 1: MS-12 boxes 41-42, labels written: 2\n"
    expect issued_lines() == ["ISSUED MS-12 41-42"]
    expect run_queue("MS-12 2 27.1").stdout == "line 1: MS-12 boxes 41-42, already done\n"
  })
}

// ---- Remarks

test "a remark goes into the register and issued.txt, but not the labels or the report"
    with scenarios {
  with_tool(() => {
    expect run_queue("NEW-1 1 2027.014 -- gift of the Brandts\nNEW-1 1 -- bay 4\nNEW-1 1\n")
      == CommandResult { stdout: "line 1: NEW-1 box 1\nline 2: NEW-1 box 2\nline 3: NEW-1 box 3\n" }
    expect Registers.record.calls.map(call => call.args.write.remark)
      == ["gift of the Brandts", "bay 4", none]
    expect issued_remarks()
      == ["accrual [2027.014] gift of the Brandts", "accrual bay 4", "accrual"]
    expect read_file("labels") == """
      NEW-1\tBox 1\tParish Magazines\t2027.014
      NEW-1\tBox 2\tParish Magazines
      NEW-1\tBox 3\tParish Magazines

      """
  })
}

test "a remark gets into both files, if the register crashes before or after writing it"
    with scenarios {
  sim.allow_panics(1)
  with_tool(() => {
    Faults.upcoming = [:works, each(Fault.crashes_before, :crashes_after)]
    expect run_queue("MS-12 2 -- bay 4").stdout == "line 1: MS-12 boxes 41-42\n"
    expect Registers.record.calls.all(call => call.args.write.remark == "bay 4")
    expect issued_remarks() == ["accrual bay 4"]
  })
}

test "a repeat's or a reprint's remark is ignored" with scenarios {
  with_tool(() => {
    answer_with(2, [by_hand(41, 42)])
    expect run_queue("MS-12 2 27.1 -- bay 7", each("", "--reprint"))
      == CommandResult { stdout: "line 1: MS-12 boxes 41-42, labels written: 2\n" }
    expect run_queue("MS-12 2 27.1 -- bay 8")
      == CommandResult { stdout: "line 1: MS-12 boxes 41-42, already done\n" }
    expect Registers.record never called
    expect read_file(issued_path) == "ISSUED MS-12 41-42 c.1962 accrual [27.1]\n"
  })
}

test "a remark that's missing, or passes for an accession number, changes nothing" with scenarios {
  with_tool(() => {
    expect run_queue("MS-12 2 --\nMS-12 2 -- [27.1] part 2\nMS-12 2 27.1") == CommandResult {
      exit_code: 1,
      stdout: "line 3: MS-12 boxes 41-42\n",
      stderr: "line 1: refused: expected a remark after --\n"
        + "line 2: refused: the register would take the remark's first word for this accrual's "
        + "accession number. If it is, put it before the --, without brackets. If not, start with "
        + "another word\n"
        + "accrue: every line is done except 1, 2. The queue can be run again.\n",
    }
  })
}
