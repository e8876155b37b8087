import ./numbering { span }

const no_limit = Int.max_value()

fn entries_in(contents: [u8]) -> List<Entry> { entries(contents, Set(), Ledger()) }

fn read(text: [u8], max_boxes: BoxCount = no_limit) -> Accession {
  Entry { line_number: 1, text }.accession(max_boxes)
}

test "blank lines and comments are skipped, but counted" {
  found = entries_in("\u{feff}# Tuesday\r\nMS-12 40\r\n\r\n  # later\n\tSOC-3   2")
  expect found.map(entry => entry.line_number) == [2, 5]
  expect found[0].accession(no_limit) == Accession { collection: "MS-12", count: 40 }
  expect found[1].accession(no_limit) == Accession { collection: "SOC-3", count: 2 }
}

test "a queue whose lines end in CR alone is refused, even if it starts with a comment" {
  found = entries_in(each("# Tuesday\rMS-12 40\rSOC-3 1\r", "MS-12 40\rSOC-3 1\r"))
  expect found.size == 1
  expect found[0].accession(no_limit) fails :lone_return
}

test "a line that starts with # is an entry just if its first word is a code that either file has" {
  var kept = Ledger()
  for code in ["#14", "#"] {
    kept.note(code, ledger.IssuedLine { boxes: span(0, 0), number: none })
  }

  declared = Set.of([Text("#12"), "#", "#Café", "13"])
  text =
    concat([" #12\t3\n#14 1\n#12\n#Caf", [0xe9], " 1\n#13 1\n# 12 3\n#\n#123 1\n##12 1\n#12, 3"])
  expect entries(text, declared, kept).map(entry => entry.line_number) == [1, 2, 3, 4]
}

test "an empty queue has no entries" { expect entries_in("").is_empty() }

test "zero boxes are refused" { expect read(each("MS-12 0", "MS-12 000")) fails :zero_boxes }

test "a line that can't be understood is refused" {
  expect read(each("MS-12", "MS 12 40 2027.014", "MS-12 4 2027.014 gift")) fails :wrong_shape
  expect read(each("MS 12 40", "MS-12 4 0")) fails :not_an_accession_number
  expect read(each("MS-12 -3", "MS-12 1.5", "MS-12 forty", "MS-12 1,000")) fails :not_a_count
  expect read("MS-12 9223372036854775808") fails :over_limit(_)
  expect read(concat(["MS-", [0xe9], " 1"])) fails :not_utf8
}

test "an accession number is read as it was written" {
  number = each("2027.014", "A27/16", "a-1", "1/2", "2027-01-07", "Acc.2027/14-b")
  expect read("MS-12 40\t{number}") == Accession { collection: "MS-12", count: 40, number }
}

test "a third word that isn't an accession number is refused" {
  word = each("boxes", "000", "n.d.", "A27", "-", "2027_014", "[2027.014]", "é.1", "#1.2", "1.2,")
  expect read("MS-12 40 {word}") fails :not_an_accession_number
}

test "an accession number with a mark at either end, or two in a row, is refused" {
  word = each("-0", "1.", "--2nd", "2027.014--gift", "/2027.014", "2027./14")
  expect read("MS-12 40 {word}") fails :not_an_accession_number
}

test "a remark follows the count, or the accession number" {
  expect read("SOC-3 1 -- found in the boathouse")
    == Accession { collection: "SOC-3", count: 1, remark: "found in the boathouse" }
  expect read("MS-12 40 2027.014 -- gift")
    == Accession { collection: "MS-12", count: 40, number: "2027.014", remark: "gift" }
}

test "a remark is read as it was typed" {
  remark = each("don de la Société, bay 4", "# 3", "--", "-- a -- b", "27.1", "a\u{a0}\u{b}\u{c}b")
  expect read("MS-12 2 {each("", "27.1")} -- {remark}").remark == remark
}

test "a remark's spaces and tabs are tidied" {
  expect read("MS-12\t2\t--\t bay 4  -- \t shelf\t# 3 \t").remark == "bay 4 -- shelf # 3"
}

test "a -- with nothing after it is refused" {
  expect read(each("MS-12 2 --", "MS-12 2 2027.020 -- \t")) fails :empty_remark
}

test "only the word --, just after the count or the accession number, starts a remark" {
  expect read(
    each("MS-12 2 gift of the family", "MS-12 2 27.1 my -- gift", "MS-12 2 --- gift")
  ) fails :wrong_shape
  expect read(each("MS-12 2 --gift", "MS-12 2 boxes -- gift")) fails :not_an_accession_number
  expect read(each("MS-12 -- 2", "MS-12 -- 2 -- gift")) fails :not_a_count
  expect read("-- 2") == Accession { collection: "--", count: 2 }
}

type Typed = digit | letter | dot | dash | slash
type ShortWord = List<Typed> where 1 <= it.size <= 6

fn spell(word: ShortWord) -> Text {
  word.map(key => ["2", "a", ".", "-", "/"][Int(key)]).join("")
}

test "spaces left out around -- never change a line's accession" (remark: ShortWord) {
  number = each("", "27.1")
  entry = "MS-12 2 {number}{each("", " ")}--{each("", " ")}{spell(remark)}"
  accession = read(entry) catch _ { return }
  expect (accession.number else "") == number and accession.remark == spell(remark)
}

test "a remark can't pass for the accession number of a line that has none" {
  remark = each("[27.1]", "[c.1962]", "\u{b}[27.1]")
    + each("", " second part", "\tx", "\u{c}x", ", part 2", "]")
  expect read("MS-12 2 -- {remark}") fails :remark_passes_for_a_number
  expect read("MS-12 2 27.2 -- {remark}").number == "27.2"
}

test "brackets that can't pass for an accession number are part of the remark" {
  remark = each("[sic] gift", "[1962]", "[]", "see [27.1]", "[27.1.]", "[27.1 too]", "\u{b}")
  expect read("MS-12 2 -- {remark}").remark == remark
}

test "any count is read as it was written" (count: BoxCount) {
  expect read("MS-12 {count}").count == count
}

test "a count is accepted up to the limit" (limit: BoxCount) {
  expect read("MS-12 {limit}", limit).count == limit
  expect read("MS-12 {i128(limit) + 1}", limit) fails :over_limit(_)
}

test "a damaged entry doesn't disturb the next one" (damage: List<u8>) {
  found = entries_in(concat(["MS-", damage, " 4\nSOC-3 2"]))
  for entry in found {
    _ = entry.accession(no_limit) catch _ {}
  }

  last = found[found.size - 1]
  expect last.line_number == 2 + damage.count(byte => byte == '\n')
  expect last.accession(no_limit) == Accession { collection: "SOC-3", count: 2 }
}
