import ./numbering { span }

fn in_register(boxes: Span) -> AccessionLine { AccessionLine { boxes, date: "n.d." } }

fn agreed(registered: [Span], issued: [(Span, Text?)]) -> Span? {
  lines = issued.map(((boxes, number)) => IssuedLine { boxes, number })
  standing: Standing = if registered.is_empty() {
    :absent
  } else {
    :recorded(registered.map(in_register), none)
  }

  agreed_line("27.1", standing, lines)?.boxes
}

test "an accession that neither file has is new" {
  expect agreed([], [(span(1, 2), "27.10"), (span(3, 4), none)]) is none
}

test "lines with the same accession and boxes count as one" {
  boxes = span(3, 4)
  expect agreed([boxes], []) == boxes
  expect agreed([boxes, boxes], [(boxes, "27.1"), (boxes, "27.1")]) == boxes
}

test "issued.txt can't be alone in having an accession" {
  expect agreed([], [(span(3, 4), "27.1")]) fails :only_in_issued(Span { first: 3, last: 4 })
}

test "no two lines can give an accession different boxes" {
  (boxes, other) = (span(3, 4), each(span(3, 3), span(2, 4), span(5, 6)))
  expect agreed([boxes, boxes, other], []) fails :two_sets(..)
  expect agreed([boxes], [(other, "27.1")]) fails :two_sets(..)
  expect agreed([boxes], [(boxes, "27.1"), (other, "27.1")]) fails :two_sets(..)
}

test "none of an accession's boxes can be on another line of issued.txt" {
  boxes = span(3, 5)
  number: Text? = each(none, "27.10")
  other = each(span(1, 3), span(4, 4), span(5, 9), span(1, 9), boxes)
  expect agreed([boxes], [(boxes, "27.1"), (other, number)]) fails :overlap(:issued, _, _)
  expect agreed([boxes], [(span(1, 2), number), (span(6, 9), number)]) == boxes
}

test "an overlap in the register is reported, unless issued.txt has one too" {
  standing: Standing = :recorded([in_register(span(3, 5))], span(1, 3))
  by_hand = IssuedLine { boxes: span(5, 9), number: none }
  expect agreed_line("27.1", standing, []) fails :overlap(:register, _, Span { first: 1, last: 3 })
  expect agreed_line("27.1", standing, [by_hand]) fails :overlap(:issued, _, _)
}
