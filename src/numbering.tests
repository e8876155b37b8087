pub fn span(first: BoxNumber, last: BoxNumber) -> Span { Span { first, last } }

fn issued(take spans: List<Span>) -> Numbers { Numbers { issued: spans, withdrawn: [] } }

test "a collection with no boxes starts at 1" { expect issued([]).next_boxes(3) == span(1, 3) }

test "gaps aren't filled, whatever order the spans are in" {
  expect issued([span(30, 40), span(1, 10)]).next_boxes(1) == span(41, 41)
}

test "withdrawn numbers aren't used again" {
  numbers = Numbers { issued: [span(1, 40)], withdrawn: [span(39, 40)] }
  expect numbers.next_boxes(40) == span(41, 80)
}

test "numbers never wrap around" {
  largest = Int.max_value()
  expect issued([span(1, largest - 1)]).next_boxes(1) == span(largest, largest)
  expect issued([span(1, largest - 1)]).next_boxes(2) is none
}

test "a withdrawn number can't be above the highest that was issued" {
  expect Numbers { issued: [span(1, 5)], withdrawn: [span(5, 5)] }.is_consistent()
  expect not Numbers { issued: [span(1, 5)], withdrawn: [span(6, 6)] }.is_consistent()
}

test "a span is cut around others, in any order" {
  others = [span(9, 20), span(4, 5), span(0, 1), span(5, 6), span(30, 40)]
  expect span(1, 10).without(others) == [span(2, 3), span(7, 8)]
  expect span(1, 10).without([]) == [span(1, 10)]
  expect span(1, 10).without([span(1, Int.max_value())]) == []
}

expect "{span(7, 7)}" == "box 7"
expect "{span(7, 9)}" == "boxes 7-9"
