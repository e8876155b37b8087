// Decides which numbers an accrual's boxes take.

pub type BoxNumber = Int where it >= 0
pub type BoxCount = Int where it >= 1

// A run of consecutive box numbers, which includes both of its ends.
pub data Span { first: BoxNumber, last: BoxNumber } where first <= last

pub Span is Shown {
  fn text(self) -> Text {
    if @first == @last { "box {@first}" } else { "boxes {@first}-{@last}" }
  }
}

pub spec fn shares_a_number(a: Span, b: Span) -> Bool { a.first <= b.last and b.first <= a.last }

pub spec fn has_box(spans: [Span], box: Int) -> Bool {
  any span in spans { span.first <= box <= span.last }
}

// Reads 41-80, or 41 alone.
pub fn parse_span(word: [u8]) -> Span? {
  (from, to) = word.cut('-')
  first = try from.parse_digits(10)
  last = try (to else from).parse_digits(10)
  if first > last { return none }
  Span { first, last }
}

pub fn Span.overlaps(self, other: Span) -> Bool {
  claim result == shares_a_number(self, other)

  max(@first, other.first) <= min(@last, other.last)
}

// Returns the runs of this span's numbers that none of the others has, in order.
pub fn Span.without(self, others: [Span]) -> List<Span> {
  claim every box: Int {
    has_box(result, box) == (@first <= box <= @last and not has_box(others, box))
  }

  var left = List<Span>(), next = @first
  sorted = others.sorted_by(span => span.first)
  for at, other in sorted {
    invariant @first <= next <= @last
    invariant every done in sorted[..at] { done.last < next or done.first > @last }
    invariant every box: Int {
      has_box(left, box) == (@first <= box < next and not has_box(sorted, box))
    }

    if other.last < next or other.first > @last { continue }
    if other.first > next { left.push(Span { first: next, last: other.first - 1 }) }
    if other.last >= @last { return left }
    next = other.last + 1
  }

  left.push(Span { first: next, last: @last })
  left
}

// What the register says about one collection. A withdrawn number still counts as issued.
pub data Numbers { issued: List<Span>, withdrawn: List<Span> }

// Returns 0 if there are no spans, so that a collection's first box is number 1.
pub fn highest(spans: [Span]) -> BoxNumber {
  claim every span in spans { span.last <= result }
  claim result == 0 or any span in spans { span.last == result }

  spans.map(span => span.last).max() else 0
}

pub fn Numbers.is_consistent(self) -> Bool {
  // The register's answers are held to this, so it mustn't turn down a good one either.
  claim result == every gone in @withdrawn {
    gone.last == 0 or any span in @issued { span.last >= gone.last }
  }

  highest(@issued) >= highest(@withdrawn)
}

// Returns none if the numbers would be too large for an Int.
pub fn Numbers.next_boxes(self, count: BoxCount) -> Span? {
  proved require @is_consistent()

  claim (result is none) == (highest(@issued) + count > Int.max_value())
  claim if result is some(boxes) {
    boxes.first == highest(@issued) + 1 and boxes.last - boxes.first + 1 == count
  }

  // No new box has the number of one that's on the shelves, or that once was.
  claim if result is some(boxes) {
    (every span in @issued { not shares_a_number(boxes, span) })
      and (every span in @withdrawn { not shares_a_number(boxes, span) })
  }

  previous = highest(@issued)
  last = try previous.checked_add(count)
  Span { first: previous + 1, last }
}
