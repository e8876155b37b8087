test "an accession's remark may be cut short just if it stops before the closing bracket" {
  whole = full_remark("27.1", each(none, "gift"))
  left = whole[..each(0..=whole.size)]
  expect may_be_cut_short(left, "27.1") == not left.has(']')
}

test "a remark that was cut short is recognized however it's spaced" {
  expect may_be_cut_short("accrual{each("\t", "  ", "\u{b}\u{c}")}[27 ", "27.1")
}

test "an unrelated remark isn't taken for an accession's that was cut short" {
  expect not may_be_cut_short(
    each("gift", "accrual [27.2]", "accrual [27.10", "accrual\u{a0}"),
    "27.1",
  )
}
