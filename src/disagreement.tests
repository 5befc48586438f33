test "until 19 pairs have been seen, a second mark could be anything" {
  expect margin([], 10) == 10
  expect margin([18], 10) == 10
  expect margin([19], 10) == 0
}

test "one gap in twenty may be wider than the margin" {
  expect margin([10, 8, 0, 1], 10) == 1.5
  expect margin([10, 27, 0, 1], 10) == 1.5
  expect margin([10, 28, 0, 1], 10) == 0.5
}

test "the margin is the gap at the 95% rank" (drawn: [u8; 8]) {
  counts = drawn.map<Size>(count => count % 16)
  var gaps = List<Int>()
  for gap, count in counts { gaps.grow_by(count, gap) }

  rank = ((gaps.size + 1) * 95).ceil_div(100)
  expect margin(counts, 10) == half_mark * (gaps.get(rank - 1) else 20)
}
