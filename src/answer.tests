fn by(marker: Str, mark: Mark) -> Marking { Marking { marker, mark } }

test "an answer takes two marks, from different markers" {
  first = by("asha", 7)
  expect Answer.unmarked.with_marking(first) == :once(first)
  expect Answer.once(first).with_marking(by("asha", 6)) is none
  expect Answer.once(first).with_marking(by("bela", 6)) == :twice(first, by("bela", 6))
  expect Answer.twice(first, by("bela", 6)).with_marking(by("chen", 5)) is none
  expect Answer.blank.with_marking(first) is none
}

test "two marks are averaged, and leave no doubt" {
  answer = Answer.twice(by("asha", 7), by("bela", 5.5))
  expect answer.estimate(10, 3) == Estimate { low: 6.25, score: 6.25, high: 6.25 }
}

test "one mark may move by half the margin, but a second mark stays on the scale" {
  expect Answer.once(by("asha", 5)).estimate(10, 3) == Estimate { low: 3.5, score: 5, high: 6.5 }
  expect Answer.once(by("asha", 9)).estimate(10, 3) == Estimate { low: 7.5, score: 9, high: 9.5 }
  expect Answer.once(by("asha", 0)).estimate(10, 3) == Estimate { low: 0, score: 0, high: 1.5 }
}

test "a blank answer is worth nothing, and an unmarked one isn't known" {
  expect Answer.blank.estimate(10, 3) == Estimate { low: 0, score: 0, high: 0 }
  expect Answer.unmarked.estimate(10, 3) is none
}
