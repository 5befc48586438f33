fn by(marker: Str, mark: Mark) -> Marking { Marking { marker, mark } }

fn harshness_of(marker: Str, answers: [(Answer, Mark)]) -> Percent? {
  var records = Map<Text, Record>()
  for at, (each_answer, out_of) in answers { count_marks(edit records, each_answer, at, out_of) }
  (try records.get(marker)).harshness()
}

test "harshness is the share of the marks withheld, whether as first or second marker" {
  answers: List<(Answer, Mark)> = [
    (:twice(by("asha", 4), by("bela", 6)), 10),
    (:twice(by("chen", 15), by("asha", 14)), 20),
  ]
  expect harshness_of("asha", answers) == 10
  expect harshness_of("bela", answers) == -20
  expect harshness_of("chen", answers) == -5
}

test "low marks for weak answers aren't harsh" {
  answers: List<(Answer, Mark)> = [
    (:once(by("asha", 0)), 10),
    (:twice(by("asha", 1), by("bela", 1)), 10),
    (:once(by("chen", 0)), 10),
  ]
  expect harshness_of("asha", answers) == 0
  expect harshness_of("chen", answers) is none
}
