// Each marker's tendency toward harshness.
//
// Markers are compared only on answers that two of them have marked. An average over everything
// that each marked would blame a marker for drawing a hard question or weak students.
import ./answer { Answer, Marking }
import ./marks { Mark, Marks }

pub type Percent = Decimal(1)

// Of the answers that a marker has `marked`, someone else marked `compared`, and `firsts` of those
// had this marker's mark first. The compared answers were worth `available` in all, and this marker
// gave them `withheld` less than the others did. `questions` are those on which they've given a
// mark.
pub data Record {
  questions: Set<Size> = Set(),
  marked: Int = 0,
  compared: Int = 0,
  firsts: Int = 0,
  available: Marks = 0,
  withheld: Marks = 0,
}

// The share of the available marks that were withheld. It's negative for a lenient marker, and none
// if there's nothing to compare.
pub fn Record.harshness(self) -> Percent? {
  if @compared == 0 { return none }
  Percent.from_ratio(100 * @withheld.units, @available.units, :half_even)
    else panic("a question is worth something, and nobody withholds more than that")
}

// Answers are chosen for a second marking by their first mark, so a marker who is nearly always
// first, or nearly always second, is compared on a slanted sample.
pub fn Record.is_one_sided(self) -> Bool { 4 * @firsts > 3 * @compared or 4 * @firsts < @compared }

// Counts an answer's marks in the records of those who gave them.
pub fn count_marks(edit records: Map<Text, Record>, answer: Answer, question: Size, out_of: Mark) {
  for marking in answer.markings() {
    edit record = records.get_or_insert(marking.marker, Record {})
    record.marked += 1
    record.questions.add(question)
  }

  if answer.pair() is some((first, second)) {
    compare(edit records, first, second, out_of)
    compare(edit records, second, first, out_of)
    records.get_or_insert(first.marker, Record {}).firsts += 1
  }
}

fn compare(edit records: Map<Text, Record>, own: Marking, other: Marking, out_of: Mark) {
  edit record = records.get_or_insert(own.marker, Record {})
  record.compared += 1
  record.available += out_of
  record.withheld += other.mark - own.mark
}
