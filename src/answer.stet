// How far the marking of one answer has come, and what the answer is worth.
import ./marks { Mark, Marks }

pub data Marking { marker: Text, mark: Mark }

// An answer is `blank` if the student didn't attempt the question.
pub type Answer = blank | unmarked | once(Marking) | twice(Marking, Marking)

pub fn Answer.markings(self) -> List<Marking> {
  match self {
    :blank | :unmarked => []
    :once(first) => [first]
    :twice(first, second) => [first, second]
  }
}

// Whether none of the answer's marks is above `out_of`.
pub fn Answer.is_within(self, out_of: Mark) -> Bool {
  match self {
    :blank | :unmarked => true
    :once(first) => first.mark <= out_of
    :twice(first, second) => max(first.mark, second.mark) <= out_of
  }
}

// Whether this marker could give the answer its next mark.
pub fn Answer.is_open_to(self, marker: Str) -> Bool {
  match self {
    :unmarked => true
    :once(first) => first.marker != marker
    :blank | :twice(_, _) => false
  }
}

// Returns none if the answer can't take this marking.
pub fn Answer.with_marking(self, marking: Marking) -> Answer? {
  claim if result is some(marked) { marked.markings() == @markings() + [marking] }
  claim if result is some(:twice(first, second)) { first.marker != second.marker }

  if not @is_open_to(marking.marker) { return none }
  if self is :once(first) { :twice(first, marking) } else { :once(marking) }
}

// Whether this is the answer's score by the marks that it has been given.
pub spec fn Answer.has_score(self, score: Marks) -> Bool {
  match self {
    :unmarked => false
    :blank => score == 0
    :once(first) => score.units == first.mark.units
    :twice(first, second) => 2 * score.units == first.mark.units + second.mark.units
  }
}

// Whether the answer could end up with this score. If it has one mark, the second that would bring
// the average to it has to be on the question's scale, and within the margin of the first.
pub spec fn Answer.could_score(self, score: Marks, out_of: Mark, margin: Mark) -> Bool {
  :once(first) = self else return @has_score(score)
  second = 2 * score.units - first.mark.units
  0 <= second <= out_of.units and -margin.units <= second - first.mark.units <= margin.units
}

// What the answer adds to a total that counts it. Returns none until it has been marked.
pub fn Answer.score(self) -> Marks? {
  claim if result is some(score) { @has_score(score) } else { self is :unmarked }

  match self {
    :unmarked => none
    :blank => 0
    :once(first) => first.mark
    :twice(first, second) => average(first.mark, second.mark)
  }
}

// This is exact for whole and half marks.
fn average(a: Marks, b: Marks) -> Marks { (a + b).div(2, :down) }

// Whether the answer has two marks, which are this many half marks apart. With a marker, one of the
// two has to be theirs.
pub spec fn Answer.has_gap(self, marker: Str?, halves: Int) -> Bool {
  self is :twice(first, second)
    and (first.mark.units - second.mark.units).abs() == 50 * halves
    and if marker is some(own) { own == first.marker or own == second.marker }
}

// An answer's score, and the lowest and highest that a second marking is expected to make it.
pub data Estimate { low: Marks, score: Marks, high: Marks } where low <= score <= high

// `margin` is how far a second mark is expected to be from the first, at most.
pub fn Answer.estimate(self, out_of: Mark, margin: Mark) -> Estimate? {
  claim if result is some(estimate) { @has_score(estimate.score) } else { self is :unmarked }
  claim if result is some(estimate) {
    every later: Marks {
      @could_score(later, out_of, margin) == (estimate.low <= later <= estimate.high)
    }
  }

  score = try @score()
  :once(first) = self else return Estimate { low: score, score, high: score }
  harshest = max(first.mark - margin, 0)
  kindest = min(first.mark + margin, out_of)
  Estimate { low: average(score, harshest), score, high: average(score, kindest) }
}

// Any second mark within the margin leaves the answer's score inside its estimate.
pub proof fn estimate_covers(first: Marking, second: Marking, out_of: Mark, margin: Mark) {
  require first.mark <= out_of, second.mark <= out_of
  require first.mark - margin <= second.mark <= first.mark + margin
  claim Answer.twice(first, second).score() is some(score)
    and score.units * 2 == first.mark.units + second.mark.units
    and Answer.once(first).estimate(out_of, margin) is some(expected)
    and expected.low <= score <= expected.high
}
