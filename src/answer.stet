// How far the marking of one answer has come, and what the answer is worth.
import ./marks { Mark, Marks, hundredths_per_half }

pub data Marking { marker: Text, mark: Mark }

pub type Reason = Text
  where not it.is_blank() and it.size <= 500, "must be 1 to 500 bytes, and not blank"

// The head teacher's word on what an answer is worth.
pub data Ruling { mark: Mark, reason: Reason }

// The marks that an answer had when it was first ruled on, and its rulings, oldest first.
pub data Ruled { markings: List<Marking>, rulings: List<Ruling> } where rulings.size > 0

fn Ruled.latest(self) -> Mark { @rulings[@rulings.size - 1].mark }

// An answer is `blank` if the student didn't attempt the question.
pub type Answer = blank | unmarked | once(Marking) | twice(Marking, Marking) | ruled(Ruled)

pub fn Answer.markings(self) -> List<Marking> {
  match self {
    :blank | :unmarked => []
    :once(first) => [first]
    :twice(first, second) => [first, second]
    :ruled(ruled) => ruled.markings
  }
}

// The answer's two marks, if it has two. A ruling doesn't change them.
pub fn Answer.pair(self) -> (Marking, Marking)? {
  match self {
    :twice(first, second) | :ruled(Ruled { markings: [first, second], .. }) => (first, second)
    :blank | :unmarked | :once(_) | :ruled(_) => none
  }
}

pub fn Answer.rulings(self) -> List<Ruling> {
  if self is :ruled(ruled) { ruled.rulings } else { [] }
}

// Whether none of the answer's marks or rulings is above `out_of`.
pub fn Answer.is_within(self, out_of: Mark) -> Bool {
  match self {
    :blank | :unmarked => true
    :once(first) => first.mark <= out_of
    :twice(first, second) => max(first.mark, second.mark) <= out_of
    :ruled(ruled) =>
      ruled.markings.all(it => it.mark <= out_of) and ruled.rulings.all(it => it.mark <= out_of)
  }
}

// Whether this marker could give the answer its next mark.
pub fn Answer.is_open_to(self, marker: Str) -> Bool {
  match self {
    :unmarked => true
    :once(first) => first.marker != marker
    :blank | :twice(_, _) | :ruled(_) => false
  }
}

// Returns none if the answer can't take this marking.
pub fn Answer.with_marking(self, marking: Marking) -> Answer? {
  claim if result is some(marked) { marked.markings() == @markings() + [marking] }
  claim if result is some(:twice(first, second)) { first.marker != second.marker }

  if not @is_open_to(marking.marker) { return none }
  if self is :once(first) { :twice(first, marking) } else { :once(marking) }
}

// Returns none if the student didn't attempt the question.
pub fn Answer.with_ruling(self, ruling: Ruling) -> Answer? {
  claim (result is none) == (self is :blank)
  claim if result is some(ruled) {
    ruled.markings() == @markings() and ruled.rulings() == @rulings() + [ruling]
  }

  // The ruling is its score, with no range, and no marker can give it another.
  claim if result is some(ruled) {
    (every out_of: Mark {
      every margin: Mark {
        every score: Marks {
          ruled.could_score(score, out_of, margin) == (score == ruling.mark)
        }
      }
    }) and every marker: Text { not ruled.is_open_to(marker) }
  }

  if self is :blank { return none }
  :ruled(Ruled { markings: @markings(), rulings: @rulings() + [ruling] })
}

// Whether this is the answer's score by its latest ruling, or else by the marks that it has.
pub spec fn Answer.has_score(self, score: Marks) -> Bool {
  match self {
    :unmarked => false
    :blank => score == 0
    :once(first) => score.units == first.mark.units
    :twice(first, second) => 2 * score.units == first.mark.units + second.mark.units
    :ruled(ruled) => ruled.rulings.last() is some(latest) and score.units == latest.mark.units
  }
}

// Whether the answer could end up with this score. If it has one mark, the second that would bring
// the average to it has to be on the question's scale, and within the margin of the first.
pub spec fn Answer.could_score(self, score: Marks, out_of: Mark, margin: Mark) -> Bool {
  :once(first) = self else return @has_score(score)
  second = 2 * score.units - first.mark.units
  0 <= second <= out_of.units and -margin.units <= second - first.mark.units <= margin.units
}

// What the answer adds to a total that counts it. Returns none until it has been marked.
pub fn Answer.score(self) -> Marks? {
  claim if result is some(score) { @has_score(score) } else { self is :unmarked }

  match self {
    :unmarked => none
    :blank => 0
    :once(first) => first.mark
    :twice(first, second) => average(first.mark, second.mark)
    :ruled(ruled) => ruled.latest()
  }
}

// This is exact for whole and half marks.
fn average(a: Marks, b: Marks) -> Marks { (a + b).div(2, :down) }

// Whether the answer has two marks, which are this many half marks apart. With a marker, one of the
// two has to be theirs.
pub spec fn Answer.has_gap(self, marker: Str?, halves: Int) -> Bool {
  @markings() is [first, second]
    and (first.mark.units - second.mark.units).abs() == hundredths_per_half * halves
    and if marker is some(own) { own == first.marker or own == second.marker }
}

// An answer's score, and the lowest and highest that a second marking is expected to make it.
pub data Estimate { low: Marks, score: Marks, high: Marks } where low <= score <= high

// `margin` is how far a second mark is expected to be from the first, at most.
pub fn Answer.estimate(self, out_of: Mark, margin: Mark) -> Estimate? {
  claim if result is some(estimate) { @has_score(estimate.score) } else { self is :unmarked }
  claim if result is some(estimate) {
    every later: Marks {
      @could_score(later, out_of, margin) == (estimate.low <= later <= estimate.high)
    }
  }

  score = try @score()
  :once(first) = self else return Estimate { low: score, score, high: score }
  harshest = max(first.mark - margin, 0)
  kindest = min(first.mark + margin, out_of)
  Estimate { low: average(score, harshest), score, high: average(score, kindest) }
}

// Any second mark within the margin leaves the answer's score inside its estimate. The claims on
// `estimate` go by `could_score`, so they'd still hold if that were wrong in the same way. This one
// goes by the score that a real second mark gives.
pub proof fn estimate_covers(first: Marking, second: Marking, out_of: Mark, margin: Mark) {
  require first.mark <= out_of, second.mark <= out_of
  require first.mark - margin <= second.mark <= first.mark + margin
  claim Answer.twice(first, second).score() is some(score)
    and score.units * 2 == first.mark.units + second.mark.units
    and Answer.once(first).estimate(out_of, margin) is some(expected)
    and expected.low <= score <= expected.high
}
