// Where a student stands, and which second markings could change that.
part proofs/placement

import ./answer { Estimate }
import ./choice
import ./classes { Classes, class_of }
import ./marks { Marks }
import ./paper { Paper }

// One way for a student's second markings to turn out. Only claims use it.
pub data Outcome { scores: List<Marks>, total: Marks }

pub spec fn Outcome.is_possible(self, paper: Paper, estimates: [Estimate]) -> Bool {
  are_within(@scores, estimates) and paper.rule.is_best_total(@scores, @total)
}

pub spec fn are_within(scores: [Marks], estimates: [Estimate]) -> Bool {
  scores.size == estimates.size
    and every at in 0..scores.size { estimates[at].low <= scores[at] <= estimates[at].high }
}

// A student's total, and the range around it. They're settled if all of that is in one class.
pub data Standing { low: Marks, total: Marks, high: Marks, class: Size, is_settled: Bool }

// The best combination is chosen afresh for each end of the range, since an answer that doesn't
// count now might after a second marking.
pub fn standing(paper: Paper, estimates: [Estimate]) -> Standing {
  claim paper.rule.is_best_total(estimates.map(it => it.low), result.low)
  claim paper.rule.is_best_total(estimates.map(it => it.score), result.total)
  claim paper.rule.is_best_total(estimates.map(it => it.high), result.high)
  claim result.class == class_of(paper.classes, result.total)
  claim result.is_settled == every at in 1..paper.classes.size {
    not (result.low < paper.classes[at].from <= result.high)
  }

  // No second marking within the margins could move a settled student to another class.
  claim every outcome: Outcome {
    if result.is_settled and outcome.is_possible(paper, estimates) {
      class_of(paper.classes, outcome.total) == result.class
    }
  }

  low = paper.rule.total(estimates.map(it => it.low))
  total = paper.rule.total(estimates.map(it => it.score))
  high = paper.rule.total(estimates.map(it => it.high))
  proof range_decides(paper, estimates, low, total, high)
  Standing {
    low,
    total,
    high,
    class: class_of(paper.classes, total),
    is_settled: class_of(paper.classes, low) == class_of(paper.classes, high),
  }
}

// A settled student can go back to second marking if markers turn out to disagree more than they
// had. A final placement never changes.
pub type Status = first_marking | second_marking | settled | final

// `stands` is none until every answer has its first mark.
pub fn status(stands: Standing?, is_exam_final: Bool) -> Status {
  claim (result is :final) == (is_exam_final and stands is some(it) and it.is_settled)

  known = stands else return :first_marking
  if not known.is_settled { :second_marking } else if is_exam_final { :final } else { :settled }
}

// Two possible outcomes differ only in this question's score, and put the student in different
// classes.
pub spec fn could_change_class(paper: Paper, estimates: [Estimate], at: Int) -> Bool {
  any a: Outcome {
    any b: Outcome {
      a.is_possible(paper, estimates)
        and b.is_possible(paper, estimates)
        and differ_only_at(a.scores, b.scores, at)
        and class_of(paper.classes, a.total) != class_of(paper.classes, b.total)
    }
  }
}

pub spec fn differ_only_at(a: [Marks], b: [Marks], at: Int) -> Bool {
  a.size == b.size and every i in 0..a.size { i == at or a[i] == b[i] }
}

// The questions whose answers should be marked again. If their second markers agree with the first,
// the student will be settled, and none of them could be left out. If they don't agree, a later
// call may order others.
pub fn second_markings(paper: Paper, estimates: [Estimate]) -> List<Size> {
  claim result.is_empty() == standing(paper, estimates).is_settled
  claim every at in result { could_change_class(paper, estimates, at) }

  stands = standing(paper, estimates)
  if stands.is_settled { return [] }

  // Start as if every score had been confirmed, and put the doubt back one answer at a time. An
  // answer is needed if its doubt takes the range out of the class. The least doubtful go first, so
  // that the markings are spent where each removes the most.
  var lows = estimates.map(it => it.score), highs = estimates.map(it => it.score)
  var needed = List<Size>()
  order = estimates.sorted_indexes((a, b) => a.high - a.low < b.high - b.low)
  spec var lowest = stands.total
  spec var highest = stands.total
  for done, at in order {
    invariant are_within(lows, estimates) and are_within(highs, estimates)
    invariant paper.rule.is_best_total(lows, lowest)
      and class_of(paper.classes, lowest) == stands.class
    invariant paper.rule.is_best_total(highs, highest)
      and class_of(paper.classes, highest) == stands.class
    invariant every question in needed { could_change_class(paper, estimates, question) }
    invariant if needed.is_empty() {
      every i in 0..done {
        lows[order[i]] == estimates[order[i]].low and highs[order[i]] == estimates[order[i]].high
      }
    }

    Estimate { low, high, .. } = estimates[at]
    if low == high { continue }

    spec (lows_before, highs_before) = (lows, highs)
    (was_low, was_high) = (replace(edit lows[at], low), replace(edit highs[at], high))
    (low_total, high_total) = (paper.rule.total(lows), paper.rule.total(highs))
    if class_of(paper.classes, low_total) == stands.class
        and class_of(paper.classes, high_total) == stands.class {
      spec lowest = low_total
      spec highest = high_total
      continue
    }

    proof changes_class(
      paper,
      estimates,
      at,
      Outcome { scores: lows_before, total: lowest },
      Outcome { scores: lows, total: low_total },
    )
    proof changes_class(
      paper,
      estimates,
      at,
      Outcome { scores: highs_before, total: highest },
      Outcome { scores: highs, total: high_total },
    )
    lows[at] = was_low
    highs[at] = was_high
    prove lows == lows_before and highs == highs_before
    needed.push(at)
  }

  prove if needed.is_empty() {
    every i in 0..estimates.size {
      lows[i] == estimates[i].low and highs[i] == estimates[i].high
    }
  }

  prove if needed.is_empty() { lowest == stands.low and highest == stands.high } by {
    prove lows == estimates.map(it => it.low) and highs == estimates.map(it => it.high)
    choice.total_rises(paper.rule, lows, lows, lowest, stands.low)
    choice.total_rises(paper.rule, lows, lows, stands.low, lowest)
    choice.total_rises(paper.rule, highs, highs, highest, stands.high)
    choice.total_rises(paper.rule, highs, highs, stands.high, highest)
  }

  needed
}

// Whether `second_markings` has this question. A search asks that of thousands of students, so it
// first tries a much quicker test: an answer isn't needed if confirming the more doubtful ones
// would settle the student.
pub fn is_ordered(paper: Paper, estimates: [Estimate], at: Size) -> Bool {
  claim if result { could_change_class(paper, estimates, at) }

  doubt = estimates[at].high - estimates[at].low
  confirmed = estimates.map(it => {
    if it.high - it.low > doubt { Estimate { ..it, low: it.score, high: it.score } } else { it }
  })

  not standing(paper, confirmed).is_settled and second_markings(paper, estimates).has(at)
}
