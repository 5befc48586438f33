// Where a student stands, and which second markings could change that.
import ./answer { Estimate }
import ./classes { class_of }
import ./marks { Marks }
import ./paper { Paper }

// A student's total, and the range around it. They're settled if all of that is in one class.
pub data Standing { low: Marks, total: Marks, high: Marks, class: Size, is_settled: Bool }

// The best combination is chosen afresh for each end of the range, since an answer that doesn't
// count now might after a second marking.
pub fn standing(paper: Paper, estimates: [Estimate]) -> Standing {
  low = paper.rule.total(estimates.map(it => it.low))
  total = paper.rule.total(estimates.map(it => it.score))
  high = paper.rule.total(estimates.map(it => it.high))
  Standing {
    low,
    total,
    high,
    class: class_of(paper.classes, total),
    is_settled: class_of(paper.classes, low) == class_of(paper.classes, high),
  }
}

// A settled student can go back to second marking if markers turn out to disagree more than they
// had. A final placement never changes.
pub type Status = first_marking | second_marking | settled | final

// `stands` is none until every answer has its first mark.
pub fn status(stands: Standing?, is_exam_final: Bool) -> Status {
  known = stands else return :first_marking
  if not known.is_settled { :second_marking } else if is_exam_final { :final } else { :settled }
}

// The questions whose answers should be marked again. If their second markers agree with the first,
// the student will be settled, and none of them could be left out. If they don't agree, a later
// call may order others.
pub fn second_markings(paper: Paper, estimates: [Estimate]) -> List<Size> {
  if standing(paper, estimates).is_settled { return [] }

  // Start as if every score had been confirmed, and put the doubt back one answer at a time. An
  // answer is needed if its doubt takes the range over a boundary. The least doubtful go first, so
  // that the markings are spent where each removes the most.
  var lows = estimates.map(it => it.score), highs = estimates.map(it => it.score)
  var needed = List<Size>()
  for at in least_doubtful_first(estimates) {
    Estimate { low, score, high } = estimates[at]
    if low == high { continue }
    lows[at] = low
    highs[at] = high
    if class_for(paper, lows) != class_for(paper, highs) {
      lows[at] = score
      highs[at] = score
      needed.push(at)
    }
  }

  needed
}

fn least_doubtful_first(estimates: [Estimate]) -> List<Size> {
  var order = List.filled_by<Size>(estimates.size, at => at)
  order.sort_by(at => estimates[at].high - estimates[at].low)
  order
}

fn class_for(paper: Paper, scores: [Marks]) -> Size {
  class_of(paper.classes, paper.rule.total(scores))
}
