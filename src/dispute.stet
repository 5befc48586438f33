// Answers whose two marks are so far apart that one may be a slip, where that decides a class.
import ./adjustment { InForce }
import ./answer { Answer }
import ./choice
import ./classes { class_of }
import ./marks { Mark, Marks }
import ./paper { Paper }
import ./placement { Outcome, differ_only_at }
import ./yardstick { scores_of }

// Whether the outcome has the student's other scores, and for this answer one between two marks.
spec fn is_between(
  outcome: Outcome,
  paper: Paper,
  scores: [Marks],
  at: Int,
  one: Mark,
  other: Mark,
) -> Bool {
  0 <= at < scores.size
    and differ_only_at(outcome.scores, scores, at)
    and min(one, other) <= outcome.scores[at] <= max(one, other)
    and paper.rule.is_best_total(outcome.scores, outcome.total)
}

// Whether the student's class depends on where this answer's score lies between two marks.
spec fn hangs_on(paper: Paper, scores: [Marks], at: Int, one: Mark, other: Mark) -> Bool {
  opaque
  any a: Outcome {
    any b: Outcome {
      is_between(a, paper, scores, at, one, other)
        and is_between(b, paper, scores, at, one, other)
        and class_of(paper.classes, a.total) != class_of(paper.classes, b.total)
    }
  }
}

spec fn is_disputed(
  paper: Paper,
  in_force: InForce,
  answers: [Answer],
  scores: [Marks],
  at: Size,
) -> Bool {
  if at >= min(answers.size, paper.questions.size) { return false }
  out_of = paper.questions[at].out_of
  :twice(first, second) = in_force.answer(answers[at], at, out_of) else return false
  5 * (first.mark.units - second.mark.units).abs() >= 2 * out_of.units
    and hangs_on(paper, scores, at, first.mark, second.mark)
}

// The questions whose answers are disputed, in the paper's order.
pub fn disputed(paper: Paper, in_force: InForce, answers: [Answer]) -> List<Size> {
  // If two marks that are far apart aren't listed, no ruling between them would move the student.
  claim every at: Size {
    result.has(at)
      == (scores_of(paper, in_force, answers) is some(scores)
        and is_disputed(paper, in_force, answers, scores, at))
  }

  scores = scores_of(paper, in_force, answers) else return []
  var found = List<Size>()
  for at, answer in answers {
    invariant every i: Size {
      found.has(i) == (i < at and is_disputed(paper, in_force, answers, scores, i))
    }

    out_of = paper.questions[at].out_of
    :twice(first, second) = answer else continue
    (one, other) = (in_force.mark(first, at, out_of), in_force.mark(second, at, out_of))
    if (one - other).abs() * 5 >= out_of * 2 and decides_class(paper, scores, at, one, other) {
      found.push(at)
    }
  }

  found
}

// Whether one score for this answer gives a different class than the other. The best combination is
// chosen afresh for each.
fn decides_class(paper: Paper, scores: [Marks], at: Size, one: Mark, other: Mark) -> Bool {
  claim result == hangs_on(paper, scores, at, one, other)

  var tried = copy scores
  tried[at] = min(one, other)
  low = paper.rule.total(tried)
  spec worst = Outcome { scores: tried, total: low }
  tried[at] = max(one, other)
  high = paper.rule.total(tried)
  spec best = Outcome { scores: tried, total: high }
  prove every outcome: Outcome {
    if is_between(outcome, paper, scores, at, one, other) {
      class_of(paper.classes, low)
        <= class_of(paper.classes, outcome.total)
        <= class_of(paper.classes, high)
    }
  } by {
    choice.total_rises(paper.rule, worst.scores, outcome.scores, low, outcome.total)
    choice.total_rises(paper.rule, outcome.scores, best.scores, outcome.total, high)
  }

  class_of(paper.classes, low) != class_of(paper.classes, high)
}
