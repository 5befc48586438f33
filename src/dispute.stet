// Answers whose two marks are so far apart that one may be a slip, where that decides a class.
import ./adjustment { InForce }
import ./answer { Answer }
import ./classes { class_of }
import ./marks { Mark, Marks }
import ./paper { Paper }
import ./yardstick { scores_of }

// The questions whose answers are disputed, in the paper's order.
pub fn disputed(paper: Paper, in_force: InForce, answers: [Answer]) -> List<Size> {
  scores = scores_of(paper, in_force, answers) else return []
  var found = List<Size>()
  for at, answer in answers {
    out_of = paper.questions[at].out_of
    :twice(first, second) = answer else continue
    (one, other) = (in_force.mark(first, at, out_of), in_force.mark(second, at, out_of))
    if (one - other).abs() * 5 >= out_of * 2 and decides_class(paper, scores, at, one, other) {
      found.push(at)
    }
  }

  found
}

// Whether one score for this answer gives a different class than the other. The best combination is
// chosen afresh for each.
fn decides_class(paper: Paper, scores: [Marks], at: Size, one: Mark, other: Mark) -> Bool {
  var tried = copy scores
  tried[at] = one
  by_one = paper.rule.total(tried)
  tried[at] = other
  by_other = paper.rule.total(tried)
  class_of(paper.classes, by_one) != class_of(paper.classes, by_other)
}
