// The lemmas behind the claims in placement.stet.
part of placement

proof fn same_class(classes: Classes, low: Marks, high: Marks) {
  require low <= high
  claim class_of(classes, low) <= class_of(classes, high)
  claim (class_of(classes, low) == class_of(classes, high))
    == every at in 1..classes.size { not (low < classes[at].from <= high) }

  (a, b) = (class_of(classes, low), class_of(classes, high))
  if a > 0 { prove classes[a].from <= low }
  if a < b { prove low < classes[b].from <= high }
}

// The two ends of the range decide whether every outcome is in one class.
proof fn range_decides(paper: Paper, estimates: [Estimate], low: Marks, total: Marks, high: Marks) {
  require paper.rule.is_best_total(estimates.map(it => it.low), low)
  require paper.rule.is_best_total(estimates.map(it => it.score), total)
  require paper.rule.is_best_total(estimates.map(it => it.high), high)
  claim (class_of(paper.classes, low) == class_of(paper.classes, high))
    == every at in 1..paper.classes.size { not (low < paper.classes[at].from <= high) }
  claim every outcome: Outcome {
    if class_of(paper.classes, low) == class_of(paper.classes, high)
        and outcome.is_possible(paper, estimates) {
      class_of(paper.classes, outcome.total) == class_of(paper.classes, total)
    }
  } by {
    is_between(paper, estimates, low, high, outcome.scores, outcome.total)
  }

  is_between(paper, estimates, low, high, estimates.map(it => it.score), total)
  same_class(paper.classes, low, high)
}

proof fn is_between(
  paper: Paper,
  estimates: [Estimate],
  low: Marks,
  high: Marks,
  scores: [Marks],
  total: Marks,
) {
  require paper.rule.is_best_total(estimates.map(it => it.low), low)
  require paper.rule.is_best_total(estimates.map(it => it.high), high)
  require are_within(scores, estimates), paper.rule.is_best_total(scores, total)
  claim low <= total <= high
  claim class_of(paper.classes, low)
    <= class_of(paper.classes, total)
    <= class_of(paper.classes, high)

  choice.total_rises(paper.rule, estimates.map(it => it.low), scores, low, total)
  choice.total_rises(paper.rule, scores, estimates.map(it => it.high), total, high)
  same_class(paper.classes, low, total)
  same_class(paper.classes, total, high)
}

proof fn changes_class(paper: Paper, estimates: [Estimate], at: Int, a: Outcome, b: Outcome) {
  require a.is_possible(paper, estimates), b.is_possible(paper, estimates)
  require differ_only_at(a.scores, b.scores, at)
  claim if class_of(paper.classes, a.total) != class_of(paper.classes, b.total) {
    could_change_class(paper, estimates, at)
  }
}
