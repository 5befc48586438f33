// The lemmas behind the claims in yardstick.stet.
part of yardstick

// Each estimate holds just the scores that the answer in its position could end up with.
spec fn Yardstick.are_estimates(self, answers: [Answer], estimates: [Estimate]) -> Bool {
  estimates.size <= min(answers.size, min(@paper.questions.size, @margins.size))
    and every at in 0..estimates.size {
      @adjusted(answers, at).has_score(estimates[at].score) and every later: Marks {
        @adjusted(answers, at).could_score(later, @paper.questions[at].out_of, @margins[at])
          == (estimates[at].low <= later <= estimates[at].high)
      }
    }
}

proof fn same_outcomes(yardstick: Yardstick, answers: [Answer], estimates: [Estimate]) {
  require estimates.size == answers.size, yardstick.are_estimates(answers, estimates)
  claim every outcome: Outcome {
    yardstick.foresees(answers, outcome) == outcome.is_possible(yardstick.paper, estimates)
  }
}

proof fn stands_on_marks(
  yardstick: Yardstick,
  answers: [Answer],
  estimates: [Estimate],
  low: Marks,
  total: Marks,
  high: Marks,
) {
  require estimates.size == answers.size, yardstick.are_estimates(answers, estimates)
  require yardstick.paper.rule.is_best_total(estimates.map(it => it.low), low)
  require yardstick.paper.rule.is_best_total(estimates.map(it => it.score), total)
  require yardstick.paper.rule.is_best_total(estimates.map(it => it.high), high)
  claim is_total(yardstick.paper, yardstick.in_force, answers, total)
  claim yardstick.is_range(answers, low, high)

  same_outcomes(yardstick, answers, estimates)
  now = Outcome { scores: estimates.map(it => it.score), total }
  prove every at in 0..answers.size { yardstick.adjusted(answers, at).has_score(now.scores[at]) }
  prove yardstick.foresees(answers, Outcome { scores: estimates.map(it => it.low), total: low })
  prove yardstick.foresees(answers, Outcome { scores: estimates.map(it => it.high), total: high })
  prove every outcome: Outcome {
    if yardstick.foresees(answers, outcome) { low <= outcome.total <= high }
  } by {
    choice.total_rises(
      yardstick.paper.rule,
      estimates.map(it => it.low),
      outcome.scores,
      low,
      outcome.total,
    )
    choice.total_rises(
      yardstick.paper.rule,
      outcome.scores,
      estimates.map(it => it.high),
      outcome.total,
      high,
    )
  }
}

proof fn decides(yardstick: Yardstick, answers: [Answer], estimates: [Estimate], at: Int) {
  require estimates.size == answers.size, yardstick.are_estimates(answers, estimates)
  require placement.could_change_class(yardstick.paper, estimates, at)
  claim yardstick.could_decide(answers, at)

  // An answer that isn't in doubt has the same score in both outcomes, and so they'd be the same.
  prove every a: Outcome {
    every b: Outcome {
      if yardstick.foresees(answers, a)
          and yardstick.foresees(answers, b)
          and placement.differ_only_at(a.scores, b.scores, at)
          and not (0 <= at < answers.size and answers[at] is :once(_)) {
        a.total == b.total
      }
    }
  }
}
