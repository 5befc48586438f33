// What a script is measured by at one moment. Nothing that's worked out from it is saved, so no
// range or order can be out of date.
part proofs/yardstick

import ./adjustment { InForce }
import ./answer { Answer, Estimate }
import ./choice
import ./classes { class_of }
import ./marks { Mark, Marks }
import ./paper { Paper }
import ./placement { Outcome, Standing }

// `margins` has one for each of the script's answers, from the disagreement that has been seen.
// Every method takes the answers as they're stored, and applies the adjustments itself.
pub data Yardstick { paper: Frozen<Paper>, in_force: Frozen<InForce>, margins: List<Mark> }

fn Yardstick.adjusted(self, answers: [Answer], at: Size) -> Answer {
  @in_force.answer(answers[at], at, @paper.questions[at].out_of)
}

// The terms below say what's true of a script from its stored marks and the adjustments in force.
// They don't use the estimates, so a claim that's put in these terms covers the code that works
// those out.

pub spec fn awaits_first_mark(answers: [Answer]) -> Bool { answers.any(it => it is :unmarked) }

// Whether this is the best that the choice rule makes of the adjusted marks.
pub spec fn is_total(paper: Paper, in_force: InForce, answers: [Answer], total: Marks) -> Bool {
  answers.size <= paper.questions.size and any now: Outcome {
    now.total == total
      and now.scores.size == answers.size
      and paper.rule.is_best_total(now.scores, total)
      and every at in 0..answers.size {
        in_force.answer(answers[at], at, paper.questions[at].out_of).has_score(now.scores[at])
      }
  }
}

// Whether second marks could lead to this outcome, if each were within its own answer's margin.
pub spec fn Yardstick.foresees(self, answers: [Answer], outcome: Outcome) -> Bool {
  answers.size <= min(@paper.questions.size, @margins.size)
    and outcome.scores.size == answers.size
    and @paper.rule.is_best_total(outcome.scores, outcome.total)
    and every at in 0..answers.size {
      @adjusted(answers, at)
        .could_score(outcome.scores[at], @paper.questions[at].out_of, @margins[at])
    }
}

// Whether these are the lowest and the highest totals that second marks could lead to.
pub spec fn Yardstick.is_range(self, answers: [Answer], low: Marks, high: Marks) -> Bool {
  (any worst: Outcome { @foresees(answers, worst) and worst.total == low })
    and (any best: Outcome { @foresees(answers, best) and best.total == high })
    and every outcome: Outcome {
      if @foresees(answers, outcome) { low <= outcome.total <= high }
    }
}

// Whether the student has a total, and every outcome that's foreseen puts them in this class.
pub spec fn Yardstick.is_sure_of(self, answers: [Answer], class: Int) -> Bool {
  not awaits_first_mark(answers) and every outcome: Outcome {
    if @foresees(answers, outcome) { class_of(@paper.classes, outcome.total) == class }
  }
}

pub spec fn Yardstick.has_sure_class(self, answers: [Answer]) -> Bool {
  any class: Size { @is_sure_of(answers, class) }
}

// Whether this answer has one mark, and its second could decide the student's class.
pub spec fn Yardstick.could_decide(self, answers: [Answer], at: Int) -> Bool {
  0 <= at < answers.size and answers[at] is :once(_) and any a: Outcome {
    any b: Outcome {
      @foresees(answers, a)
        and @foresees(answers, b)
        and placement.differ_only_at(a.scores, b.scores, at)
        and class_of(@paper.classes, a.total) != class_of(@paper.classes, b.total)
    }
  }
}

// Each answer's score by its adjusted marks. Returns none until every answer has its first mark.
pub fn scores_of(paper: Paper, in_force: InForce, answers: [Answer]) -> List<Marks>? {
  claim (result is none) == awaits_first_mark(answers)
  claim if result is some(scores) {
    scores.size == answers.size
      and answers.size <= paper.questions.size
      and every at in 0..answers.size {
        in_force.answer(answers[at], at, paper.questions[at].out_of).has_score(scores[at])
      }
  }

  var scores = List<Marks>()
  for at, answer in answers {
    invariant scores.size == at and every i in 0..at {
      in_force.answer(answers[i], i, paper.questions[i].out_of).has_score(scores[i])
    }

    scores.push(try in_force.answer(answer, at, paper.questions[at].out_of).score())
  }

  scores
}

// Returns none until every answer has its first mark.
fn Yardstick.estimates(self, answers: [Answer]) -> List<Estimate>? {
  claim (result is none) == answers.any(it => it is :unmarked)
  claim if result is some(found) {
    found.size == answers.size and @are_estimates(answers, found)
  }

  var estimates = List<Estimate>()
  for at in 0..answers.size {
    invariant estimates.size == at and @are_estimates(answers, estimates)

    estimates.push(try @adjusted(answers, at).estimate(@paper.questions[at].out_of, @margins[at]))
  }

  estimates
}

pub fn Yardstick.standing(self, answers: [Answer]) -> Standing? {
  claim (result is none) == awaits_first_mark(answers)
  claim if result is some(stands) {
    is_total(@paper, @in_force, answers, stands.total)
      and @is_range(answers, stands.low, stands.high)
      and stands.class == class_of(@paper.classes, stands.total)
      and stands.is_settled == @is_sure_of(answers, stands.class)
  }

  estimates = try @estimates(answers)
  stands = placement.standing(@paper, estimates)
  proof stands_on_marks(self, answers, estimates, stands.low, stands.total, stands.high)
  stands
}

pub fn Yardstick.is_settled(self, answers: [Answer]) -> Bool {
  claim result == @has_sure_class(answers)

  @standing(answers) is some(stands) and stands.is_settled
}

// Nothing is counted or ordered until every answer has its first mark.
pub fn Yardstick.counted(self, answers: [Answer]) -> List<Size> {
  estimates = @estimates(answers) else return []
  @paper.rule.counted(estimates.map(it => it.score))
}

pub fn Yardstick.second_markings(self, answers: [Answer]) -> List<Size> {
  claim result.is_empty() == (awaits_first_mark(answers) or @is_settled(answers))
  claim every at in result { @could_decide(answers, at) }

  estimates = @estimates(answers) else return []
  ordered = placement.second_markings(@paper, estimates)
  prove every at in ordered { @could_decide(answers, at) } by {
    decides(self, answers, estimates, at)
  }

  ordered
}

pub fn Yardstick.is_ordered(self, answers: [Answer], at: Size) -> Bool {
  claim if result { @could_decide(answers, at) }

  estimates = @estimates(answers) else return false
  if not placement.is_ordered(@paper, estimates, at) { return false }
  proof decides(self, answers, estimates, at)
  true
}
