// What an exam's scripts are measured by at one moment. Nothing that's worked out from it is saved,
// so no range or order can be out of date.
import ./answer { Answer, Estimate }
import ./marks { Mark }
import ./paper { Paper }
import ./placement { Standing }

// `margins` has one for each question, from the disagreement that has been seen on it so far.
pub data Yardstick { paper: Paper, margins: List<Mark> }

// Returns none until every answer has its first mark.
fn Yardstick.estimates(self, answers: [Answer]) -> List<Estimate>? {
  claim (result is none) == answers.any(it => it is :unmarked)

  var estimates = List<Estimate>()
  for at, each_answer in answers {
    estimates.push(try each_answer.estimate(@paper.questions[at].out_of, @margins[at]))
  }

  estimates
}

pub fn Yardstick.standing(self, answers: [Answer]) -> Standing? {
  placement.standing(@paper, try @estimates(answers))
}

pub fn Yardstick.is_settled(self, answers: [Answer]) -> Bool {
  @standing(answers) is some(stands) and stands.is_settled
}

// Nothing is counted or ordered until every answer has its first mark.
pub fn Yardstick.counted(self, answers: [Answer]) -> List<Size> {
  estimates = @estimates(answers) else return []
  @paper.rule.counted(estimates.map(it => it.score))
}

pub fn Yardstick.second_markings(self, answers: [Answer]) -> List<Size> {
  placement.second_markings(@paper, @estimates(answers) else return [])
}
