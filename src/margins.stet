// The margins that an exam's marks give each question, each marker and each answer.
import ./adjustment { InForce }
import ./answer { Answer }
import ./disagreement
import ./gaps { gap_counts }
import ./marks { Mark }
import ./paper { Paper }
import ./state { State }
import ./yardstick { Yardstick }

// One exam's margins at one moment. There can be thousands of markers' own, and most requests need
// only a few, so each is worked out when it's first needed.
pub type Margins {
  pub readonly state: read State,
  pub readonly exam: Str,
  pub readonly paper: Frozen<Paper>,
  pub readonly in_force: Frozen<InForce>,
  pub readonly of_questions: List<Mark>,
  uses_own: Bool,
  own: List<Map<Text, Mark>>,  // for each question, by marker
}
  claim @state.exams.row(@exam) is some(sat)
    and identical(@paper.value, sat.paper)
    and @uses_own == sat.uses_own_margins()
  claim identical(@in_force.value, @state.in_force_for(@exam).value)
  claim @of_questions.size == @paper.questions.size and every at in 0..@of_questions.size {
    @of_questions[at] == margin_from(@state, @exam, at, none, @paper.questions[at].out_of)
  }
  claim @own.size == @paper.questions.size and every at in 0..@own.size {
    every marker, known in @own[at] {
      known == margin_from(@state, @exam, at, marker, @paper.questions[at].out_of)
    }
  }

// Whether this is what the script is to be measured by: its exam's paper and adjustments, and for
// each answer with one mark, the larger of its question's margin and its marker's own.
pub spec fn is_yardstick(state: State, exam: Str, answers: [Answer], yardstick: Yardstick) -> Bool {
  sat = state.exams.row(exam) else return false
  identical(yardstick.paper.value, sat.paper)
    and identical(yardstick.in_force.value, state.in_force_for(exam).value)
    and yardstick.margins.size == sat.paper.questions.size
    and every at in 0..yardstick.margins.size {
      out_of = sat.paper.questions[at].out_of
      shared = margin_from(state, exam, at, none, out_of)
      yardstick.margins[at]
        == if sat.uses_own_margins() and answers.get(at) is some(:once(first)) {
          max(shared, margin_from(state, exam, at, first.marker, out_of))
        } else {
          shared
        }
    }
}

// Whether no second marks within the script's margins could change its student's class.
pub spec fn is_sure(state: State, exam: Str, answers: [Answer]) -> Bool {
  opaque
  any yardstick: Yardstick {
    is_yardstick(state, exam, answers, yardstick) and yardstick.has_sure_class(answers)
  }
}

// A script has only one yardstick.
pub proof fn sure_by(state: State, exam: Str, answers: [Answer], one: Yardstick) {
  require is_yardstick(state, exam, answers, one)
  claim is_sure(state, exam, answers) == one.has_sure_class(answers)
}

// Fails with 404 if there's no such exam.
pub fn Margins.new(state: State, exam: Str) -> Margins {
  claim succeeds == (state.exams.row(exam) is not none)
  claim if succeeds { identical(result.state, state) and result.exam == exam }

  sat = state.exam(exam)
  questions = sat.paper.questions
  Margins {
    state,
    exam,
    paper: Frozen.of(sat.paper),
    in_force: state.in_force_for(exam),
    of_questions: List.filled_by(questions.size, at => {
      margin_from(state, exam, at, none, questions[at].out_of)
    }),
    uses_own: sat.uses_own_margins(),
    own: List.filled(questions.size, Map()),
  }
}

pub fn Margins.of_marker(edit self, question: Size, marker: Str) -> Mark {
  claim result == margin_from(@state, @exam, question, marker, @paper.questions[question].out_of)
  claim identical(self, Margins { ..old self, own: @own })

  if @own[question].get(marker) is some(known) { return known }
  found = margin_from(@state, @exam, question, marker, @paper.questions[question].out_of)
  @own[question][marker] = found
  found
}

pub fn Margins.yardstick(edit self, answers: [Answer]) -> Yardstick {
  claim is_yardstick(@state, @exam, answers, result)
  claim identical(self, Margins { ..old self, own: @own })

  var margins = copy @of_questions
  for at, answer in answers {
    if @uses_own and answer is :once(first) {
      margins[at] = max(margins[at], @of_marker(at, first.marker))
    }
  }

  Yardstick { paper: @paper, in_force: @in_force, margins }
}

// The question's margin, or with a marker their own.
fn margin_from(state: State, exam: Str, question: Size, marker: Str?, out_of: Mark) -> Mark {
  claim disagreement.is_margin(gap_counts(state, exam, question, marker), out_of, result)

  disagreement.margin(gap_counts(state, exam, question, marker), out_of)
}
