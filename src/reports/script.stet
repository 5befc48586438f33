// One student's script, with its marks and rulings.
part of reports

data GivenMark { marker: Text, mark: Mark, adjusted: Mark }

data MarkedAnswer {
  question: Text,
  text: Text,
  marks: List<GivenMark>,
  rulings: List<Ruling>,
  is_counted: Bool,
  awaits_second_marking: Bool,
}

data MarkedScript is Json { placement: Placement, entered_as: Text, answers: List<MarkedAnswer> }

// Shows how one student's placement came about.
fn show_script(_: Staff<Text>, request: Request, exam: Str, student: Str) -> MarkedScript {
  database.read(request, state => {
    var margins = Margins(state, exam)
    is_final = state.exam(exam).is_final
    (script_id, script) = error.found(state.find_script(exam, student))
    yardstick = margins.yardstick(script.answers)
    counted = yardstick.counted(script.answers)
    ordered = yardstick.second_markings(script.answers)

    var answers = List<MarkedAnswer>()
    for at, answer in script.answers {
      if answer is :blank { continue }
      question = yardstick.paper.questions[at]
      answers.push(MarkedAnswer {
        question: question.label,
        text: state.text_of((exam, script_id, at)),
        marks: answer.markings().map(it => GivenMark {
          marker: it.marker,
          mark: it.mark,
          adjusted: yardstick.in_force.mark(it, at, question.out_of),
        }),
        rulings: answer.rulings(),
        is_counted: counted.has(at),
        awaits_second_marking: ordered.has(at),
      })
    }

    MarkedScript {
      placement: placement_of(yardstick, is_final, student, script),
      entered_as: script.roll_for(script_id).entered_as,
      answers,
    }
  })
}
