// The progress report: how far the marking of each question has come.
part of reports

data QuestionProgress {
  question: Text,
  margin: Mark,
  awaiting_first: Int = 0,
  awaiting_second: Int = 0,
  marked_twice: Int = 0,
}

data Progress is Json { students: Int = 0, settled: Int = 0, questions: List<QuestionProgress> }

// Shows where markers are needed. An answer that someone holds still awaits its mark.
fn show_progress(_: Staff<Text>, request: Request, exam: Str) -> Progress {
  database.read(request, state => {
    var margins = Margins(state, exam)
    questions = List.filled_by(margins.of_questions.size, at => QuestionProgress {
      question: margins.paper.questions[at].label,
      margin: margins.of_questions[at],
    })

    var progress = Progress { questions }
    for row in state.scripts.all().under(exam) {
      answers = row.value().answers
      progress.add(margins.yardstick(answers), answers)
    }

    progress
  })
}

fn Progress.add(edit self, yardstick: Yardstick, answers: [Answer]) {
  @students += 1
  if yardstick.is_settled(answers) { @settled += 1 }
  for at in yardstick.second_markings(answers) { @questions[at].awaiting_second += 1 }
  for at, answer in answers {
    if answer is :unmarked { @questions[at].awaiting_first += 1 }
    if answer.pair() is not none { @questions[at].marked_twice += 1 }
  }
}
