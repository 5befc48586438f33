// The head teacher's routes for entering what the students wrote, adding what was left out,
// correcting its roll number, and ruling on it.
import error
import json { Json }
import server/http { Created, Reply, Request, Response, Staff }
import server/verbs { Verbs }
import ./answer { Answer, Reason, Ruling }
import ./distance { distance_of, is_distance_of }
import ./marks { Mark }
import ./names { Code }
import ./state { database, Roll, Script, ScriptKey, State }

const max_scripts = 20_000  // in one exam

pub fn add_routes(edit router: http.Router<Text>) {
  claim before http.Router.adds(_, route, _) { route.entry is :staff }

  // This leaves room for the longest script, even if its JSON escapes every character.
  router.with(http.Options { max_body: 8 << 20 }, group => {
    group.write("POST /exams/:exam/scripts", enter)
    group.write("POST /exams/:exam/scripts/:student/answers", add_answer)
  })

  router.write("DELETE /exams/:exam/scripts/:student", withdraw)
  router.write("POST /exams/:exam/scripts/:student/renumber", renumber)
  router.write("POST /exams/:exam/scripts/:student/rulings", give_ruling)
}

type AnswerText = Text where it.size <= 20_000

// `answers` goes by the questions' labels.
data NewScript is Json { student: Code, answers: Map<Text, AnswerText> }
data Entered is Json { student: Text, answers: Size }

fn enter(head: Staff<Text>, request: Request, exam: Str, new: NewScript) -> Response {
  database.write(request, head, (state, tx) => {
    paper = state.open_exam(exam).paper
    check_is_free(state, exam, new.student)
    if state.scripts.count_under(exam) >= max_scripts {
      fail error.conflict("an exam has at most 20,000 scripts", code: "exam_full")
    }

    // The roll number serves as the id, unless it's still that of a script which was corrected.
    script_id: Text = if state.scripts.has((exam, new.student)) { tx.new_id() } else { new.student }
    var answers = List.filled(paper.questions.size, Answer.blank)
    for label, text in new.answers {
      invariant answers.size == paper.questions.size and answers.all(it => it is :blank | :unmarked)

      at = paper.checked_position(label)
      if text.is_blank() { continue }
      answers[at] = :unmarked
      state.texts.insert((exam, script_id, at), text)
    }

    attempted = answers.count(it => it is not :blank)
    roll = Roll { number: new.student, entered_as: new.student }
    state.scripts.insert((exam, script_id), Script { answers, draw: Random.below(1 << 62), roll })
    Created(Entered { student: new.student, answers: attempted }).respond()
  })
}

fn check_is_free(state: State, exam: Str, student: Str) {
  if state.find_script(exam, student) is not none {
    fail error.conflict("this student already has a script", code: "already_entered")
  }
}

type Attempt = AnswerText where not it.is_blank(), "can't be blank"

data NewAnswer is Json { question: Text, text: Attempt }

// Adds a page that was left out of a script.
fn add_answer(
  head: Staff<Text>,
  request: Request,
  exam: Str,
  student: Str,
  new: NewAnswer,
) -> Response {
  database.write(request, head, (state, _) => {
    record_answer(edit state, exam, student, new)
    http.empty(204)
  })
}

fn record_answer(edit state: State, exam: Str, student: Str, new: NewAnswer) {
  // It's taken just when the exam is open, and the script has no answer to that question.
  claim succeeds
    == (state.exams.row(exam) is some(sat)
      and not sat.is_final
      and (old state).find_script(exam, student) is some((_, script))
      and sat.paper.position_of(new.question) is some(question)
      and script.answers[question] is :blank)

  // It's saved as it was given, and awaits its first mark. No other answer or text changes.
  claim if succeeds {
    state.exams.row(exam) is some(sat)
      and (old state).find_script(exam, student) is some((script_id, was))
      and sat.paper.position_of(new.question) is some(question)
      and state.scripts.row((exam, script_id)) is some(now)
      and now == Script { ..was, answers: now.answers, distance: none }
      and now.answers.size == was.answers.size
      and (every at in 0..now.answers.size {
        now.answers[at] == if at == question { :unmarked } else { was.answers[at] }
      })
      and state.texts.row((exam, script_id, question)) == new.text
      and state.scripts.differs_only_at((old state).scripts, (exam, script_id))
      and state.texts.differs_only_at((old state).texts, (exam, script_id, question))
  }

  // No claim ends, and no answer loses its turn.
  claim identical(state.claims, (old state).claims)
    and identical(state.handed_back, (old state).handed_back)

  var (paper, script_id, script) = state.open_script(exam, student)
  question = paper.checked_position(new.question)
  if script.answers[question] is not :blank {
    fail error.conflict("that question already has an answer", code: "already_answered")
  }

  script.answers[question] = :unmarked
  script.distance = none  // The student has no total until it's marked.
  state.scripts.put((exam, script_id), script)
  state.texts.insert((exam, script_id, question), new.text)
}

// Takes back a script that was entered by mistake.
fn withdraw(head: Staff<Text>, request: Request, exam: Str, student: Str) -> Response {
  database.write(request, head, (state, _) => {
    (_, script_id, script) = state.open_script(exam, student)
    if script.has_marks() {
      fail error.conflict("marking has begun", code: "already_marked")
    }

    for question in 0..script.answers.size { state.drop_claim_on((exam, script_id, question)) }
    state.scripts.remove((exam, script_id))
    _ = state.texts.remove_range(:under((exam, script_id)))
    _ = state.handed_back.remove_range(:under((exam, script_id)))
    http.empty(204)
  })
}

data NewNumber is Json { student: Code }

fn renumber(
  head: Staff<Text>,
  request: Request,
  exam: Str,
  student: Str,
  new: NewNumber,
) -> Response {
  database.write(request, head, (state, _) => {
    correct_number(edit state, exam, student, new.student)
    http.empty(204)
  })
}

fn correct_number(edit state: State, exam: Str, wrong: Str, right: Str) {
  // It's taken just when a script has the wrong number, and either that's the right one too, or the
  // exam is open and no script has the right one.
  claim succeeds
    == ((old state).has_student(exam, wrong)
      and (right == wrong
        or (state.exams.row(exam)?.is_final == false and not (old state).has_student(exam, right))))

  // The script that had the wrong number then has the right one, which no other has.
  claim if succeeds {
    every script_id: Text {
      state.goes_by((exam, script_id), right) == (old state).goes_by((exam, script_id), wrong)
    }
  }

  // No script is lost or added, and each keeps its marks and its place in the queue. Only that
  // one's number changes.
  claim every key: ScriptKey {
    match ((old state).scripts.row(key), state.scripts.row(key)) {
      (some(was), some(now)) => now == Script { ..was, roll: now.roll }
        and now.roll_for(key.1).entered_as == was.roll_for(key.1).entered_as
        and (now == was or (key.0 == exam and (old state).goes_by(key, wrong)))
      (none, none) => true
      else => false
    }
  }

  claim state.differs_only_in_scripts(old state)

  // Unlike `open_script`, this looks for the script first, since a correction that changes nothing
  // is taken even in a final exam.
  (script_id, script) = error.found(state.find_script(exam, wrong))
  if right == wrong { return }

  // A final placement never changes, so it can't pass to another roll number.
  script.insist_fits(state.open_exam(exam).paper)
  check_is_free(state, exam, right)
  roll = Roll { ..script.roll_for(script_id), number: right }
  state.scripts.put((exam, script_id), Script { ..script, roll })
}

data NewRuling is Json { question: Text, mark: Mark, reason: Reason }

fn give_ruling(
  head: Staff<Text>,
  request: Request,
  exam: Str,
  student: Str,
  new: NewRuling,
) -> Response {
  ruling = Ruling { mark: new.mark, reason: new.reason }
  database.write(request, head, (state, _) => {
    record_ruling(edit state, exam, student, new.question, ruling)
    http.empty(204)
  })
}

// Makes the ruling the answer's score, and takes the answer out of the queue for good.
fn record_ruling(edit state: State, exam: Str, student: Str, label: Str, ruling: Ruling) {
  // It's taken just when the exam is open, the student attempted the question, and it's within that
  // question's worth.
  claim succeeds
    == (state.exams.row(exam) is some(sat)
      and not sat.is_final
      and (old state).find_script(exam, student) is some((_, script))
      and sat.paper.position_of(label) is some(question)
      and script.answers[question] is not :blank
      and ruling.mark <= sat.paper.questions[question].out_of)

  // It's saved as it was given, nobody holds the answer, and the script takes its new place in the
  // queue.
  claim if succeeds {
    state.exams.row(exam) is some(sat)
      and (old state).find_script(exam, student) is some((script_id, _))
      and state.scripts.row((exam, script_id)) is some(script)
      and sat.paper.position_of(label) is some(question)
      and script.answers[question].rulings().last() == ruling
      and every marker: Text {
        state.claims.row(marker)?.answer() != (exam, script_id, question)
      }
      and is_distance_of(sat.paper, state.in_force_for(exam), script.answers, script.distance)
  }

  var (paper, script_id, script) = state.open_script(exam, student)
  question = paper.checked_position(label)
  paper.check_within_worth(question, ruling.mark)
  script.answers[question] = script.answers[question].with_ruling(ruling)
    else fail error.bad_request("the student didn't attempt that question")

  script.distance = distance_of(paper, state.in_force_for(exam), script.answers)
  state.scripts.put((exam, script_id), script)
  state.handed_back.remove((exam, script_id, question))
  state.drop_claim_on((exam, script_id, question))
}
