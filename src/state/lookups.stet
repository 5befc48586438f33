// Finding exams, scripts, answers and claims in the tables.
part of state

// Fails with 404 if there's no such exam.
pub fn State.exam(self, id: Str) -> Exam { error.found(@exams.get(id)) }

// The same, but it also fails with 409 if the exam is final.
pub fn State.open_exam(self, id: Str) -> Exam {
  exam = @exam(id)
  if exam.is_final {
    fail error.conflict("this exam's placements are final", code: "exam_final")
  }

  exam
}

pub spec fn State.goes_by(self, key: ScriptKey, student: Str) -> Bool {
  @scripts.row(key) is some(script) and script.roll_for(key.1).number == student
}

pub spec fn State.has_student(self, exam: Str, student: Str) -> Bool {
  any script_id: Text { @goes_by((exam, script_id), student) }
}

pub spec fn State.differs_only_in_scripts(self, was: State) -> Bool {
  identical(self, State { ..was, scripts: @scripts })
}

// Returns the id of the script that goes by this roll number now, and that script.
pub fn State.find_script(self, exam: Str, student: Str) -> (Text, Script)? {
  claim every script_id: Text {
    @goes_by((exam, script_id), student) == (result?.0 == script_id)
  }

  claim if result is some((script_id, script)) {
    identical(@scripts.row((exam, script_id)), some(script))
  }

  ((_, script_id), script) = try @scripts.find(it => it.number, (exam, student))
  (script_id, script)
}

// Returns the exam's paper, and the id and contents of a script that's about to be changed. It
// fails as `open_exam` does, and then with 404 if no script has this roll number.
pub fn State.open_script(self, exam: Str, student: Str) -> (Paper, Text, Script) {
  paper = @open_exam(exam).paper
  (script_id, script) = error.found(@find_script(exam, student))
  script.insist_fits(paper)
  (paper, script_id, script)
}

pub fn State.in_force_for(self, exam: Str) -> Frozen<InForce> {
  @in_force.get(exam) else Frozen.of(InForce {})
}

// This doesn't copy the rest of the script, since the rules call it for every mark.
fn State.answer_at(self, key: AnswerKey) -> Answer? {
  (exam, script_id, question) = key
  try @scripts.read((exam, script_id), script => script.answers.get(question))
}

pub fn State.text_of(self, key: AnswerKey) -> Text {
  @texts.get(key) else panic("an answer that isn't blank has its text")
}

// Returns none if the marker has no claim, or its time has run out.
pub fn State.claim_of(self, marker: Str, now: Moment) -> Claim? {
  claim if result is some(held) { @claims.row(marker) == held and now < held.until }

  held = try @claims.get(marker)
  if now < held.until { held } else { none }
}

pub fn State.drop_claim_on(edit self, key: AnswerKey) {
  if @claims.find(it => it.answer, key) is some((marker, _)) { @claims.remove(marker) }
}
