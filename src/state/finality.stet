// Making an exam's placements final.
//
// Checking every student of a large exam takes longer than a change may. So that's done in a read,
// and the change only has to see that no script has been edited, and no marker adjusted, since.
part of state

// Only this module can make one, and an exam can't be finalized without it.
pub type AllSettled { exam: Text, revision: Int }

spec fn State.are_all_sure(self, exam: Str) -> Bool {
  every script_id: Text {
    if @scripts.row((exam, script_id)) is some(script) { is_sure(self, exam, script.answers) }
  }
}

// Fails with 409 if any student isn't settled.
pub fn State.check_all_settled(self, exam: Str) -> AllSettled {
  claim succeeds == (@exams.row(exam) is not none and @are_all_sure(exam))
  claim if succeeds {
    result.exam == exam and result.revision == @revision_of(exam)
  }

  var margins = Margins(self, exam)
  for row in @scripts.all().under(exam) {
    answers = row.value().answers
    yardstick = margins.yardstick(answers)
    proof sure_by(self, exam, answers, yardstick)
    if not yardstick.is_settled(answers) {
      fail error.conflict("some students await a first or a second marking", code: "unsettled")
    }
  }

  AllSettled { exam, revision: @revision_of(exam) }
}

// Does nothing if the exam is already final.
pub fn State.finalize(edit self, settled: AllSettled) {
  exam = settled.exam
  sat = @exam(exam)
  if sat.is_final { return }
  if @scripts.count_under(exam) == 0 {
    fail error.conflict("this exam has no scripts", code: "no_scripts")
  }

  if @revision_of(exam) != settled.revision {
    fail error.conflict(
      "a mark, a script or an adjustment has just arrived, so try again",
      code: "unsettled",
    )
  }

  @exams.put(exam, Exam { ..sat, is_final: true, is_final_by_own_margins: true })

  // A marker may still hold a second marking that has turned out not to be needed.
  for marker in @claims.all_by(it => it.answer).under(exam).keys() { @claims.remove(marker) }
}

fn State.revision_of(self, exam: Str) -> Int { @revisions.get(exam) else 0 }

// The store calls this in every change, so that no route can forget to.
fn State.count_revisions(edit self, before: State) {
  var edited = Set<Text>()
  _ = @scripts.all_changes(before.scripts, ((exam, _), was, now) => {
    // A distance that's brought up to date unsettles nobody.
    is_same =
      was is some(old_script) and now is some(script) and old_script.answers == script.answers
    if not is_same { edited.add(exam) }
    true
  })

  _ = @in_force.all_changes(before.in_force, (exam, _, _) => {
    edited.add(exam)
    true
  })

  for exam in edited { @revisions.put(exam, @revision_of(exam) + 1) }
}
