// The disputes: the answers on which a slip may have decided a class.
part of reports

data Dispute { student: Text, questions: List<Text> }
data Disputes is Json { disputes: List<Dispute>, next: Text? }

fn list_disputes(_: Staff<Text>, request: Request, exam: Str, wanted: PageWanted) -> Disputes {
  database.read(request, state => {
    (paper, in_force) = (state.exam(exam).paper, state.in_force_for(exam))
    rows = state.scripts.all_by(it => it.number).under(exam)
    page = rows.page<Dispute>(wanted.from, wanted.limit, ((_, script_id), script) => {
      questions =
        dispute.disputed(paper, in_force, script.answers).map<Text>(at => paper.questions[at].label)
      if questions.is_empty() { return none }
      Dispute { student: script.roll_for(script_id).number, questions }
    })

    Disputes { disputes: page.items, next: page.next }
  })
}
