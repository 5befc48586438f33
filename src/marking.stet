// The markers' routes. blindness.stet proves what their replies can depend on, so keep all that
// reads the state out of the handlers, and in the functions that it calls.
part blindness

import codec
import error
import json { Json }
import server/http { Request, Response, SignedIn }
import server/saved_state { Tx }
import server/verbs { Verbs }
import ./answer { Marking }
import ./distance { distance_of, is_distance_of }
import ./marks { Mark }
import ./queue
import ./search { Search }
import ./state { Claim, State, database }
import ./tally

pub fn add_routes(edit router: http.Router<Text>) {
  router.write("POST /exams/:exam/questions/:label/claims", claim_answer)
  router.read("GET /claims/current", current)
  router.write("POST /claims/:id/mark", give_mark)
  router.write("DELETE /claims/:id", release)
}

// All that a marker is told about an answer. It names no student and no mark, and doesn't say
// whether this is the first marking or the second.
data ClaimView is Json {
  id: Text,
  exam: Text,
  question: Text,
  out_of: Mark,
  answer: Text,
  until: Moment,
}

fn view_of(state: State, held: Claim) -> ClaimView {
  claim succeeds == (state.exams.row(held.exam) is not none)

  // Of the student, it shows only what they wrote for this question.
  claim if succeeds {
    state.exams.row(held.exam) is some(sat)
      and state.texts.row(held.answer()) is some(text)
      and result == ClaimView {
        id: held.id,
        exam: held.exam,
        question: sat.paper.questions[held.question].label,
        out_of: sat.paper.questions[held.question].out_of,
        answer: text,
        until: held.until,
      }
  }

  question = state.exam(held.exam).paper.questions[held.question]
  ClaimView {
    id: held.id,
    exam: held.exam,
    question: question.label,
    out_of: question.out_of,
    answer: state.text_of(held.answer()),
    until: held.until,
  }
}

fn claim_and_view(
  edit state: State,
  tx: Tx,
  exam: Str,
  label: Str,
  suggested: Text?,
  new_id: Str,
) -> ClaimView? {
  held = try queue.claim_answer(edit state, tx, exam, label, suggested, new_id)
  view_of(state, held)
}

fn current_view(state: State, marker: Str, now: Moment) -> ClaimView {
  view_of(state, error.found(state.claim_of(marker, now)))
}

// The search is a read, so that it doesn't hold up other markers' writes. If someone takes what it
// found before this does, the search carries on.
fn claim_answer(caller: SignedIn<Text>, request: Request, exam: Str, label: Str) -> Response {
  // This is drawn first, so that it's the same however many changes the claim takes.
  new_id = codec.hex(Random.bytes(16))
  var search = Search {}
  loop {
    claimed = database.change(
      caller,
      (state, tx) => claim_and_view(edit state, tx, exam, label, search.found, new_id),
    )

    if claimed is some(view) { return http.json_of(200, view) }

    now = Clock.now()
    search = database.read(request, state => search.next(state, exam, label, caller.id, now))
    if search.found is none { return http.empty(204) }
  }
}

fn current(caller: SignedIn<Text>, request: Request) -> ClaimView {
  now = Clock.now()
  database.read(request, state => current_view(state, caller.id, now))
}

data NewMark is Json { mark: Mark }

fn give_mark(caller: SignedIn<Text>, request: Request, id: Str, new: NewMark) -> Response {
  database.write(request, caller, (state, tx) => {
    record_mark(edit state, tx, id, new.mark)
    http.empty(204)
  })
}

fn record_mark(edit state: State, tx: Tx, id: Str, mark: Mark) {
  // A mark is taken just when it's for the claim that they hold, and within that question's worth.
  claim succeeds
    == (old state.claim_of(tx.user_id, tx.now) is some(held)
      and held.id == id
      and state.exams.row(held.exam) is some(sat)
      and not sat.is_final
      and mark <= sat.paper.questions[held.question].out_of)

  // It's saved as it was given, and the script takes its new place in the queue.
  claim if succeeds {
    old state.claim_of(tx.user_id, tx.now) is some(held)
      and state.exams.row(held.exam) is some(sat)
      and state.scripts.row((held.exam, held.script_id)) is some(script)
      and script.answers[held.question].markings().last() == Marking { marker: tx.user_id, mark }
      and is_distance_of(sat.paper, state.in_force_for(held.exam), script.answers, script.distance)
  }

  Claim { exam, script_id, question, .. } = queue.end_claim(edit state, tx, id)
  paper = state.open_exam(exam).paper
  paper.check_within_worth(question, mark)

  var script = state.scripts.get((exam, script_id)) else panic("a claimed script is kept")
  script.insist_fits(paper)
  script.answers[question] = script.answers[question].with_marking(Marking {
    marker: tx.user_id,
    mark,
  }) else panic("a claimed answer can take its holder's mark")

  script.distance = distance_of(paper, state.in_force_for(exam), script.answers)
  tally.save_marked(
    edit state,
    (exam, script_id),
    question,
    paper.questions[question].out_of,
    script,
  )
  state.handed_back.remove((exam, script_id, question))
}

fn release(caller: SignedIn<Text>, request: Request, id: Str) -> Response {
  database.write(request, caller, (state, tx) => {
    turn = tx.new_id()
    queue.release(edit state, tx, id, turn)
    http.empty(204)
  })
}
