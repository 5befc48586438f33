// The markers' routes.
import error
import json { Json }
import server/http { Request, Response, SignedIn }
import server/verbs { Verbs }
import ./marks { Mark }
import ./queue
import ./state { Claim, State, database }

pub fn add_routes(edit router: http.Router<Text>) {
  router.write("POST /exams/:exam/questions/:label/claims", claim_answer)
  router.read("GET /claims/current", current)
  router.write("POST /claims/:id/mark", give_mark)
  router.write("DELETE /claims/:id", release)
}

// All that a marker is told about an answer. It names no student and no mark.
data ClaimView is Json {
  id: Text,
  exam: Text,
  question: Text,
  out_of: Mark,
  answer: Text,
  until: Moment,
}

fn view_of(state: State, held: Claim) -> ClaimView {
  question = state.exam(held.exam).paper.questions[held.question]
  ClaimView {
    id: held.id,
    exam: held.exam,
    question: question.label,
    out_of: question.out_of,
    answer: state.text_of(held.answer()),
    until: held.until,
  }
}

fn claim_answer(caller: SignedIn<Text>, request: Request, exam: Str, label: Str) -> Response {
  database.write(request, caller, (state, tx) => {
    held = queue.claim_answer(edit state, edit tx, exam, label) else return http.empty(204)
    http.json_of(200, view_of(state, held))
  })
}

fn current(caller: SignedIn<Text>, request: Request) -> ClaimView {
  now = Clock.now()
  database.read(request, state => view_of(state, error.found(state.claim_of(caller.id, now))))
}

data NewMark is Json { mark: Mark }

fn give_mark(caller: SignedIn<Text>, request: Request, id: Str, new: NewMark) -> Response {
  database.write(request, caller, (state, tx) => {
    queue.record_mark(edit state, tx, id, new.mark)
    http.empty(204)
  })
}

fn release(caller: SignedIn<Text>, request: Request, id: Str) -> Response {
  database.write(request, caller, (state, tx) => {
    _ = queue.release(edit state, tx, id)
    http.empty(204)
  })
}
