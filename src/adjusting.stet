// The head teacher's routes for adjusting a harsh or lenient marker.
import error
import json { Json }
import server/http { Request, Response, Staff }
import server/jobs
import server/saved_state { Tx }
import server/verbs { Verbs }
import ./accounts
import ./adjustment { Adjustment, Shift }
import ./answer { Reason }
import ./distance { refresh_distances }
import ./paging { PageWanted }
import ./state { Stale, State, database }
import ./tally

pub fn add_routes(edit router: http.Router<Text>) {
  claim before http.Router.adds(_, route, _) { route.entry is :staff }

  router.write("POST /exams/:exam/adjustments", adjust)
  router.read("GET /exams/:exam/adjustments", list)
  router.background(
    () => jobs.when_due(database, state => state.stale.times(it => it.due), refresh)
  )
}

fn refresh(edit state: State, edit _tx: Tx, exam: Str) { refresh_distances(edit state, exam) }

// An adjustment as the head teacher writes it, with its question's label.
data AdjustmentForm is Json { marker: Text, question: Text, by: Shift, reason: Reason }

fn adjust(head: Staff<Text>, request: Request, exam: Str, form: AdjustmentForm) -> Response {
  database.write(request, head, (state, tx) => {
    record_adjustment(edit state, exam, form, accounts.has_marker(tx, form.marker), tx.now)
    http.empty(204)
  })
}

fn record_adjustment(
  edit state: State,
  exam: Str,
  form: AdjustmentForm,
  names_marker: Bool,
  now: Moment,
) {
  // It's taken just when the exam is open, it names a marker, and it's within its question's worth.
  claim succeeds
    == (state.exams.row(exam) is some(sat)
      and not sat.is_final
      and names_marker
      and sat.paper.position_of(form.question) is some(question)
      and form.by.abs() <= sat.paper.questions[question].out_of)

  // It's then in force.
  claim if succeeds {
    state.exams.row(exam) is some(sat)
      and sat.paper.position_of(form.question) is some(question)
      and state.in_force_for(exam).by(question, form.marker) == form.by
  }

  paper = state.open_exam(exam).paper
  if not names_marker { fail error.not_found("there's no such marker") }
  question = paper.checked_position(form.question)
  paper.check_within_worth(question, form.by.abs())

  made = Adjustment { marker: form.marker, question, by: form.by, reason: form.reason }
  state.adjustments.insert((exam, state.adjustments.count_under(exam)), made)
  state.in_force.put(exam, Frozen.of(state.in_force_for(exam).with_latest(made)))
  tally.recount(edit state, exam, question, paper.questions[question].out_of)
  state.stale.put(exam, Stale { due: now })
}

data Adjustments is Json { adjustments: List<AdjustmentForm>, next: Text? }

fn list(_: Staff<Text>, request: Request, exam: Str, wanted: PageWanted) -> Adjustments {
  database.read(request, state => {
    questions = state.exam(exam).paper.questions
    oldest_first = state.adjustments.all().under(exam)
    page = oldest_first.page(wanted.from, wanted.limit, (_, made) => AdjustmentForm {
      marker: made.marker,
      question: questions[made.question].label,
      by: made.by,
      reason: made.reason,
    })

    Adjustments { adjustments: page.items, next: page.next }
  })
}
