// Claims: which answer a marker may hold, and how they take it and let it go.
import error
import server/saved_state { Tx }
import ./margins { Margins, is_yardstick }
import ./state { AnswerKey, Claim, State, head_role }
import ./yardstick { Yardstick }

const claim_lasts = 30m

// Whether the answer has no mark, or has one from someone else and a second could decide the class.
spec fn needs_mark(state: State, key: AnswerKey, marker: Str) -> Bool {
  (exam, script_id, question) = key
  script = state.scripts.row((exam, script_id)) else return false
  match script.answers.get(question) {
    some(:unmarked) => true
    some(:once(first)) => first.marker != marker and any yardstick: Yardstick {
      is_yardstick(state, exam, script.answers, yardstick)
        and yardstick.could_decide(script.answers, question)
    }
    else => false
  }
}

// Gives the caller an answer to this question, or returns none if there's none for them. If they
// already hold one, they get that again with more time, so a retry is safe.
//
// First markings come first, unless they've been handed back. Finding any other answer can take too
// long for a change, so this only considers the script that a `Search` has `suggested`.
pub fn claim_answer(
  edit state: State,
  tx: Tx,
  exam: Str,
  label: Str,
  suggested: Text?,
  new_id: Str,
) -> Claim? {
  // They get an answer to the question that they asked for. Unless they held it already, it needs
  // their mark.
  claim if succeeds and result is some(given) {
    given.exam == exam
      and state.exams.row(exam) is some(sat)
      and sat.paper.questions[given.question].label == label
      and if old state.claim_of(tx.user_id, tx.now) is some(held) {
        given.answer() == held.answer()
      } else {
        needs_mark((old state), given.answer(), tx.user_id)
      }
  }

  question = question_to_claim(state, tx, exam, label)
  until = tx.now + claim_lasts
  if state.claim_of(tx.user_id, tx.now) is some(held) {
    renewed = Claim { ..held, until }
    state.claims.put(tx.user_id, renewed)
    return renewed
  }

  script_id = try next_script(state, tx, exam, question, suggested)
  fresh = Claim { id: new_id, exam, script_id, question, until }
  state.drop_claim_on(fresh.answer())  // Someone may have let their time run out.
  state.claims.put(tx.user_id, fresh)
  fresh
}

// Returns the question's position, or fails if the caller may not claim an answer to it now.
fn question_to_claim(state: State, tx: Tx, exam: Str, label: Str) -> Size {
  if tx.role >= head_role {
    fail error.forbidden(
      "the head teacher sees every mark, and so can't mark",
      code: "not_a_marker",
    )
  }

  question = error.found(state.exam(exam).paper.position_of(label))
  if state.claim_of(tx.user_id, tx.now) is some(held)
      and (held.exam != exam or held.question != question) {
    fail error.conflict("mark or release the answer that you hold", code: "already_holding")
  }

  question
}

// Returns the id of the script whose answer the caller gets. This is the only part of a claim that
// reads the scripts.
fn next_script(state: State, tx: Tx, exam: Str, question: Size, suggested: Text?) -> Text? {
  claim if state.exams.row(exam) is not none { succeeds }
  claim if succeeds and result is some(script_id) {
    needs_mark(state, (exam, script_id, question), tx.user_id)
  }

  script_id = next_unmarked(state, exam, question, tx.now) else try suggested
  key = (exam, script_id, question)
  var margins = Margins(state, exam)
  if may_hand_out(edit margins, key, tx.user_id, tx.now) { script_id } else { none }
}

fn next_unmarked(state: State, exam: Str, question: Size, now: Moment) -> Text? {
  for row in state.scripts.all_by(it => it.unmarked).under((exam, question)) {
    (_, script_id) = row.key()
    key = (exam, script_id, question)
    if not state.handed_back.has(key) and not is_held(state, key, now) { return script_id }
  }

  none
}

// Whether the answer needs this marker's mark, and nobody holds it.
pub fn may_hand_out(edit margins: Margins, key: AnswerKey, marker: Str, now: Moment) -> Bool {
  proved require key.0 == margins.exam
  claim if result { needs_mark(margins.state, key, marker) }

  (exam, script_id, question) = key
  script = margins.state.scripts.get((exam, script_id)) else return false
  answer = script.answers[question]
  answer.is_open_to(marker)
    and (answer is :unmarked
      or margins.yardstick(script.answers).is_ordered(script.answers, question))
    and not is_held(margins.state, key, now)
}

fn is_held(state: State, answer: AnswerKey, now: Moment) -> Bool {
  state.claims.find(it => it.answer, answer) is some((_, held)) and now < held.until
}

// Ends the caller's claim, and returns it.
pub fn end_claim(edit state: State, tx: Tx, id: Str) -> Claim {
  if state.claim_of(tx.user_id, tx.now) is some(held) and held.id == id {
    state.claims.remove(tx.user_id)
    return held
  }

  fail error.not_found("you don't hold that claim, or its time has run out")
}

// Ends the caller's claim, and sends its answer to the back of the queue.
pub fn release(edit state: State, tx: Tx, id: Str, turn: Str) {
  held = end_claim(edit state, tx, id)
  state.handed_back.put(held.answer(), turn)
}
