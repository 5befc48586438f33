// Which answer a marker gets next, and what happens when it's marked.
import error
import server/saved_state { Tx }
import ./answer { Marking }
import ./distance { distance_of, is_distance_of }
import ./margins { Margins, is_yardstick }
import ./marks { Mark }
import ./state { AnswerKey, Claim, State, head_role }
import ./tally
import ./yardstick { Yardstick }

const claim_lasts = 30m

// Whether the answer has no mark, or has one from someone else and a second could decide the class.
spec fn needs_mark(state: State, key: AnswerKey, marker: Str) -> Bool {
  (exam, script_id, question) = key
  script = state.scripts.row((exam, script_id)) else return false
  match script.answers.get(question) {
    some(:unmarked) => true
    some(:once(first)) => first.marker != marker and any yardstick: Yardstick {
      is_yardstick(state, exam, script.answers, yardstick)
        and yardstick.could_decide(script.answers, question)
    }
    else => false
  }
}

// Gives the caller an answer to this question, or returns none if there's none for them. If they
// already hold one, they get that again with more time, so a retry is safe.
//
// First markings come first, unless they've been handed back. Finding any other answer can take too
// long for a change, so this only considers the script that a `Search` has `suggested`.
pub fn claim_answer(
  edit state: State,
  tx: Tx,
  exam: Str,
  label: Str,
  suggested: Text?,
  new_id: Str,
) -> Claim? {
  // They get an answer to the question that they asked for. Unless they held it already, it needs
  // their mark.
  claim if succeeds and result is some(given) {
    given.exam == exam
      and state.exams.row(exam) is some(sat)
      and sat.paper.questions[given.question].label == label
      and if old state.claim_of(tx.user_id, tx.now) is some(held) {
        given.answer() == held.answer()
      } else {
        needs_mark((old state), given.answer(), tx.user_id)
      }
  }

  question = question_to_claim(state, tx, exam, label)
  until = tx.now + claim_lasts
  if state.claim_of(tx.user_id, tx.now) is some(held) {
    renewed = Claim { ..held, until }
    state.claims.put(tx.user_id, renewed)
    return renewed
  }

  script_id = try next_script(state, tx, exam, question, suggested)
  fresh = Claim { id: new_id, exam, script_id, question, until }
  state.drop_claim_on(fresh.answer())  // Someone may have let their time run out.
  state.claims.put(tx.user_id, fresh)
  fresh
}

// Returns the question's position, or fails if the caller may not claim an answer to it now.
fn question_to_claim(state: State, tx: Tx, exam: Str, label: Str) -> Size {
  if tx.role >= head_role {
    fail error.forbidden(
      "the head teacher sees every mark, and so can't mark",
      code: "not_a_marker",
    )
  }

  question = error.found(state.exam(exam).paper.position_of(label))
  if state.claim_of(tx.user_id, tx.now) is some(held)
      and (held.exam != exam or held.question != question) {
    fail error.conflict("mark or release the answer that you hold", code: "already_holding")
  }

  question
}

// Returns the id of the script whose answer the caller gets. This is the only part of a claim that
// reads the scripts.
fn next_script(state: State, tx: Tx, exam: Str, question: Size, suggested: Text?) -> Text? {
  claim if state.exams.row(exam) is not none { succeeds }
  claim if succeeds and result is some(script_id) {
    needs_mark(state, (exam, script_id, question), tx.user_id)
  }

  script_id = next_unmarked(state, exam, question, tx.now) else try suggested
  key = (exam, script_id, question)
  var margins = Margins(state, exam)
  if may_hand_out(edit margins, key, tx.user_id, tx.now) { script_id } else { none }
}

fn next_unmarked(state: State, exam: Str, question: Size, now: Moment) -> Text? {
  for row in state.scripts.all_by(it => it.unmarked).under((exam, question)) {
    (_, script_id) = row.key()
    key = (exam, script_id, question)
    if not state.handed_back.has(key) and not is_held(state, key, now) { return script_id }
  }

  none
}

// How far one claim's search has come. If someone else takes what it `found`, it carries on without
// looking at any script again, so that a marker can't keep losing to others who search beside them.
// In a stale exam it also keeps the order that it `sorted` the scripts into, which is costly.
pub data Search {
  found: Text? = none,
  tried: Set<Text> = Set(),
  sorted: Frozen<List<Text>> = Frozen.of([]),
}

// Finds the script that's nearest to a boundary, of those whose answer this marker may mark again.
// Answers that were handed back come last, and take turns, so that one that nobody can mark holds
// up no other.
pub fn Search.next(self, state: State, exam: Str, label: Str, marker: Str, now: Moment) -> Search {
  var margins = Margins(state, exam)
  question = error.found(margins.paper.position_of(label))
  var search = Search { ..self, found: none }
  if state.stale.has(exam) {
    // It sorts again before it gives up, since others may have joined the queue.
    for sorts_again in [false, true] {
      if sorts_again { search.sorted = Frozen.of(sort_afresh(margins, question)) }
      script_ids = search.sorted
      for script_id in script_ids.value {
        key = (exam, script_id, question)
        if state.handed_back.has(key) { continue }
        if search.finds(edit margins, key, marker, now) { return search }
      }
    }
  } else {
    for row in state.scripts.all_by(it => it.marked_once).under((exam, question)) {
      (_, script_id) = row.key()
      key = (exam, script_id, question)
      if state.handed_back.has(key) { continue }
      if search.finds(edit margins, key, marker, now) { return search }
    }
  }

  for row in state.handed_back.all_by(it => it.turn).under((exam, question)) {
    (_, script_id, _) = row.key()
    if search.finds(edit margins, (exam, script_id, question), marker, now) { return search }
  }

  search
}

fn Search.finds(
  edit self,
  edit margins: Margins,
  key: AnswerKey,
  marker: Str,
  now: Moment,
) -> Bool {
  proved require key.0 == margins.exam

  (_, script_id, _) = key
  if @tried.has(script_id) { return false }
  @tried.add(script_id)
  if not may_hand_out(edit margins, key, marker, now) { return false }
  @found = script_id
  true
}

// The ids of the scripts in `marked_once`, in the order that it would have if their distances were
// up to date.
fn sort_afresh(margins: Margins, question: Size) -> List<Text> {
  rows = margins.state.scripts.all_by(it => it.marked_once).under((margins.exam, question))
  places = rows.map(row => {
    (_, script_id) = row.key()
    (_, _, _, place) = row.walk_key()
    distance = row.read(script => distance_of(margins.paper, margins.in_force, script.answers))
      else panic("an adjustment leaves a script with a total")
    (distance.units, place, script_id)
  })

  places.sorted().map(((_, _, script_id)) => copy script_id)
}

fn may_hand_out(edit margins: Margins, key: AnswerKey, marker: Str, now: Moment) -> Bool {
  proved require key.0 == margins.exam
  claim if result { needs_mark(margins.state, key, marker) }

  (exam, script_id, question) = key
  script = margins.state.scripts.get((exam, script_id)) else return false
  answer = script.answers[question]
  answer.is_open_to(marker)
    and (answer is :unmarked
      or margins.yardstick(script.answers).is_ordered(script.answers, question))
    and not is_held(margins.state, key, now)
}

fn is_held(state: State, answer: AnswerKey, now: Moment) -> Bool {
  state.claims.find(it => it.answer, answer) is some((_, held)) and now < held.until
}

// Ends the caller's claim, and returns it.
fn end_claim(edit state: State, tx: Tx, id: Str) -> Claim {
  if state.claim_of(tx.user_id, tx.now) is some(held) and held.id == id {
    state.claims.remove(tx.user_id)
    return held
  }

  fail error.not_found("you don't hold that claim, or its time has run out")
}

// Ends the caller's claim, and sends its answer to the back of the queue.
pub fn release(edit state: State, tx: Tx, id: Str, turn: Str) {
  held = end_claim(edit state, tx, id)
  state.handed_back.put(held.answer(), turn)
}

pub fn record_mark(edit state: State, tx: Tx, id: Str, mark: Mark) {
  // A mark is taken just when it's for the claim that they hold, and within that question's worth.
  claim succeeds
    == (old state.claim_of(tx.user_id, tx.now) is some(held)
      and held.id == id
      and state.exams.row(held.exam) is some(sat)
      and not sat.is_final
      and mark <= sat.paper.questions[held.question].out_of)

  // It's saved as it was given, and the script takes its new place in the queue.
  claim if succeeds {
    old state.claim_of(tx.user_id, tx.now) is some(held)
      and state.exams.row(held.exam) is some(sat)
      and state.scripts.row((held.exam, held.script_id)) is some(script)
      and script.answers[held.question].markings().last() == Marking { marker: tx.user_id, mark }
      and is_distance_of(sat.paper, state.in_force_for(held.exam), script.answers, script.distance)
  }

  Claim { exam, script_id, question, .. } = end_claim(edit state, tx, id)
  paper = state.open_exam(exam).paper
  paper.check_within_worth(question, mark)

  var script = state.scripts.get((exam, script_id)) else panic("a claimed script is kept")
  script.insist_fits(paper)
  script.answers[question] = script.answers[question].with_marking(Marking {
    marker: tx.user_id,
    mark,
  }) else panic("a claimed answer can take its holder's mark")

  script.distance = distance_of(paper, state.in_force_for(exam), script.answers)
  tally.save_marked(
    edit state,
    (exam, script_id),
    question,
    paper.questions[question].out_of,
    script,
  )
  state.handed_back.remove((exam, script_id, question))
}
