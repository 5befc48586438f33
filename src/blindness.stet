// Proves that stored marks, rulings and adjustments reach a marker only through which answer
// they're handed, if any. Nothing calls this code.
//
// Each function answers one request twice: on the stored data, and with any other scripts and
// adjustments in place of the stored ones. Rulings, marks and who gave them are kept nowhere else.
// `fails nothing` makes sure that refusals are caught and compared too.
part of marking

// How a request ends.
type Ending<T> = replied(T) | refused(error.Error)

fn ending_of<T>(request: fn() -> T fails error.Error) -> Ending<T> {
  :replied(request() catch refusal { return :refused(refusal) })
}

fn with_secrets(state: State, secrets: State) -> State {
  var other = copy state
  other.scripts = copy secrets.scripts
  other.adjustments = copy secrets.adjustments
  other.in_force = copy secrets.in_force
  other.tallies = copy secrets.tallies
  other.stale = copy secrets.stale
  other
}

pub fn showing_a_claim_is_blind(
  state: State,
  secrets: State,
  marker: Str,
  now: Moment,
) -> ProofOnly<Bool> fails nothing {
  claim result

  other = with_secrets(state, secrets)
  a = ending_of(() => current_view(state, marker, now))
  b = ending_of(() => current_view(other, marker, now))
  proof_only(identical(a, b))
}

pub fn marking_is_blind(
  edit state: State,
  secrets: State,
  tx: Tx,
  id: Str,
  mark: Mark,
) -> ProofOnly<Bool> fails nothing {
  claim result

  var other = with_secrets(state, secrets)
  a = ending_of(() => record_mark(edit state, tx, id, mark))

  // allow(lost-edit): only the reply matters
  b = ending_of(() => record_mark(edit other, tx, id, mark))
  proof_only(identical(a, b))
}

pub fn releasing_is_blind(
  edit state: State,
  secrets: State,
  tx: Tx,
  id: Str,
  turn: Str,
) -> ProofOnly<Bool> fails nothing {
  claim result

  var other = with_secrets(state, secrets)
  a = ending_of(() => queue.release(edit state, tx, id, turn))

  // allow(lost-edit): only the reply matters
  b = ending_of(() => queue.release(edit other, tx, id, turn))
  proof_only(identical(a, b))
}

// The search's answer isn't sent, but its refusal is.
pub fn searching_is_blind(
  state: State,
  secrets: State,
  search: Search,
  other_search: Search,
  exam: Str,
  label: Str,
  marker: Str,
  now: Moment,
) -> ProofOnly<Bool> fails nothing {
  claim result

  other = with_secrets(state, secrets)
  a = ending_of(() => { _ = search.next(state, exam, label, marker, now) })

  b = ending_of(() => { _ = other_search.next(other, exam, label, marker, now) })

  proof_only(identical(a, b))
}

// The marks may decide whether there's an answer, and which. Its text is all that shows of that, so
// nothing tells a second marking from a first, or one student from another.
pub fn claiming_is_blind(
  edit state: State,
  secrets: State,
  tx: Tx,
  exam: Str,
  label: Str,
  suggested: Text?,
  other_suggested: Text?,
  new_id: Str,
) -> ProofOnly<Bool> fails nothing {
  claim result

  var other = with_secrets(state, secrets)
  a = ending_of(() => claim_and_view(edit state, tx, exam, label, suggested, new_id))

  // allow(lost-edit): only the reply matters
  b = ending_of(() => claim_and_view(edit other, tx, exam, label, other_suggested, new_id))
  prove a is :replied(_) or identical(a, b)
  match (a, b) {
    (:replied(some(one)), :replied(some(two))) =>
      proof_only(identical(ClaimView { ..one, answer: two.answer }, two))
    (:replied(_), :replied(_)) => proof_only(true)
    else => proof_only(identical(a, b))
  }
}
