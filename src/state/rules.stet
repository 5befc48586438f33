// The rules that every change to the stored data has to pass. `rules` lists them by subject, and
// their functions follow in the same order.
//
// In each, `keeps_rule` has the store check the rule at every write, and `proved require` has the
// prover show that no route can break it. They're inline so that each route has to prove that.
part of state

pub State is saved_state.Stored {
  keeps_members = true

  fn add_to_change(before: State, edit after: State, edit _tx: Tx) { after.count_revisions(before) }

  fn rules(before: State, after: State, edit tx: Tx) {
    // A new table won't compile until it's listed here, which is a reminder to give it rules.
    State {
      exams: _,
      scripts: _,
      claims: _,
      texts: _,
      handed_back: _,
      adjustments: _,
      in_force: _,
      tallies: _,
      stale: _,
      revisions: _,
    } = after

    // Exams
    only_head_enters(before, after, edit tx)
    papers_stay(before, after, edit tx)
    margin_kind_stays(before, after, edit tx)
    final_has_scripts(before, after, edit tx)
    final_is_fixed(before, after, edit tx)

    // Scripts
    scripts_fit(before, after, edit tx)
    texts_follow_scripts(before, after, edit tx)
    answers_only_gain(before, after, edit tx)
    only_head_renumbers(before, after, edit tx)

    // The queue
    only_markers_claim(before, after, edit tx)
    claims_last(before, after, edit tx)
    turns_stay(before, after, edit tx)

    // Adjustments
    only_head_adjusts(before, after, edit tx)
    latest_is_in_force(before, after, edit tx)

    // No route can leave a tally out of date. Checking that at every write would mean a recount.
    if not tx.skips_proof {
      proved require every exam: Text {
        every question: Size { keeps_tally(before, after, exam, question) }
      }
    }
  }
}

fn is_head(tx: Tx) -> Bool { tx.role >= head_role }

fn State.is_open(self, exam: Str) -> Bool { @exams.get(exam)?.is_final == false }

// Exams

inline fn only_head_enters(before: State, after: State, edit tx: Tx) {
  holds = after.exams.all_changes(before.exams, (_, _, _) => is_head(tx))
    and after.scripts.all_changes(
      before.scripts,
      (key, was, _) => is_head(tx) or (was is not none and after.scripts.has(key)),
    )
    and after.texts.all_changes(before.texts, (_, _, _) => is_head(tx))
  kept = tx.keeps_rule("only the head teacher sets exams and enters scripts", holds)
  proved require kept
}

inline fn papers_stay(before: State, after: State, edit tx: Tx) {
  holds =
    after.exams.all_changes(before.exams, (_, was, now) => was is none or was?.paper == now?.paper)
  kept = tx.keeps_rule("a paper is never edited or removed", holds)
  proved require kept
}

inline fn margin_kind_stays(before: State, after: State, edit tx: Tx) {
  holds = after.exams.all_changes(before.exams, (_, was, now) => {
    now?.uses_own_margins() == (was?.uses_own_margins() else true)
  })

  kept = tx.keeps_rule("an exam keeps the kind of margins that it has", holds)
  proved require kept
}

inline fn final_has_scripts(before: State, after: State, edit tx: Tx) {
  holds = after.exams.all_changes(before.exams, (exam, _, now) => {
    now?.is_final != true or after.scripts.count_under(exam) > 0
  })

  kept = tx.keeps_rule("an exam with no scripts isn't finalized", holds)
  proved require kept
}

inline fn final_is_fixed(before: State, after: State, edit tx: Tx) {
  holds = after.exams.all_old_rows(before.exams, exam => not exam.is_final)
    and after.scripts.all_changes(before.scripts, ((exam, _), _, _) => after.is_open(exam))
    and after.tallies.all_changes(before.tallies, ((exam, _), _, _) => after.is_open(exam))
  kept = tx.keeps_rule("nothing changes in an exam that's final", holds)
  proved require kept
}

// Scripts

inline fn scripts_fit(before: State, after: State, edit tx: Tx) {
  holds = after.scripts.all_changes(before.scripts, ((exam, _), _, now) => {
    script = now else return true
    after.exams.get(exam) is some(sat) and script.fits(sat.paper)
  })

  kept =
    tx.keeps_rule("a script has an answer for each question, and no mark above its worth", holds)
  proved require kept
}

// With this, the rules on scripts cover what the students wrote too.
inline fn texts_follow_scripts(before: State, after: State, edit tx: Tx) {
  holds = after.texts.all_changes(before.texts, (key, was, _) => {
    (exam, script_id, _) = key
    after.scripts.has((exam, script_id)) != before.scripts.has((exam, script_id))
      or (was is none
        and before.answer_at(key) is some(:blank)
        and after.answer_at(key) is some(:unmarked))
  })

  kept = tx.keeps_rule("a text comes only with its answer, and goes with its script", holds)
  proved require kept
}

// No mark or ruling is changed or lost, and none comes in with a new script.
inline fn answers_only_gain(before: State, after: State, edit tx: Tx) {
  holds = after.scripts.all_changes(before.scripts, (key, was, now) => match (was, now) {
    (some(old_script), some(script)) => is_marked_by_holder(before, tx, key, old_script, script)
      or (is_head(tx) and is_ruled_on_or_added_to(old_script, script))
      or differs_only_in_distance_or_roll(old_script, script)
    (some(script), none) | (none, some(script)) => not script.has_marks()
    (none, none) => true
  })

  kept = tx.keeps_rule(
    "answers only gain their holder's mark, or the head teacher's ruling or added page",
    holds,
  )
  proved require kept
}

// Whether the only change to a script's answers is the caller's mark on the one that they held.
fn is_marked_by_holder(before: State, tx: Tx, key: ScriptKey, was: Script, now: Script) -> Bool {
  held = before.claim_of(tx.user_id, tx.now) else return false
  if (held.exam, held.script_id) != key { return false }
  added = now.answers.get(held.question)?.markings().last() else return false

  var expected = copy was.answers
  expected[held.question] = expected[held.question].with_marking(added) else return false
  added.marker == tx.user_id and now.answers == expected
}

// One change may do either of these to a script, but not both.
fn is_ruled_on_or_added_to(was: Script, now: Script) -> Bool {
  all_edits(was, now, has_one_more_ruling) or all_edits(was, now, is_added_page)
}

// Whether each of a script's answers is as it was, or has changed as `is_allowed` lets it.
inline fn all_edits(was: Script, now: Script, is_allowed: pure fn(Answer, Answer) -> Bool) -> Bool {
  was.answers.size == now.answers.size and every at in 0..now.answers.size {
    now.answers[at] == was.answers[at] or is_allowed(was.answers[at], now.answers[at])
  }
}

fn has_one_more_ruling(was: Answer, now: Answer) -> Bool {
  now.rulings().last() is some(added) and was.with_ruling(added) == now
}

fn is_added_page(was: Answer, now: Answer) -> Bool { was is :blank and now is :unmarked }

fn differs_only_in_distance_or_roll(was: Script, now: Script) -> Bool {
  now == Script { ..was, distance: now.distance, roll: now.roll }
}

inline fn only_head_renumbers(before: State, after: State, edit tx: Tx) {
  holds = after.scripts.all_changes(before.scripts, ((_, script_id), was, now) => {
    script = now else return true
    roll = script.roll_for(script_id)
    old_script = was else return roll.entered_as == roll.number
    old_roll = old_script.roll_for(script_id)
    roll == old_roll
      or (is_head(tx)
        and script == Script { ..old_script, roll: Roll { ..old_roll, number: roll.number } })
  })

  kept = tx.keeps_rule(
    "only the head teacher corrects a roll number, and that changes nothing else of the script",
    holds,
  )
  proved require kept
}

// The queue

inline fn only_markers_claim(before: State, after: State, edit tx: Tx) {
  holds = after.claims.all_changes(before.claims, (marker, _, held) => {
    held is none or (marker == tx.user_id and not is_head(tx))
  })

  kept = tx.keeps_rule("only a marker claims an answer, and only for themselves", holds)
  proved require kept
}

inline fn claims_last(before: State, after: State, edit tx: Tx) {
  holds = after.claims.all_changes(before.claims, (marker, was, now) => {
    held = was else return true
    (now?.id == held.id and now?.answer() == held.answer())
      or may_end(before, after, tx, marker, held)
  })

  kept = tx.keeps_rule("a marker keeps their answer until their claim has cause to end", holds)
  proved require kept
}

// Whether the marker's time has run out, they've handed the answer back or been dismissed, it has
// moved on, or its exam is final.
fn may_end(before: State, after: State, tx: Tx, marker: Str, held: Claim) -> Bool {
  tx.now >= held.until
    or (marker == tx.user_id and after.handed_back.has(held.answer()))
    or tx.members.get(marker)?.disabled == true
    or has_moved_on(before, after, held.answer())
    or after.exams.get(held.exam)?.is_final == true
}

// Whether the answer has been withdrawn, or has changed, which takes a mark or a ruling.
fn has_moved_on(before: State, after: State, key: AnswerKey) -> Bool {
  now = after.answer_at(key)
  now is none or now != before.answer_at(key)
}

inline fn turns_stay(before: State, after: State, edit tx: Tx) {
  holds = after.handed_back.all_changes(before.handed_back, (key, _, turn) => match turn {
    some(_) => before.claim_of(tx.user_id, tx.now)?.answer() == key
    none => has_moved_on(before, after, key)
  })

  kept = tx.keeps_rule("only its holder sends an answer to the back, and it stays there", holds)
  proved require kept
}

// Adjustments

inline fn only_head_adjusts(before: State, after: State, edit tx: Tx) {
  holds = after.adjustments.all_changes(
    before.adjustments,
    ((exam, _), was, _) => is_head(tx) and was is none and after.is_open(exam),
  )
    and after.in_force.all_changes(
      before.in_force,
      (exam, _, _) => is_head(tx) and after.is_open(exam),
    )
  kept = tx.keeps_rule(
    "only the head teacher adjusts, in an open exam, and no adjustment is edited",
    holds,
  )
  proved require kept
}

inline fn latest_is_in_force(before: State, after: State, edit tx: Tx) {
  holds = after.adjustments.all_changes(before.adjustments, ((exam, earlier), _, _) => {
    earlier == before.adjustments.count_under(exam) and puts_one_in_force(before, after, exam)
  })
    and after.in_force.all_changes(
      before.in_force,
      (exam, _, _) => puts_one_in_force(before, after, exam),
    )
  kept = tx.keeps_rule("an adjustment comes into force just when it's listed", holds)
  proved require kept
}

// Whether the change lists the exam's next adjustment, and that's all that it puts in force.
fn puts_one_in_force(before: State, after: State, exam: Str) -> Bool {
  made = after.adjustments.get((exam, before.adjustments.count_under(exam))) else return false
  after.in_force_for(exam).value == before.in_force_for(exam).with_latest(made)
}
