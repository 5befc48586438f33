// The rules that every change to the stored data has to pass.
part of state

pub State is saved_state.Stored {
  keeps_members = true

  fn add_to_change(before: State, edit after: State, edit _tx: Tx) { after.count_revisions(before) }

  fn rules(before: State, after: State, edit tx: Tx) {
    // A new table won't compile until it's listed here.
    State {
      exams,
      scripts,
      claims,
      texts,
      handed_back,
      adjustments,
      in_force,
      tallies,
      stale: _,
      revisions: _,
    } = after

    is_head = tx.role >= head_role
    set_by_head = exams.all_changes(before.exams, (_, _, _) => is_head)
      and scripts.all_changes(
        before.scripts,
        (key, was, _) => is_head or (was is not none and scripts.has(key)),
      )
      and texts.all_changes(before.texts, (_, _, _) => is_head)
    kept_set_by_head =
      tx.keeps_rule("only the head teacher sets exams and enters scripts", set_by_head)
    proved require kept_set_by_head

    held_by_marker = claims.all_changes(before.claims, (marker, _, held) => {
      held is none or (marker == tx.user_id and not is_head)
    })

    kept_held_by_marker =
      tx.keeps_rule("only a marker claims an answer, and only for themselves", held_by_marker)
    proved require kept_held_by_marker

    claims_last = claims.all_changes(before.claims, (marker, was, now) => {
      held = was else return true
      (now?.id == held.id and now?.answer() == held.answer())
        or may_end(before, after, tx, marker, held)
    })

    kept_claims_last =
      tx.keeps_rule("a marker keeps their answer until their claim has cause to end", claims_last)
    proved require kept_claims_last

    turns_stay = handed_back.all_changes(before.handed_back, (key, _, turn) => match turn {
      some(_) => before.claim_of(tx.user_id, tx.now)?.answer() == key
      none => has_moved_on(before, after, key)
    })

    kept_turns_stay =
      tx.keeps_rule("only its holder sends an answer to the back, and it stays there", turns_stay)
    proved require kept_turns_stay

    marks_stay = scripts.all_changes(before.scripts, (key, was, now) => match (was, now) {
      (some(old_script), some(script)) => is_marked_by_holder(before, tx, key, old_script, script)
        or (is_head and is_only_ruled_on(old_script, script))
        or (is_head and is_only_added_to(old_script, script))
        or script == Script { ..old_script, distance: script.distance, roll: script.roll }
      (some(script), none) | (none, some(script)) => not script.has_marks()
      (none, none) => true
    })

    kept_marks_stay = tx.keeps_rule(
      "a mark is added by the answer's holder and a ruling by the head teacher, and neither changes",
      marks_stay,
    )
    proved require kept_marks_stay

    renumbered_by_head = scripts.all_changes(before.scripts, ((_, script_id), was, now) => {
      script = now else return true
      roll = script.roll_for(script_id)
      old_script = was else return roll.entered_as == roll.number
      old_roll = old_script.roll_for(script_id)
      roll == old_roll
        or (is_head
          and script == Script { ..old_script, roll: Roll { ..old_roll, number: roll.number } })
    })

    kept_renumbered_by_head = tx.keeps_rule(
      "only the head teacher corrects a roll number, and that changes nothing else of the script",
      renumbered_by_head,
    )
    proved require kept_renumbered_by_head

    marks_fit = scripts.all_changes(before.scripts, ((exam, _), _, now) => {
      script = now else return true
      exams.get(exam) is some(sat) and script.fits(sat.paper)
    })

    kept_marks_fit = tx.keeps_rule(
      "a script has an answer for each question, and no mark above its worth",
      marks_fit,
    )
    proved require kept_marks_fit

    adjusted_by_head = adjustments.all_changes(
      before.adjustments,
      ((exam, _), was, _) => is_head and was is none and exams.get(exam)?.is_final == false,
    )
      and in_force.all_changes(
        before.in_force,
        (exam, _, _) => is_head and exams.get(exam)?.is_final == false,
      )
    kept_adjusted_by_head = tx.keeps_rule(
      "only the head teacher adjusts, in an open exam, and no adjustment is edited",
      adjusted_by_head,
    )
    proved require kept_adjusted_by_head

    latest_in_force = adjustments.all_changes(before.adjustments, ((exam, earlier), _, _) => {
      earlier == before.adjustments.count_under(exam) and puts_one_in_force(before, after, exam)
    })
      and in_force.all_changes(
        before.in_force,
        (exam, _, _) => puts_one_in_force(before, after, exam),
      )
    kept_latest_in_force =
      tx.keeps_rule("an adjustment comes into force just when it's listed", latest_in_force)
    proved require kept_latest_in_force

    paper_is_fixed =
      exams.all_changes(before.exams, (_, was, now) => was is none or was?.paper == now?.paper)
    kept_paper_is_fixed = tx.keeps_rule("a paper is never edited or removed", paper_is_fixed)
    proved require kept_paper_is_fixed

    ranges_stay = exams.all_changes(before.exams, (_, was, now) => {
      now?.uses_own_margins() == (was?.uses_own_margins() else true)
    })

    kept_ranges_stay = tx.keeps_rule("an exam keeps the kind of margins that it has", ranges_stay)
    proved require kept_ranges_stay

    // The rules on scripts then cover what the students wrote too.
    texts_follow_scripts = texts.all_changes(before.texts, (key, was, _) => {
      (exam, script_id, _) = key
      scripts.has((exam, script_id)) != before.scripts.has((exam, script_id))
        or (was is none
          and before.answer_at(key) is some(:blank)
          and after.answer_at(key) is some(:unmarked))
    })

    kept_texts_follow_scripts = tx.keeps_rule(
      "a text comes only with its answer, and goes with its script",
      texts_follow_scripts,
    )
    proved require kept_texts_follow_scripts

    final_has_scripts = exams.all_changes(before.exams, (exam, _, now) => {
      now?.is_final != true or scripts.count_under(exam) > 0
    })

    kept_final_has_scripts =
      tx.keeps_rule("an exam with no scripts isn't finalized", final_has_scripts)
    proved require kept_final_has_scripts

    final_is_fixed = exams.all_old_rows(before.exams, exam => not exam.is_final)
      and scripts.all_changes(
        before.scripts,
        ((exam, _), _, _) => exams.get(exam)?.is_final == false,
      )
      and tallies.all_changes(
        before.tallies,
        ((exam, _), _, _) => exams.get(exam)?.is_final == false,
      )
    kept_final_is_fixed = tx.keeps_rule("nothing changes in an exam that's final", final_is_fixed)
    proved require kept_final_is_fixed

    // No route can leave a tally out of date. Checking that at every write would mean a recount.
    if not tx.skips_proof {
      proved require every exam: Text {
        every question: Size { keeps_tally(before, after, exam, question) }
      }
    }
  }
}

// Whether the marker's time has run out, they've handed the answer back or been dismissed, it has
// moved on, or its exam is final.
fn may_end(before: State, after: State, tx: Tx, marker: Str, held: Claim) -> Bool {
  tx.now >= held.until
    or (marker == tx.user_id and after.handed_back.has(held.answer()))
    or tx.members.get(marker)?.disabled == true
    or has_moved_on(before, after, held.answer())
    or after.exams.get(held.exam)?.is_final == true
}

// Whether the answer has been withdrawn, or has changed, which takes a mark or a ruling.
fn has_moved_on(before: State, after: State, key: AnswerKey) -> Bool {
  now = after.answer_at(key)
  now is none or now != before.answer_at(key)
}

// Whether the only change to a script's answers is the caller's mark on the one that they held.
fn is_marked_by_holder(before: State, tx: Tx, key: ScriptKey, was: Script, now: Script) -> Bool {
  held = before.claim_of(tx.user_id, tx.now) else return false
  if (held.exam, held.script_id) != key { return false }
  added = now.answers.get(held.question)?.markings().last() else return false

  var expected = copy was.answers
  expected[held.question] = expected[held.question].with_marking(added) else return false
  added.marker == tx.user_id and now.answers == expected
}

// Whether the change lists the exam's next adjustment, and that's all that it puts in force.
fn puts_one_in_force(before: State, after: State, exam: Str) -> Bool {
  made = after.adjustments.get((exam, before.adjustments.count_under(exam))) else return false
  after.in_force_for(exam).value == before.in_force_for(exam).with_latest(made)
}

// Whether each of a script's answers is as it was, or has just one more ruling.
fn is_only_ruled_on(was: Script, now: Script) -> Bool {
  was.answers.size == now.answers.size and every at in 0..now.answers.size {
    now.answers[at] == was.answers[at]
      or (now.answers[at].rulings().last() is some(added)
        and was.answers[at].with_ruling(added) == now.answers[at])
  }
}

// Whether each of a script's answers is as it was, or was missing and now awaits its first mark.
fn is_only_added_to(was: Script, now: Script) -> Bool {
  was.answers.size == now.answers.size and every at in 0..now.answers.size {
    now.answers[at] == was.answers[at]
      or (was.answers[at] is :blank and now.answers[at] is :unmarked)
  }
}
