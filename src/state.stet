// The stored data, and the rules that every change to it has to pass.
part finality

import error
import random
import server/saved_state { Tx }
import server/store
import ./adjustment { Adjustment, InForce }
import ./answer { Answer }
import ./margins { Margins, is_sure, sure_by }
import ./marks { Marks, half_mark }
import ./paper { Paper }
import ./tally { Tally, keeps_tally }
import ./yardstick { Yardstick }

// The head teacher's role. Everyone else who can sign in is a marker.
pub const head_role = 1

pub type Exam {
  pub readonly paper: Paper,
  pub readonly is_final: Bool = false,
  is_final_by_own_margins: Bool = false,
}

pub Exam is store.Row

pub fn Exam.new(take paper: Paper) -> Exam {
  proved require paper.rule.counts_each_once()

  Exam { paper }
}

// An exam that was finalized before markers had margins of their own keeps the ranges that it had.
pub fn Exam.uses_own_margins(self) -> Bool { not @is_final or @is_final_by_own_margins }

// The roll number that a script goes by, and the one that it was first entered under.
pub data Roll { number: Text, entered_as: Text }

// What one student handed in, with an answer for each of the paper's questions, in its order.
// `draw` is random, and seeds its places in the queue. Second markings go by `distance` first,
// which is from the total to the nearest boundary, and is none until there's a total. After an
// adjustment it's out of date for as long as `State.stale` says.
pub data Script { answers: List<Answer>, draw: Int, distance: Marks? = none, roll: Roll? = none }

// A script from before there were corrections has no `roll`, and its id is its roll number.
pub fn Script.roll_for(self, script_id: Str) -> Roll {
  @roll else Roll { number: script_id, entered_as: script_id }
}

// Each question has a random order of its own, so that a marker can't work out the student from the
// roll, or match up one student's answers.
fn Script.place_in(self, question: Size) -> Int {
  var rng = random.stream(@draw, question)
  rng.below(1 << 62)
}

// A ruling counts as a mark here.
pub fn Script.has_marks(self) -> Bool { @answers.any(it => it is not :blank | :unmarked) }

pub fn Script.fits(self, paper: Paper) -> Bool {
  @answers.size == paper.questions.size
    and every at in 0..@answers.size { @answers[at].is_within(paper.questions[at].out_of) }
}

pub spec fn Script.has_gap(self, question: Int, marker: Str?, halves: Int) -> Bool {
  0 <= question < @answers.size and @answers[question].has_gap(marker, halves)
}

// A marker's hold on one answer, which keeps other markers from getting it.
pub data Claim { id: Text, exam: Text, script_id: Text, question: Size, until: Moment }
pub Claim is store.Row { script_id as "student" }

pub fn Claim.answer(self) -> AnswerKey { (@exam, @script_id, @question) }

// A script's id never changes, so a roll number is corrected without moving anything. Look a roll
// number up with `State.find_script`, and never use one as an id.
pub type ScriptKey = (Text, Text)       // exam and script id
pub type AnswerKey = (Text, Text, Int)  // exam, script id and question

pub data ScriptIndexes {
  number: store.Index<(Text, Text)>,  // exam and roll number
  unmarked: store.Index<(Text, Int, Int)>,  // exam, question and place
  marked_once: store.Index<(Text, Int, Int, Int)>,  // exam, question, distance and place
  gaps: store.Index<(Text, Int, Int)>,  // exam, question, and half marks between its two marks
  own_gaps: store.Index<(Text, Int, Text, Int)>,  // the same, with each of its markers
}

pub ScriptIndexes is store.Indexes<ScriptKey, Script> {
  fn add_keys(edit self, key: ScriptKey, script: Script) {
    claim every sought: (Text, Text) {
      @number.has(sought)
        == ((old @number).has(sought) or sought == (key.0, script.roll_for(key.1).number))
    }

    claim every sought: (Text, Int, Int) {
      @gaps.has(sought)
        == ((old @gaps).has(sought)
          or (sought.0 == key.0 and script.has_gap(sought.1, none, sought.2)))
    }

    claim every sought: (Text, Int, Text, Int) {
      @own_gaps.has(sought)
        == ((old @own_gaps).has(sought)
          or (sought.0 == key.0 and script.has_gap(sought.1, sought.2, sought.3)))
    }

    // The store refuses any change that would give two of an exam's scripts one roll number.
    (exam, script_id) = key
    @number.add_unique((exam, script.roll_for(script_id).number))

    for question, each_answer in script.answers {
      invariant every sought: (Text, Int, Int) {
        @gaps.has(sought)
          == ((old @gaps).has(sought)
            or (sought.0 == exam
              and sought.1 < question
              and script.has_gap(sought.1, none, sought.2)))
      }

      invariant every sought: (Text, Int, Text, Int) {
        @own_gaps.has(sought)
          == ((old @own_gaps).has(sought)
            or (sought.0 == exam
              and sought.1 < question
              and script.has_gap(sought.1, sought.2, sought.3)))
      }

      match each_answer {
        :unmarked => @unmarked.add((exam, question, script.place_in(question)))
        :once(_) => if script.distance is some(distance) {
          @marked_once.add((exam, question, distance.units, script.place_in(question)))
        }
        :blank | :twice(_, _) | :ruled(_) => {}
      }

      if each_answer.pair() is some((first, second)) {
        gap = (first.mark - second.mark).abs().units / half_mark.units
        @gaps.add((exam, question, gap))
        @own_gaps.add((exam, question, first.marker, gap))
        @own_gaps.add((exam, question, second.marker, gap))
      }
    }
  }
}

pub data ClaimIndexes { answer: store.Index<AnswerKey> }

pub ClaimIndexes is store.Indexes<Text, Claim> {
  // The store refuses any change that would give one answer to two markers.
  fn add_keys(edit self, _marker: Text, held: Claim) { @answer.add_unique(held.answer()) }
}

pub data HandedBackIndexes { turn: store.Index<(Text, Int, Text)> }  // exam, question and turn

pub HandedBackIndexes is store.Indexes<AnswerKey, Text> {
  fn add_keys(edit self, key: AnswerKey, turn: Text) {
    (exam, _, question) = key
    @turn.add((exam, question, turn))
  }
}

// The scripts that come `after` this id may have their distance from before an adjustment.
pub data Stale { after: Text = "", due: Moment }

pub data StaleIndexes { due: store.Due }

pub StaleIndexes is store.Indexes<Text, Stale> {
  fn add_keys(edit self, _exam: Text, stale: Stale) { @due.add(stale.due) }
}

pub type State {
  pub exams: store.Table<Text, Exam> = store.Table(),
  pub scripts: store.Table<ScriptKey, Script, store.InMemory, ScriptIndexes> = store.Table(),

  // These are keyed by marker, since each holds one answer at a time.
  pub claims: store.Table<Text, Claim, store.InMemory, ClaimIndexes> = store.Table(),

  // The answers that wait at the back of the queue, until their next mark or a ruling. Each has a
  // turn, which is an id that sorts after those of the answers that were handed back before it.
  pub handed_back: store.Table<AnswerKey, Text, store.InMemory, HandedBackIndexes> = store.Table(),

  // What the students wrote is most of the data, and is only read when it's marked.
  pub texts: store.Table<AnswerKey, Text, store.OnDisk> = store.Table(),

  // Every adjustment that was made, by its exam and how many that exam had before it.
  pub adjustments: store.Table<(Text, Int), Adjustment> = store.Table(),

  // What each exam's adjustments come to. An exam that never had one has no row.
  pub in_force: store.Table<Text, Frozen<InForce>> = store.Table(),

  // The gaps between adjusted marks, for each exam and question that has had an adjustment.
  pub tallies: store.Table<(Text, Int), Frozen<Tally>> = store.Table(),

  // The exams whose scripts' distances are still being brought up to date.
  pub stale: store.Table<Text, Stale, store.InMemory, StaleIndexes> = store.Table(),

  // How many changes have edited each exam's answers or adjustments.
  revisions: store.Table<Text, Int> = store.Table(),
}

pub State is store.Tables

pub const database = saved_state.Database<State>.new()

// Fails with 404 if there's no such exam.
pub fn State.exam(self, id: Str) -> Exam { error.found(@exams.get(id)) }

// The same, but it also fails with 409 if the exam is final.
pub fn State.open_exam(self, id: Str) -> Exam {
  exam = @exam(id)
  if exam.is_final {
    fail error.conflict("this exam's placements are final", code: "exam_final")
  }

  exam
}

pub spec fn State.goes_by(self, key: ScriptKey, student: Str) -> Bool {
  @scripts.row(key) is some(script) and script.roll_for(key.1).number == student
}

pub spec fn State.has_student(self, exam: Str, student: Str) -> Bool {
  any script_id: Text { @goes_by((exam, script_id), student) }
}

pub spec fn State.differs_only_in_scripts(self, was: State) -> Bool {
  identical(self, State { ..was, scripts: @scripts })
}

// Returns the id of the script that goes by this roll number now, and that script.
pub fn State.find_script(self, exam: Str, student: Str) -> (Text, Script)? {
  claim every script_id: Text {
    @goes_by((exam, script_id), student) == (result?.0 == script_id)
  }

  claim if result is some((script_id, script)) {
    identical(@scripts.row((exam, script_id)), some(script))
  }

  ((_, script_id), script) = try @scripts.find(it => it.number, (exam, student))
  (script_id, script)
}

pub fn State.in_force_for(self, exam: Str) -> Frozen<InForce> {
  @in_force.get(exam) else Frozen.of(InForce {})
}

// This doesn't copy the rest of the script, since the rules call it for every mark.
fn State.answer_at(self, key: AnswerKey) -> Answer? {
  (exam, script_id, question) = key
  try @scripts.read((exam, script_id), script => script.answers.get(question))
}

pub fn State.text_of(self, key: AnswerKey) -> Text {
  @texts.get(key) else panic("an answer that isn't blank has its text")
}

// Returns none if the marker has no claim, or its time has run out.
pub fn State.claim_of(self, marker: Str, now: Moment) -> Claim? {
  claim if result is some(held) { @claims.row(marker) == held and now < held.until }

  held = try @claims.get(marker)
  if now < held.until { held } else { none }
}

pub fn State.drop_claim_on(edit self, key: AnswerKey) {
  if @claims.find(it => it.answer, key) is some((marker, _)) { @claims.remove(marker) }
}

pub State is saved_state.Stored {
  keeps_members = true

  fn add_to_change(before: State, edit after: State, edit _tx: Tx) { after.count_revisions(before) }

  fn rules(before: State, after: State, edit tx: Tx) {
    // A new table won't compile until it's listed here.
    State {
      exams,
      scripts,
      claims,
      texts,
      handed_back,
      adjustments,
      in_force,
      tallies,
      stale: _,
      revisions: _,
    } = after

    is_head = tx.role >= head_role
    set_by_head = exams.all_changes(before.exams, (_, _, _) => is_head)
      and scripts.all_changes(
        before.scripts,
        (key, was, _) => is_head or (was is not none and scripts.has(key)),
      )
      and texts.all_changes(before.texts, (_, _, _) => is_head)
    kept_set_by_head =
      tx.keeps_rule("only the head teacher sets exams and enters scripts", set_by_head)
    proved require kept_set_by_head

    held_by_marker = claims.all_changes(before.claims, (marker, _, held) => {
      held is none or (marker == tx.user_id and not is_head)
    })

    kept_held_by_marker =
      tx.keeps_rule("only a marker claims an answer, and only for themselves", held_by_marker)
    proved require kept_held_by_marker

    claims_last = claims.all_changes(before.claims, (marker, was, now) => {
      held = was else return true
      (now?.id == held.id and now?.answer() == held.answer())
        or may_end(before, after, tx, marker, held)
    })

    kept_claims_last =
      tx.keeps_rule("a marker keeps their answer until their claim has cause to end", claims_last)
    proved require kept_claims_last

    turns_stay = handed_back.all_changes(before.handed_back, (key, _, turn) => match turn {
      some(_) => before.claim_of(tx.user_id, tx.now)?.answer() == key
      none => has_moved_on(before, after, key)
    })

    kept_turns_stay =
      tx.keeps_rule("only its holder sends an answer to the back, and it stays there", turns_stay)
    proved require kept_turns_stay

    marks_stay = scripts.all_changes(before.scripts, (key, was, now) => match (was, now) {
      (some(old_script), some(script)) => is_marked_by_holder(before, tx, key, old_script, script)
        or (is_head and is_only_ruled_on(old_script, script))
        or (is_head and is_only_added_to(old_script, script))
        or script == Script { ..old_script, distance: script.distance, roll: script.roll }
      (some(script), none) | (none, some(script)) => not script.has_marks()
      (none, none) => true
    })

    kept_marks_stay = tx.keeps_rule(
      "a mark is added by the answer's holder and a ruling by the head teacher, and neither changes",
      marks_stay,
    )
    proved require kept_marks_stay

    renumbered_by_head = scripts.all_changes(before.scripts, ((_, script_id), was, now) => {
      script = now else return true
      roll = script.roll_for(script_id)
      old_script = was else return roll.entered_as == roll.number
      old_roll = old_script.roll_for(script_id)
      roll == old_roll
        or (is_head
          and script == Script { ..old_script, roll: Roll { ..old_roll, number: roll.number } })
    })

    kept_renumbered_by_head = tx.keeps_rule(
      "only the head teacher corrects a roll number, and that changes nothing else of the script",
      renumbered_by_head,
    )
    proved require kept_renumbered_by_head

    marks_fit = scripts.all_changes(before.scripts, ((exam, _), _, now) => {
      script = now else return true
      exams.get(exam) is some(sat) and script.fits(sat.paper)
    })

    kept_marks_fit = tx.keeps_rule(
      "a script has an answer for each question, and no mark above its worth",
      marks_fit,
    )
    proved require kept_marks_fit

    adjusted_by_head = adjustments.all_changes(
      before.adjustments,
      ((exam, _), was, _) => is_head and was is none and exams.get(exam)?.is_final == false,
    )
      and in_force.all_changes(
        before.in_force,
        (exam, _, _) => is_head and exams.get(exam)?.is_final == false,
      )
    kept_adjusted_by_head = tx.keeps_rule(
      "only the head teacher adjusts, in an open exam, and no adjustment is edited",
      adjusted_by_head,
    )
    proved require kept_adjusted_by_head

    latest_in_force = adjustments.all_changes(before.adjustments, ((exam, earlier), _, _) => {
      earlier == before.adjustments.count_under(exam) and puts_one_in_force(before, after, exam)
    })
      and in_force.all_changes(
        before.in_force,
        (exam, _, _) => puts_one_in_force(before, after, exam),
      )
    kept_latest_in_force =
      tx.keeps_rule("an adjustment comes into force just when it's listed", latest_in_force)
    proved require kept_latest_in_force

    paper_is_fixed =
      exams.all_changes(before.exams, (_, was, now) => was is none or was?.paper == now?.paper)
    kept_paper_is_fixed = tx.keeps_rule("a paper is never edited or removed", paper_is_fixed)
    proved require kept_paper_is_fixed

    ranges_stay = exams.all_changes(before.exams, (_, was, now) => {
      now?.uses_own_margins() == (was?.uses_own_margins() else true)
    })

    kept_ranges_stay = tx.keeps_rule("an exam keeps the kind of margins that it has", ranges_stay)
    proved require kept_ranges_stay

    // The rules on scripts then cover what the students wrote too.
    texts_follow_scripts = texts.all_changes(before.texts, (key, was, _) => {
      (exam, script_id, _) = key
      scripts.has((exam, script_id)) != before.scripts.has((exam, script_id))
        or (was is none
          and before.answer_at(key) is some(:blank)
          and after.answer_at(key) is some(:unmarked))
    })

    kept_texts_follow_scripts = tx.keeps_rule(
      "a text comes only with its answer, and goes with its script",
      texts_follow_scripts,
    )
    proved require kept_texts_follow_scripts

    final_has_scripts = exams.all_changes(before.exams, (exam, _, now) => {
      now?.is_final != true or scripts.count_under(exam) > 0
    })

    kept_final_has_scripts =
      tx.keeps_rule("an exam with no scripts isn't finalized", final_has_scripts)
    proved require kept_final_has_scripts

    final_is_fixed = exams.all_old_rows(before.exams, exam => not exam.is_final)
      and scripts.all_changes(
        before.scripts,
        ((exam, _), _, _) => exams.get(exam)?.is_final == false,
      )
      and tallies.all_changes(
        before.tallies,
        ((exam, _), _, _) => exams.get(exam)?.is_final == false,
      )
    kept_final_is_fixed = tx.keeps_rule("nothing changes in an exam that's final", final_is_fixed)
    proved require kept_final_is_fixed

    // No route can leave a tally out of date. Checking that at every write would mean a recount.
    if not tx.skips_proof {
      proved require every exam: Text {
        every question: Size { keeps_tally(before, after, exam, question) }
      }
    }
  }
}

// Whether the marker's time has run out, they've handed the answer back or been dismissed, it has
// moved on, or its exam is final.
fn may_end(before: State, after: State, tx: Tx, marker: Str, held: Claim) -> Bool {
  tx.now >= held.until
    or (marker == tx.user_id and after.handed_back.has(held.answer()))
    or tx.members.get(marker)?.disabled == true
    or has_moved_on(before, after, held.answer())
    or after.exams.get(held.exam)?.is_final == true
}

// Whether the answer has been withdrawn, or has changed, which takes a mark or a ruling.
fn has_moved_on(before: State, after: State, key: AnswerKey) -> Bool {
  now = after.answer_at(key)
  now is none or now != before.answer_at(key)
}

// Whether the only change to a script's answers is the caller's mark on the one that they held.
fn is_marked_by_holder(before: State, tx: Tx, key: ScriptKey, was: Script, now: Script) -> Bool {
  held = before.claim_of(tx.user_id, tx.now) else return false
  if (held.exam, held.script_id) != key { return false }
  added = now.answers.get(held.question)?.markings().last() else return false

  var expected = copy was.answers
  expected[held.question] = expected[held.question].with_marking(added) else return false
  added.marker == tx.user_id and now.answers == expected
}

// Whether the change lists the exam's next adjustment, and that's all that it puts in force.
fn puts_one_in_force(before: State, after: State, exam: Str) -> Bool {
  made = after.adjustments.get((exam, before.adjustments.count_under(exam))) else return false
  after.in_force_for(exam).value == before.in_force_for(exam).with_latest(made)
}

// Whether each of a script's answers is as it was, or has just one more ruling.
fn is_only_ruled_on(was: Script, now: Script) -> Bool {
  was.answers.size == now.answers.size and every at in 0..now.answers.size {
    now.answers[at] == was.answers[at]
      or (now.answers[at].rulings().last() is some(added)
        and was.answers[at].with_ruling(added) == now.answers[at])
  }
}

// Whether each of a script's answers is as it was, or was missing and now awaits its first mark.
fn is_only_added_to(was: Script, now: Script) -> Bool {
  was.answers.size == now.answers.size and every at in 0..now.answers.size {
    now.answers[at] == was.answers[at]
      or (was.answers[at] is :blank and now.answers[at] is :unmarked)
  }
}
