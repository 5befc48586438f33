// These tests break each rule in `State.rules` on purpose. The routes never do, so nothing else
// would notice if a rule were weakened or removed.
import ./answer { Marking, Ruled, Ruling }
import ./center { quiz_paper }
import ./classes { Class }
import ./marks { Mark }
import ./paper { PaperForm, Question }
import ./placement { Standing }

const start = Moment.epoch()

pub fn empty_state() -> State { State {} }

fn claim_for(question: Size) -> Claim {
  Claim { id: "c", exam: "e", script_id: "s", question, until: start + 30m }
}

fn exam_of_three(is_final: Bool) -> Exam {
  questions = [
    Question { label: "1", out_of: 10 },
    Question { label: "2", out_of: 5 },
    Question { label: "3", out_of: 20 },
  ]
  form = PaperForm {
    title: "Physics",
    questions,
    rule: none,
    classes: [Class { name: "All", from: 0 }],
  }

  Exam { paper: form.to_paper(), is_final }
}

fn marked_by(marker: Str) -> Answer { :once(Marking { marker, mark: 5 }) }

fn set_answer(edit state: State, question: Size, take new: Answer, script_id: Str = "s") {
  expect state.scripts.update(("e", script_id), script => { script.answers[question] = new })
}

// Whether the rules let `user` make this edit. It starts from script "s", in which Asha has marked
// the first answer and holds the second, and whose third was handed back. The one answer of script
// "r" has been ruled on, and Chen has been adjusted.
fn is_allowed(user: Str, make_edit: fn(edit State), now: Moment = start) -> Bool {
  var before = State {}
  before.exams.insert("e", exam_of_three(is_final: false))
  before.exams.insert("closed", exam_of_three(is_final: true))
  answers: List<Answer> = [marked_by("asha"), :unmarked, :unmarked]
  before.scripts.insert(("e", "s"), Script { answers, draw: 0 })
  before.scripts.insert(("e", "r"), Script { answers: [ruled([], [3]), :blank, :blank], draw: 0 })
  before.texts.insert(("e", "s", 0), "F = ma")
  before.claims.insert("asha", claim_for(1))
  before.handed_back.insert(("e", "s", 2), "turn")
  earlier = Adjustment { marker: "chen", question: 0, by: 1, reason: "harsh" }
  before.adjustments.insert(("e", 0), earlier)
  put_in_force(edit before, "e", earlier)

  var after = copy before
  var tx = saved_state.fake_tx(user, now, if user == "head" { head_role } else { 0 })
  make_edit(edit after)
  saved_state.run_rules(before, after, edit tx)
  tx.broken_rule is none
}

test "only the head teacher enters a script, and it has no marks" {
  clean = Script { answers: [:unmarked, :blank, :blank], draw: 0 }
  marked = Script { answers: [marked_by("asha"), :blank, :blank], draw: 0 }
  expect is_allowed("head", state => state.scripts.insert(("e", "t"), clean))
  expect not is_allowed("asha", state => state.scripts.insert(("e", "t"), clean))
  expect not is_allowed("head", state => state.scripts.insert(("e", "t"), marked))
}

test "only a marker claims an answer, and only for themselves" {
  expect is_allowed("bela", state => state.claims.insert("bela", claim_for(2)))
  expect not is_allowed("asha", state => state.claims.insert("bela", claim_for(2)))
  expect not is_allowed("head", state => state.claims.insert("head", claim_for(2)))
}

// Whether `user` may end Asha's claim along with this edit.
fn may_end_claim(user: Str, make_edit: fn(edit State), now: Moment = start) -> Bool {
  is_allowed(user, state => {
    make_edit(edit state)
    state.claims.remove("asha")
  }, now)
}

test "a claim doesn't end without cause" {
  user = each("asha", "bela", "head")
  expect not may_end_claim(user, _ => {}, start + 29m)
  expect may_end_claim(user, _ => {}, start + 30m)
  expect not is_allowed(user, state => state.claims.put("asha", claim_for(2)))
}

test "a claim ends for what happens to its own answer, and not to another" {
  expect may_end_claim("asha", state => set_answer(edit state, 1, marked_by("asha")))
  expect may_end_claim("asha", state => state.handed_back.put(("e", "s", 1), "turn"))
  expect may_end_claim("head", state => set_answer(edit state, 1, ruled([], [5])))
  expect not may_end_claim("head", state => set_answer(edit state, 2, ruled([], [5])))
}

test "only its holder sends an answer to the back, and it stays until it's marked or ruled on" {
  user = each("asha", "bela", "head")
  key: AnswerKey = ("e", "s", 2)
  expect is_allowed(user, state => state.handed_back.put(("e", "s", 1), "turn")) == (user == "asha")
  expect not is_allowed(user, state => state.handed_back.put(key, "earlier turn"))
  expect not is_allowed(user, state => state.handed_back.remove(key))
  for question in [1, 2] {
    is_cleared = is_allowed("head", state => {
      set_answer(edit state, question, ruled([], [5]))
      state.handed_back.remove(key)
    })

    expect is_cleared == (question == 2)
  }
}

test "a mark is added only by the answer's holder, in their own name and in time" {
  expect is_allowed("asha", state => set_answer(edit state, 1, marked_by("asha")))
  expect not is_allowed("asha", state => set_answer(edit state, 1, marked_by("asha")), start + 30m)
  expect not is_allowed("asha", state => set_answer(edit state, 1, marked_by("bela")))
  expect not is_allowed("asha", state => set_answer(edit state, 2, marked_by("asha")))
  expect not is_allowed("bela", state => set_answer(edit state, 1, marked_by("bela")))
}

test "a mark is never changed or removed" {
  user = each("asha", "head")
  expect not is_allowed(user, state => state.scripts.remove(("e", "s")))
  expect not is_allowed(user, state => {
    set_answer(edit state, 1, marked_by(user))
    set_answer(edit state, 0, :unmarked)
  })
}

fn ruled(markings: [Marking], given: [Mark]) -> Answer {
  :ruled(Ruled { markings, rulings: given.map(mark => Ruling { mark, reason: "checked" }) })
}

test "only the head teacher adds a ruling, and it leaves the marks as they were" {
  given = marked_by("asha").markings()
  expect is_allowed("head", state => set_answer(edit state, 0, ruled(given, [10])))
  expect not is_allowed("head", state => set_answer(edit state, 0, ruled(given, [10.5])))
  expect not is_allowed("head", state => set_answer(edit state, 0, ruled([], [10])))
  expect not is_allowed("head", state => set_answer(edit state, 2, ruled(given, [10])))
  expect not is_allowed("asha", state => set_answer(edit state, 0, ruled(given, [10])))
  expect not is_allowed("asha", state => set_answer(edit state, 1, ruled(given, [5])))

  entered = Script { answers: [ruled([], [10]), :blank, :blank], draw: 0 }
  expect not is_allowed("head", state => state.scripts.insert(("e", "t"), entered))
}

test "a ruling is never changed or removed" {
  expect is_allowed("head", state => set_answer(edit state, 0, ruled([], [3, 4]), "r"))
  expect not is_allowed("head", state => state.scripts.remove(("e", "r")))
  for edited in [ruled([], [4]), ruled([], [4, 3]), Answer.unmarked] {
    expect not is_allowed("head", state => set_answer(edit state, 0, edited, "r"))
  }
}

fn set_roll(edit state: State, number: Str, entered_as: Str) {
  expect state.scripts.update(("e", "s"), script => { script.roll = Roll { number, entered_as } })
}

test "only the head teacher corrects a roll number, and what it was entered as stays" {
  user = each("head", "asha", "")
  expect is_allowed(user, state => set_roll(edit state, "t", "s")) == (user == "head")
  expect not is_allowed(user, state => set_roll(edit state, "t", "t"))
  expect not is_allowed(user, state => set_roll(edit state, "s", "t"))

  roll = Roll { number: "t", entered_as: "u" }
  entered = Script { answers: [:blank, :blank, :blank], draw: 0, roll }
  expect not is_allowed(user, state => state.scripts.insert(("e", "t"), entered))
}

test "a correction doesn't come with a mark, a ruling or the end of a claim" {
  expect not may_end_claim("head", state => set_roll(edit state, "t", "s"))
  for (user, new) in [("asha", marked_by("asha")), ("head", ruled([], [5]))] {
    expect not is_allowed(user, state => {
      set_roll(edit state, "t", "s")
      set_answer(edit state, 1, new)
    })
  }
}

const raise = Adjustment { marker: "asha", question: 0, by: 2, reason: "harsh" }

fn put_in_force(edit state: State, exam: Str, made: Adjustment) {
  state.in_force.put(exam, Frozen.of(state.in_force_for(exam).with_latest(made)))
}

fn adjust(edit state: State, exam: Str) {
  state.adjustments.insert((exam, state.adjustments.count_under(exam)), raise)
  put_in_force(edit state, exam, raise)
}

test "only the head teacher adjusts, in an open exam, and it ends no claim" {
  expect is_allowed("head", state => adjust(edit state, "e"))
  expect not is_allowed("asha", state => adjust(edit state, "e"))
  expect not is_allowed("head", state => adjust(edit state, "closed"))
  expect not may_end_claim("head", state => adjust(edit state, "e"))
}

test "an adjustment is listed and put in force together, and is never edited" {
  expect not is_allowed("head", state => put_in_force(edit state, "e", raise))
  expect not is_allowed("head", state => state.adjustments.insert(("e", 1), raise))
  expect not is_allowed("head", state => state.in_force.remove("e"))
  expect not is_allowed("head", state => {
    adjust(edit state, "e")
    put_in_force(edit state, "e", Adjustment { ..raise, marker: "bela" })
  })

  for position in [0, 2] {
    expect not is_allowed("head", state => {
      adjust(edit state, "e")
      state.adjustments.put(("e", position), raise)
    })
  }
}

test "a script fits its exam's paper" {
  over = Answer.once(Marking { marker: "asha", mark: 5.5 })
  expect not is_allowed("asha", state => set_answer(edit state, 1, over))

  short = Script { answers: [:blank, :blank], draw: 0 }
  expect not is_allowed("head", state => state.scripts.insert(("e", "t"), short))
}

test "a paper is never edited or removed" {
  var edited = exam_of_three(is_final: false)
  expect is_allowed("head", state => state.exams.insert("new", edited))
  expect not is_allowed("asha", state => state.exams.insert("new", edited))

  edited.paper.classes.push(Class { name: "Fast", from: 5 })
  expect not is_allowed("head", state => state.exams.put("e", edited))
  expect not is_allowed("head", state => state.exams.remove("e"))
}

test "what a student wrote is entered with their script, and isn't edited" {
  expect is_allowed("head", state => {
    state.scripts.insert(("e", "t"), Script { answers: [:unmarked, :blank, :blank], draw: 0 })
    state.texts.insert(("e", "t", 0), "F = ma")
  })

  expect not is_allowed("head", state => state.texts.put(("e", "s", 0), "F = mv"))
  expect not is_allowed("head", state => state.texts.remove(("e", "s", 0)))
  expect not is_allowed("head", state => state.texts.insert(("closed", "t", 0), "F = ma"))
}

fn add_page(edit state: State, script_id: Str, question: Size) {
  set_answer(edit state, question, :unmarked, script_id)
  state.texts.put(("e", script_id, question), "V = IR")
}

test "only the head teacher adds an answer, where there's none, and it changes no other" {
  user = each("head", "asha", "")
  expect is_allowed(user, state => add_page(edit state, "r", 1)) == (user == "head")
  expect is_allowed(user, state => set_answer(edit state, 1, :unmarked, "r")) == (user == "head")
  for (script_id, question) in [("s", 0), ("s", 1), ("r", 0)] {
    expect not is_allowed(user, state => add_page(edit state, script_id, question))
  }

  expect not is_allowed(user, state => state.texts.put(("e", "r", 1), "V = IR"))
  expect not is_allowed(user, state => set_answer(edit state, 1, marked_by("asha"), "r"))
  expect not is_allowed(user, state => set_answer(edit state, 2, :blank))
  expect not may_end_claim(user, state => add_page(edit state, "r", 1))
  expect not is_allowed(user, state => {
    add_page(edit state, "r", 1)
    set_answer(edit state, 0, ruled([], [4]), "r")
  })
}

test "nothing changes in an exam that's final" {
  script = Script { answers: [:blank, :blank, :blank], draw: 0 }
  open = exam_of_three(is_final: false)
  expect not is_allowed("head", state => state.scripts.insert(("closed", "t"), script))
  expect not is_allowed("head", state => state.exams.put("closed", open))
  expect not is_allowed("head", state => state.tallies.put(("closed", 0), Frozen.of(Tally {})))
}

test "finalizing doesn't drop the markers' own margins" {
  closed = exam_of_three(is_final: true)
  expect not is_allowed("head", state => state.exams.put("e", closed))
  expect is_allowed("head", state => state.exams.put("e", Exam {
    ..closed,
    is_final_by_own_margins: true,
  }))
}

test "an exam with no scripts isn't finalized" {
  closed = Exam { ..exam_of_three(is_final: true), is_final_by_own_margins: true }
  expect not is_allowed("head", state => state.exams.insert("new", closed))
}

// As it was saved before markers had margins of their own. Two markers agreed on 19 answers, and a
// third gave 5.5 to 100 more.
pub fn add_old_exam(edit state: State, id: Str, is_final: Bool) {
  state.exams.insert(id, Exam { paper: quiz_paper(), is_final })
  agreed = Answer.twice(Marking { marker: "asha", mark: 7 }, Marking { marker: "bela", mark: 7 })
  unchecked = Answer.once(Marking { marker: "chand", mark: 5.5 })
  for n in 0..19 {
    state.scripts.insert((id, "A-{n}"), Script { answers: [agreed], draw: 0 })
  }

  for n in 0..100 {
    state.scripts.insert((id, "K-{n}"), Script { answers: [unchecked], draw: 0 })
  }
}

pub fn count_standing(state: State, exam: Str, expected: Standing) -> Int {
  var margins = Margins(state, exam), count = 0
  for script in state.scripts.all().under(exam).values() {
    if margins.yardstick(script.answers).standing(script.answers) == expected { count += 1 }
  }

  count
}

test "an exam that was final before markers had their own margins keeps its ranges" {
  var state = State {}
  add_old_exam(edit state, "final", is_final: true)
  add_old_exam(edit state, "open", is_final: false)
  as_published = Standing { low: 5.5, total: 5.5, high: 5.5, class: 0, is_settled: true }
  in_doubt = Standing { low: 2.75, total: 5.5, high: 7.75, class: 0, is_settled: false }
  expect count_standing(state, "final", as_published) == 100
  expect count_standing(state, "open", in_doubt) == 100
  expect state.check_all_settled("open") fails error.Error { status: 409, .. }

  // Finalizing it again changes nothing.
  state.finalize(state.check_all_settled("final"))
  expect count_standing(state, "final", as_published) == 100
}

test "an exam can't be finalized if a script was edited after its students were checked" {
  var before = State {}
  before.exams.insert("e", exam_of_three(is_final: false))
  before.scripts.insert(("e", "r"), Script { answers: [:blank, :blank, :blank], draw: 0 })
  settled = before.check_all_settled("e")

  var after = copy before
  after.scripts.insert(("e", "s"), Script { answers: [:unmarked, :blank, :blank], draw: 0 })
  after.count_revisions(before)
  expect after.check_all_settled("e") fails error.Error { status: 409, .. }
  expect after.finalize(settled) fails error.Error { status: 409, .. }

  before.finalize(settled)
  expect before.exam("e").is_final
}

test "an exam can't be finalized if a marker was adjusted after its students were checked" {
  var before = State {}
  before.exams.insert("e", exam_of_three(is_final: false))
  before.scripts.insert(("e", "r"), Script { answers: [:blank, :blank, :blank], draw: 0 })
  settled = before.check_all_settled("e")

  var after = copy before
  adjust(edit after, "e")
  after.count_revisions(before)
  expect after.finalize(settled) fails error.Error { status: 409, .. }
}

fn set_distance(edit state: State) {
  expect state.scripts.update(("e", "r"), script => { script.distance = 1 })
}

test "bringing a distance up to date needs no caller, and doesn't stop finalizing" {
  expect is_allowed("", state => set_distance(edit state))
  expect not is_allowed("", state => {
    set_distance(edit state)
    set_answer(edit state, 0, ruled([], [3, 4]), "r")
  })

  var before = State {}
  before.exams.insert("e", exam_of_three(is_final: false))
  before.scripts.insert(("e", "r"), Script { answers: [:blank, :blank, :blank], draw: 0 })
  settled = before.check_all_settled("e")

  var after = copy before
  set_distance(edit after)
  after.count_revisions(before)
  expect after.finalize(settled) succeeds
}

test "one unsettled student among 20,000 stops an exam from being finalized" {
  var state = State {}
  state.exams.insert("e", exam_of_three(is_final: false))
  blank = Script { answers: [:blank, :blank, :blank], draw: 0 }
  for roll in 0..20_000 { state.scripts.insert(("e", roll.zero_pad(5)), blank) }
  expect state.check_all_settled("e") succeeds

  for roll in [0, 10_000, 19_999] {
    key = ("e", roll.zero_pad(5))
    state.scripts.put(key, Script { answers: [:blank, :blank, :unmarked], draw: 0 })
    expect state.check_all_settled("e") fails error.Error { status: 409, .. }
    state.scripts.put(key, blank)
  }
}

test "a script is found by its roll number, which for an old one is its id" {
  var state = State {}
  add_old_exam(edit state, "e", is_final: false)
  (script_id, script) = state.find_script("e", "K-1") else panic("it was entered")
  expect script_id == "K-1" and script.roll_for(script_id).entered_as == "K-1"
  expect state.find_script("other", "K-1") is none

  clash = Script { ..script, roll: Roll { number: "K-1", entered_as: "K-1" } }
  expect state.scripts.has_conflict(("e", "new"), clash)
  expect not state.scripts.has_conflict(("other", "new"), clash)
}
