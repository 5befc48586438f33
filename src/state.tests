// These tests break each rule in `State.rules` on purpose. The routes never do, so nothing else
// would notice if a rule were weakened or removed.
import ./answer { Marking }
import ./classes { Class }
import ./paper { PaperForm, Question }

const start = Moment.epoch()

pub fn empty_state() -> State { State {} }

fn claim_for(question: Size) -> Claim {
  Claim { id: "c", exam: "e", student: "s", question, until: start + 30m }
}

fn exam_of_three(is_final: Bool) -> Exam {
  questions = [
    Question { label: "1", out_of: 10 },
    Question { label: "2", out_of: 5 },
    Question { label: "3", out_of: 20 },
  ]
  form = PaperForm {
    title: "Physics",
    questions,
    rule: none,
    classes: [Class { name: "All", from: 0 }],
  }

  Exam { paper: form.to_paper(), is_final }
}

fn marked_by(marker: Str) -> Answer { :once(Marking { marker, mark: 5 }) }

fn set_answer(edit state: State, question: Size, take new: Answer) {
  expect state.scripts.update(("e", "s"), script => { script.answers[question] = new })
}

// Whether the rules let `user` make this edit. It starts from one script, in which Asha has marked
// the first answer and holds the second.
fn is_allowed(user: Str, make_edit: fn(edit State), now: Moment = start) -> Bool {
  var before = State {}
  before.exams.insert("e", exam_of_three(is_final: false))
  before.exams.insert("closed", exam_of_three(is_final: true))
  answers: List<Answer> = [marked_by("asha"), :unmarked, :unmarked]
  before.scripts.insert(("e", "s"), Script { answers, draw: 0 })
  before.texts.insert(("e", "s", 0), "F = ma")
  before.claims.insert("asha", claim_for(1))

  var after = copy before
  var tx = saved_state.fake_tx(user, now, if user == "head" { head_role } else { 0 })
  make_edit(edit after)
  saved_state.run_rules(before, after, edit tx)
  tx.broken_rule is none
}

test "only the head teacher enters a script, and it has no marks" {
  clean = Script { answers: [:unmarked, :blank, :blank], draw: 0 }
  marked = Script { answers: [marked_by("asha"), :blank, :blank], draw: 0 }
  expect is_allowed("head", state => state.scripts.insert(("e", "t"), clean))
  expect not is_allowed("asha", state => state.scripts.insert(("e", "t"), clean))
  expect not is_allowed("head", state => state.scripts.insert(("e", "t"), marked))
}

test "only a marker claims an answer, and only for themselves" {
  expect is_allowed("bela", state => state.claims.insert("bela", claim_for(2)))
  expect not is_allowed("asha", state => state.claims.insert("bela", claim_for(2)))
  expect not is_allowed("head", state => state.claims.insert("head", claim_for(2)))
}

test "a mark is added only by the answer's holder, in their own name and in time" {
  expect is_allowed("asha", state => set_answer(edit state, 1, marked_by("asha")))
  expect not is_allowed("asha", state => set_answer(edit state, 1, marked_by("asha")), start + 30m)
  expect not is_allowed("asha", state => set_answer(edit state, 1, marked_by("bela")))
  expect not is_allowed("asha", state => set_answer(edit state, 2, marked_by("asha")))
  expect not is_allowed("bela", state => set_answer(edit state, 1, marked_by("bela")))
}

test "a mark is never changed or removed" {
  user = each("asha", "head")
  expect not is_allowed(user, state => state.scripts.remove(("e", "s")))
  expect not is_allowed(user, state => {
    set_answer(edit state, 1, marked_by(user))
    set_answer(edit state, 0, :unmarked)
  })
}

test "a script fits its exam's paper" {
  over = Answer.once(Marking { marker: "asha", mark: 5.5 })
  expect not is_allowed("asha", state => set_answer(edit state, 1, over))

  short = Script { answers: [:blank, :blank], draw: 0 }
  expect not is_allowed("head", state => state.scripts.insert(("e", "t"), short))
}

test "a paper is never edited or removed" {
  var edited = exam_of_three(is_final: false)
  expect is_allowed("head", state => state.exams.insert("new", edited))
  expect not is_allowed("asha", state => state.exams.insert("new", edited))

  edited.paper.classes.push(Class { name: "Fast", from: 5 })
  expect not is_allowed("head", state => state.exams.put("e", edited))
  expect not is_allowed("head", state => state.exams.remove("e"))
}

test "what a student wrote is entered with their script, and isn't edited" {
  expect is_allowed("head", state => {
    state.scripts.insert(("e", "t"), Script { answers: [:unmarked, :blank, :blank], draw: 0 })
    state.texts.insert(("e", "t", 0), "F = ma")
  })

  expect not is_allowed("head", state => state.texts.put(("e", "s", 0), "F = mv"))
  expect not is_allowed("head", state => state.texts.remove(("e", "s", 0)))
  expect not is_allowed("head", state => state.texts.insert(("closed", "t", 0), "F = ma"))
}

test "nothing changes in an exam that's final" {
  script = Script { answers: [:blank, :blank, :blank], draw: 0 }
  open = exam_of_three(is_final: false)
  expect not is_allowed("head", state => state.scripts.insert(("closed", "t"), script))
  expect not is_allowed("head", state => state.exams.put("closed", open))
}

test "an exam can't be finalized if a script was edited after its students were checked" {
  var before = State {}
  before.exams.insert("e", exam_of_three(is_final: false))
  settled = before.check_all_settled("e")

  var after = copy before
  after.scripts.insert(("e", "s"), Script { answers: [:unmarked, :blank, :blank], draw: 0 })
  after.count_revisions(before)
  expect after.check_all_settled("e") fails error.Error { status: 409, .. }
  expect after.finalize(settled) fails error.Error { status: 409, .. }

  before.finalize(settled)
  expect before.exam("e").is_final
}

test "one unsettled student among 20,000 stops an exam from being finalized" {
  var state = State {}
  state.exams.insert("e", exam_of_three(is_final: false))
  blank = Script { answers: [:blank, :blank, :blank], draw: 0 }
  for roll in 0..20_000 { state.scripts.insert(("e", roll.zero_pad(5)), blank) }
  expect state.check_all_settled("e") succeeds

  for roll in [0, 10_000, 19_999] {
    key = ("e", roll.zero_pad(5))
    state.scripts.put(key, Script { answers: [:blank, :blank, :unmarked], draw: 0 })
    expect state.check_all_settled("e") fails error.Error { status: 409, .. }
    state.scripts.put(key, blank)
  }
}
