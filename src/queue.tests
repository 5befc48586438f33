import ./adjustment { Adjustment, Shift }
import ./classes { Class }
import ./paper { PaperForm, Question }
import ./state { Exam, Script, empty_state }

// One question, with a boundary at 6. Asha has given each student the mark that they're named for.
fn marked_once(given: [Mark]) -> State {
  form = PaperForm {
    title: "Quiz",
    questions: [Question { label: "1", out_of: 10 }],
    rule: none,
    classes: [Class { name: "Steady", from: 0 }, Class { name: "Fast", from: 6 }],
  }

  paper = form.to_paper()
  var state = empty_state()
  state.exams.insert("e", Exam(paper))
  for mark in given {
    answers: List<Answer> = [:once(Marking { marker: "asha", mark })]
    script = Script { answers, draw: 0, distance: distance_of(paper, InForce {}, answers) }
    state.scripts.insert(("e", "{mark}"), script)
  }

  state
}

test "a search that keeps losing what it finds goes through the queue once, and ends" {
  var state = marked_once([9, 1, 6, 5, 8])
  state.handed_back.insert(("e", "5.00", 0), "turn")

  var search = Search {}
  for expected in ["6.00", "8.00", "9.00", "5.00"] {
    search = search.next(state, "e", "1", "bela", Moment.epoch())
    expect search.found == expected
  }

  expect search.next(state, "e", "1", "bela", Moment.epoch()).found is none
}

test "a search still finds an answer that has joined the queue ahead of it" {
  search = Search {}.next(marked_once([8, 9]), "e", "1", "bela", Moment.epoch())
  expect search.found == "8.00"
  expect search.next(marked_once([6, 8, 9]), "e", "1", "bela", Moment.epoch()).found == "6.00"
}

// Every answer that Bela could be handed, in order.
fn queue_of(state: State) -> List<Text> {
  var search = Search {}, found = List<Text>()
  loop {
    search = search.next(state, "e", "1", "bela", Moment.epoch())
    found.push(search.found else return found)
  }
}

fn raise_asha(edit state: State, by: Shift) {
  made = Adjustment { marker: "asha", question: 0, by, reason: "harsh" }
  state.in_force.put("e", Frozen.of(state.in_force_for("e").with_latest(made)))
  tally.recount(edit state, "e", 0, 10)
}

test "a search goes by adjusted totals, and still leaves for last what was handed back" {
  var state = marked_once([9, 1, 6, 3.5, 4.5, 0])
  state.handed_back.insert(("e", "4.50", 0), "turn")
  expect queue_of(state) == ["6.00", "3.50", "9.00", "4.50"]
  raise_asha(edit state, 2)
  expect queue_of(state) == ["3.50", "6.00", "1.00", "9.00", "4.50"]
}
