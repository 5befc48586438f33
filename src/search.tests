import random
import server/saved_state
import ./adjusting { adjust_asha }
import ./answer { Answer, Marking }
import ./center { quiz_paper }
import ./distance { refresh_distances, scripts_per_step }
import ./marks { Mark, Marks }
import ./placement { Standing }
import ./state { Exam, Script, empty_state }

fn with_quiz() -> State {
  var state = empty_state()
  state.exams.insert("e", Exam(quiz_paper()))
  state
}

fn add_script(edit state: State, student: Str, first: Marking, draw: Int = 0) {
  answers: List<Answer> = [:once(first)]
  distance = distance_of(state.exam("e").paper, state.in_force_for("e"), answers)
  state.scripts.insert(("e", student), Script { answers, draw, distance })
}

// Asha has given each student the mark that they're named for.
fn marked_once(given: [Mark]) -> State {
  var state = with_quiz()
  for mark in given {
    add_script(edit state, "{mark}", Marking { marker: "asha", mark })
  }

  state
}

test "a search that keeps losing what it finds goes through the queue once, and ends" {
  var state = marked_once([9, 1, 6, 5, 8])
  state.handed_back.insert(("e", "5.00", 0), "turn")

  var search = Search {}
  for expected in ["6.00", "8.00", "9.00", "5.00"] {
    search = search.next(state, "e", "1", "bela", Moment.epoch())
    expect search.found == expected
  }

  expect search.next(state, "e", "1", "bela", Moment.epoch()).found is none
}

test "a search still finds an answer that has joined the queue ahead of it" {
  search = Search {}.next(marked_once([8, 9]), "e", "1", "bela", Moment.epoch())
  expect search.found == "8.00"
  expect search.next(marked_once([6, 8, 9]), "e", "1", "bela", Moment.epoch()).found == "6.00"
}

// Every answer that Bela could be handed, in order.
fn queue_of(state: State) -> List<Text> {
  var search = Search {}, found = List<Text>()
  loop {
    search = search.next(state, "e", "1", "bela", Moment.epoch())
    found.push(search.found else return found)
  }
}

test "a search goes by adjusted totals, and still leaves for last what was handed back" {
  var state = marked_once([9, 1, 6, 3.5, 4.5, 0])
  state.handed_back.insert(("e", "4.50", 0), "turn")
  expect queue_of(state) == ["6.00", "3.50", "9.00", "4.50"]
  adjust_asha(edit state, 2)
  expect queue_of(state) == ["3.50", "6.00", "1.00", "9.00", "4.50"]
}

fn add_class(edit state: State) {
  var rng = random.new(1)
  for n in 0..2 * scripts_per_step + 7 {
    first = Marking {
      marker: ["asha", "chen"][rng.below(2)],
      mark: Marks.units(50 * rng.below(21)),
    }

    add_script(edit state, "K-{n}", first, draw: rng.below(1 << 62))
  }
}

test "the order is the same at every step of a refresh as if the adjustment had come first" {
  set_time_limit(120s)
  var early = with_quiz(), late = with_quiz()
  adjust_asha(edit early, 2)
  refresh_distances(edit early, "e")
  expect not early.stale.has("e")
  add_class(edit early)
  expected = queue_of(early)

  // A second adjustment arrives while the first is being worked through.
  add_class(edit late)
  adjust_asha(edit late, -3)
  refresh_distances(edit late, "e")
  adjust_asha(edit late, 2)
  for _ in 0..4 {
    expect queue_of(late) == expected
    refresh_distances(edit late, "e")
  }

  expect not late.stale.has("e") and queue_of(late) == expected
  expect late.scripts.all().values() == early.scripts.all().values()
}

fn standing_of(state: State, student: Str) -> Standing? {
  (_, script) = try state.find_script("e", student)
  var margins = Margins(state, "e")
  margins.yardstick(script.answers).standing(script.answers)
}

test "an adjustment that comes while the queue is partly sorted for another reorders all of it" {
  var state = with_quiz()
  for n in 100..300 {
    add_script(edit state, "K-{n}", Marking {
      marker: "asha",
      mark: if n % 2 == 0 { 4 } else { 8 },
    })
  }

  adjust_asha(edit state, -2)
  refresh_distances(edit state, "e")
  expect state.stale.get("e")?.after == "K-149"
  adjust_asha(edit state, 2)
  expect standing_of(state, "K-100")
    == Standing { low: 3, total: 6, high: 8, class: 1, is_settled: false }
  expect standing_of(state, "K-101")
    == Standing { low: 5, total: 10, high: 10, class: 1, is_settled: false }

  while state.stale.has("e") { refresh_distances(edit state, "e") }
  bela = saved_state.fake_tx("bela", Moment.epoch())
  var handed = List<Int>()
  for turn in 0..200 {
    found = Search {}.next(state, "e", "1", "bela", bela.now).found
    held = queue.claim_answer(edit state, bela, "e", "1", found, "c") else panic("all are in doubt")
    handed.push(held.script_id.trim_prefix("K-").to_int() else panic("it's a roll number"))
    queue.release(edit state, bela, held.id, turn.zero_pad(3))
  }

  expect handed[..100].sorted() == List.filled_by(100, n => 100 + 2 * n)
  expect handed[100..].sorted() == List.filled_by(100, n => 101 + 2 * n)
}

test "a refresh leaves an exam alone once it's final" {
  var state = marked_once([0.5, 1])
  adjust_asha(edit state, 0.5)
  state.finalize(state.check_all_settled("e"))
  published = state.scripts.all().values()
  refresh_distances(edit state, "e")
  expect not state.stale.has("e") and state.scripts.all().values() == published
}

test "a search of a stale exam doesn't give up while an answer that has joined the queue is waiting" {
  var state = marked_once([5, 6])
  adjust_asha(edit state, 1)
  var search = Search {}
  for expected in ["5.00", "6.00"] {
    search = search.next(state, "e", "1", "bela", Moment.epoch())
    expect search.found == expected
  }

  add_script(edit state, "late", Marking { marker: "asha", mark: 7 })
  expect search.next(state, "e", "1", "bela", Moment.epoch()).found == "late"
}
