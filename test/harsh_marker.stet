// README.md's routine through the built server. One of three markers is 2.5 too harsh, and the head
// teacher makes the suggested adjustments until there are none.
import exec
import json { Json }
import random
import tasks
import web
import ./support/driver { Marks, insist }

const students = 1000
const questions = 3
const boundary = 17

// What an answer deserves, in half marks. Its text is its serial number.
fn deserved(serial: Int) -> Int {
  var rng = random.new(u64(serial))
  6 + rng.below(13)
}

fn judge(marker: Int, text: Str) -> Marks {
  serial = text.to_int() else panic("an answer is a number")
  var slip = random.new(u64(1_000_000 * (marker + 1) + serial))
  bias = if marker == 0 { -5 } else { 0 }
  Marks.units(50 * (deserved(serial) + bias + slip.below(3) - 1).clamp(0, 20))
}

data Placement { student: Text, class: Text }
data Placements is Json { placements: List<Placement> }

// How many students aren't in the class that their answers deserve.
fn count_misplaced(head: web.Client, exam: Str) -> Int {
  head.get_json<Placements>("/exams/{exam}/placements?limit={students}").placements.count(it => {
    student = it.student.to_int() else panic("a student is a number")
    halves = List.filled_by(questions, at => deserved(student * questions + at)).sum()
    it.class != if halves >= 2 * boundary { "{boundary}" } else { "0" }
  })
}

fn main() {
  server = driver.start()
  head = driver.log_in("head")
  markers = List.filled_by(3, at => driver.hire(head, "marker{at}"))
  exam = driver.set_exam(head, best: questions, of: questions, out_of: 10, starts: [0, boundary])
  _ = tasks.map_index(students, 16, student => {
    driver.hand_in(
      head,
      exam,
      student,
      List.filled_by(questions, at => "{student * questions + at}"),
    )
  })

  // The three share each question, so that each is checked by both of the others.
  while mark_together(markers, exam) > 0 {}
  before = count_misplaced(head, exam)

  var made = 0
  loop {
    suggestions = driver.suggestions(head, exam)
    if suggestions.is_empty() { break }
    for it in suggestions { driver.adjust(head, exam, it) }
    made += suggestions.size
    insist(made <= 3 * questions, "the suggestions come to an end")
    while mark_together(markers, exam) > 0 {}
  }

  driver.finalize(head, exam)
  after = count_misplaced(head, exam)
  Console.print("{before} students misplaced, and {after} after {made} adjustments")
  insist(after < before / 2, "the adjustments put most of them right")
  insist(exec.stop(server, :term, 10s) is :exited(0), "the server stops cleanly")
}

fn mark_together(markers: [web.Client], exam: Str) -> Int {
  var count = 0
  for question in 0..questions {
    given = tasks.map_index(markers.size, at => {
      driver.mark_question(markers[at], exam, question, text => judge(at, text))
    })

    count += given.sum()
  }

  count
}
