// A whole exam through the built server: 2,000 students answer a best-four-of-six paper, and twelve
// markers of varying harshness work at once. The totals and classes are worked out again here.
import exec
import json { Json }
import random
import tasks
import web
import ./support/driver { Marks, insist }

const students = 2000
const starts = [0, 18, 28]
const marker_count = 12

// Marker 0 is a mark too harsh, and marker 1 a mark too kind.
fn bias(marker: Int) -> F64 {
  if marker == 0 { -1.0 } else if marker == 1 { 1.0 } else { 0.0 }
}

// An answer's text is a serial number and the mark that it deserves. Most students try five.
fn answers_of(student: Int) -> List<Text> {
  var rng = random.new(u64(student))
  ability = 5.0 + 2.0 * rng.normal()
  List.filled_by(6, at => {
    if rng.below(6) == 0 { "" } else { "{student * 6 + at} {ability + 1.5 * rng.normal()}" }
  })
}

fn judge(marker: Int, text: Str) -> Marks {
  [serial, deserved] = text.words().map(word => word.to_float() else panic("it's a number"))
    else panic("an answer has two numbers")
  var rng = random.new(serial.bits() + u64(marker))
  halves = (2.0 * (deserved + bias(marker) + 0.5 * rng.normal())).round().to_int_clamped(0, 20)
  Marks.units(50 * halves)
}

data GivenMark { marker: Text, mark: Marks }
data Answer { text: Text, marks: List<GivenMark> }
data Placement { status: Text, class: Text, total: Marks }
data Script is Json { placement: Placement, answers: List<Answer> }
data Tendency { name: Text }
data Tendencies is Json { markers: List<Tendency> }

fn best_four(scores: [Marks]) -> Marks { scores.sorted().last_items(4).sum(it => it) }

fn class_for(total: Marks) -> Text {
  "{starts.last_where(from => from * 100 <= total.units) else panic("the lowest is 0")}"
}

// Checks a student's placement, and returns whether marking everything twice would have changed it.
fn check_student(head: web.Client, exam: Str, student: Int) -> Bool {
  Script { placement, answers } = head.get_json<Script>("/exams/{exam}/scripts/{student}")
  total = best_four(answers.map(it => it.marks.sum(given => given.mark).div(it.marks.size, :down)))
  insist(
    placement == Placement { status: "final", class: class_for(total), total },
    "the placement",
  )
  insist(
    answers.all(it => Set.of(it.marks.map(given => given.marker)).size == it.marks.size),
    "two markers",
  )

  doubled = answers.map(it => {
    second = it.marks.get(1)?.mark else judge(student % marker_count, it.text)
    (it.marks[0].mark + second).div(2, :down)
  })

  class_for(best_four(doubled)) != placement.class
}

fn main() {
  var server = driver.start()
  head = driver.log_in("head")
  markers = List.filled_by(marker_count, at => driver.hire(head, "marker{at}"))
  exam = driver.set_exam(head, best: 4, of: 6, out_of: 10, starts)
  _ = tasks.map_index(
    students,
    16,
    student => driver.hand_in(head, exam, student, answers_of(student)),
  )

  var given = 0
  loop {
    round = driver.mark_round(markers, exam, 6, judge)
    if round == 0 { break }
    given += round
  }

  driver.finalize(head, exam)

  // Everything is really on the disk.
  _ = exec.stop(server, :kill, 0s)
  server = driver.start()

  moved =
    tasks.map_index(students, 16, student => check_student(head, exam, student)).count(it => it)
  attempted = List.filled_by(students, at => answers_of(at).count(text => text != "")).sum()
  Console.print("{attempted} answers, {given - attempted} marked twice, {moved} students misplaced")
  insist(given - attempted < attempted / 3, "most answers are marked only once")

  // The server draws the order of marking at random, so this varies. It is typically about four.
  insist(moved <= students / 100, "marking everything twice would move almost nobody")

  tendencies = head.get_json<Tendencies>("/exams/{exam}/markers").markers
  insist(tendencies.first()?.name == "marker0", "the harsh marker comes first")
  insist(tendencies.last()?.name == "marker1", "the kind marker comes last")
  insist(exec.stop(server, :term, 10s) is :exited(0), "the server stops cleanly")
}
