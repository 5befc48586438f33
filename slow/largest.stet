// The largest exam through the built server: 20,000 students answer all of 50 questions, of which
// the best 25 count. It prints how long the slowest requests take. Run it as the scripts in test/
// are run (see test/support/driver.stet), and allow half an hour.
import exec
import json { Json }
import random
import tasks
import web
import ../test/support/driver { Marks, Suggestion, insist }

const students = 20_000
const questions = 50

fn judge(marker: Int, text: Str) -> Marks {
  serial = text.to_u64() else panic("an answer is a number")
  var quality = random.new(serial), slip = random.new(serial * 100 + u64(marker))
  Marks.units(50 * (quality.below(20) + slip.below(2)))
}

fn timed<E>(what: Str, work: fn() fails E) {
  began = Clock.monotonic()
  work()
  Console.print("{what}: {Clock.monotonic() - began}")
  _ = Stdout.flush()
}

data Progress is Json { settled: Int }
data Placements is Json { placements: json.RawJson }

fn time_reports(head: web.Client, exam: Str) {
  timed("  progress", () => { _ = head.get("/exams/{exam}/progress") })
  timed("  markers", () => { _ = head.get("/exams/{exam}/markers") })
  timed("  disputes", () => { _ = head.get("/exams/{exam}/disputes?limit=1000") })
  timed("  1,000 placements", () => { _ = head.get("/exams/{exam}/placements?limit=1000") })
}

// Sets an exam with one boundary, and gives every answer its first mark. Returns the exam's id.
fn mark_once(head: web.Client, markers: [web.Client], boundary: Int) -> Text {
  exam = driver.set_exam(head, best: 25, of: questions, out_of: 10, starts: [0, boundary])
  timed("entering scripts", () => {
    _ = tasks.map_index(students, 32, student => {
      driver.hand_in(
        head,
        exam,
        student,
        List.filled_by(questions, at => "{student * questions + at}"),
      )
    })
  })

  // Each marker keeps to one question, so nobody can give a second mark yet.
  timed("first marking", () => {
    given = tasks.map_index(
      questions,
      at => driver.mark_question(markers[at], exam, at, text => judge(at, text)),
    )
    insist(given.sum() == students * questions, "every answer has a first mark")
  })

  time_reports(head, exam)
  exam
}

data Marker { id: Text, name: Text }
data Markers is Json { markers: List<Marker> }

// Adjusts the marker who gave a question all 20,000 of its first marks.
fn adjust_first_marker(head: web.Client, exam: Str, question: Int, by: Marks) {
  hired = head.get_json<Markers>("/markers").markers
  marker = hired.first_where(it => it.name == "marker{question}") else panic("they were hired")
  driver.adjust(head, exam, Suggestion { marker: marker.id, question: "{question}", by })
}

fn first_placements(head: web.Client, exam: Str) -> json.RawJson {
  head.get_json<Placements>("/exams/{exam}/placements?limit=1000").placements
}

fn main() {
  var server = driver.start()
  head = driver.log_in("head")
  markers = List.filled_by(questions, at => driver.hire(head, "marker{at}"))

  // These markers catch up with each other, and then compete for the same answers. However often
  // one of them loses, no request may keep them waiting for long.
  rivals = markers[..8].map(marker => web.Client { ..marker, timeout: 10s })

  // A boundary among the totals leaves the reports and the queue the most to work out. Marking all
  // of this exam's questions again would take about an hour.
  crowded = mark_once(head, markers, 190)
  insist(head.get_json<Progress>("/exams/{crowded}/progress").settled == 0, "everyone is in doubt")
  timed("second marking of ten questions", () => {
    _ = driver.mark_round(rivals, crowded, 10, judge)
  })

  // The server is killed while it's still bringing the queue up to date.
  unadjusted = first_placements(head, crowded).text()
  timed("an adjustment", () => adjust_first_marker(head, crowded, 0, 2.5))
  adjusted = first_placements(head, crowded).text()
  _ = exec.stop(server, :kill, 0s)
  server = driver.start()
  insist(adjusted != unadjusted, "an adjustment moves the totals")
  insist(first_placements(head, crowded).text() == adjusted, "an adjustment outlasts a crash")
  adjust_first_marker(head, crowded, 0, 0)
  insist(first_placements(head, crowded).text() == unadjusted, "lifting it leaves no trace")

  timed("an adjustment on every question", () => {
    for at in 0..questions { adjust_first_marker(head, crowded, at, 0.5) }
  })

  timed("second marking of another question", () => {
    _ = tasks.map_index(rivals.size, at => {
      driver.mark_question(rivals[at], crowded, 10, text => judge(at, text))
    })
  })

  time_reports(head, crowded)
  timed("a ruling on every script", () => {
    _ = tasks.map_index(students, 32, student => {
      driver.rule_on(head, crowded, student, student % questions, 10, "a".repeat(500))
    })
  })

  // This keeps the students' order.
  uncorrected = first_placements(head, crowded).text()
  timed("a correction of every roll number", () => {
    _ = tasks.map_index(students, 32, student => {
      driver.renumber(head, crowded, "{student}", "{"a".repeat(59)}{student}")
    })
  })

  corrected = first_placements(head, crowded).text()
  insist(corrected != uncorrected, "the placements have the new numbers")
  insist(corrected.replace("a".repeat(59), "") == uncorrected, "totals go with their scripts")
  time_reports(head, crowded)

  // This exam's scripts come with no answers.
  bare = driver.set_exam(head, best: 25, of: questions, out_of: 10, starts: [0, 190])
  _ = tasks.map_index(students, 32, student => driver.hand_in(head, bare, student, []))
  timed("adding the longest answer to every script", () => {
    _ = tasks.map_index(students, 32, student => {
      driver.add_answer(head, bare, student, student % questions, "a".repeat(20_000))
    })
  })

  // Fewer students can reach this boundary, so this exam is marked to the end.
  exam = mark_once(head, markers, 225)
  timed("second marking", () => {
    while driver.mark_round(rivals, exam, questions, judge) > 0 {}
  })

  time_reports(head, exam)
  timed("a claim that finds nothing", () => { _ = driver.claim_answer(markers[1], exam, 0) })
  timed("finalizing", () => driver.finalize(head, exam))

  _ = exec.stop(server, :kill, 0s)
  timed("restarting", () => { server = driver.start() })
  time_reports(head, exam)
  insist(exec.stop(server, :term, 60s) is :exited(0), "the server stops cleanly")
}
