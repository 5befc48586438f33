// The largest script through the built server: 50 answers of 20,000 bytes, every one of which has
// to be escaped in JSON. Each is then ruled on twice, with the longest reason, and the script is
// corrected to the longest roll number. A second script gets the same answers one at a time.
import exec
import json { Json }
import ./support/driver { Marks, insist }

data Ruling { mark: Marks, reason: Text }
data Answer { text: Text, rulings: List<Ruling> = [] }
data Script is Json { answers: List<Answer> }

fn main() {
  server = driver.start()
  head = driver.log_in("head")
  exam =
    driver.set_exam(head, best: 25, of: 50, out_of: 200, starts: List.filled_by(100, at => 50 * at))
  longest = "{Char(u8(1))}".repeat(20_000)
  driver.hand_in(head, exam, 1, List.filled(50, longest))

  script = head.get_json<Script>("/exams/{exam}/scripts/1")
  insist(script.answers == List.filled(50, Answer { text: longest }), "the script reads back")
  insist(
    driver.claim_answer(driver.hire(head, "asha"), exam, 49)?.answer == longest,
    "a marker gets a whole answer",
  )

  rulings: List<Ruling> = [
    Ruling { mark: 0, reason: longest[..500] },
    Ruling { mark: 200, reason: longest[..500] },
  ]
  for at in 0..50 {
    for ruling in rulings {
      driver.rule_on(head, exam, 1, at, ruling.mark, ruling.reason)
    }
  }

  ruled = head.get_json<Script>("/exams/{exam}/scripts/1")
  insist(
    ruled.answers == List.filled(50, Answer { text: longest, rulings }),
    "the rulings read back",
  )

  right = "a".repeat(64)
  driver.renumber(head, exam, "1", right)
  corrected = head.get_json<Script>("/exams/{exam}/scripts/{right}")
  insist(corrected == ruled, "a corrected script keeps its answers and rulings")

  driver.hand_in(head, exam, 2, [])
  for at in 0..50 { driver.add_answer(head, exam, 2, at, longest) }

  insist(head.get_json<Script>("/exams/{exam}/scripts/2") == script, "added answers read back")
  for at in 0..50 { driver.rule_on(head, exam, 2, at, 0, "unreadable") }
  driver.finalize(head, exam)
  insist(exec.stop(server, :term, 10s) is :exited(0), "the server stops cleanly")
}
