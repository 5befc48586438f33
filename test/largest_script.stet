// The largest script through the built server: 50 answers of 20,000 bytes, every one of which has
// to be escaped in JSON.
import exec
import json { Json }
import ./support/driver { insist }

data Answer { text: Text }
data Script is Json { answers: List<Answer> }

fn main() {
  server = driver.start()
  head = driver.log_in("head")
  exam =
    driver.set_exam(head, best: 25, of: 50, out_of: 200, starts: List.filled_by(100, at => 50 * at))
  longest = "{Char(u8(1))}".repeat(20_000)
  driver.hand_in(head, exam, 1, List.filled(50, longest))

  script = head.get_json<Script>("/exams/{exam}/scripts/1")
  insist(script.answers == List.filled(50, Answer { text: longest }), "the script reads back")
  insist(
    driver.claim_answer(driver.hire(head, "asha"), exam, 49)?.answer == longest,
    "a marker gets a whole answer",
  )
  insist(exec.stop(server, :term, 10s) is :exited(0), "the server stops cleanly")
}
