// A full exam through the built server: 20,000 scripts, and the pages that list them.
import exec
import json { Json }
import tasks
import web
import ./support/driver { insist }

data Refusal is Json { error: Text }
data Placement { student: Text }
data Placements is Json { placements: List<Placement> }

// Enters a script with no answers, and returns the status and any code, such as "409 exam_full".
fn enter(head: web.Client, exam: Str, student: Str) -> Text {
  body = json.object().put("student", student).object("answers", json.object()).finish()
  reply = head.send("/exams/{exam}/scripts", web.Request { method: "POST", body: :json(body) })
  describe(reply)
}

fn describe(sent: web.SendResult) -> Text {
  :response(reply) = sent else return "no reply"
  if reply.ok() { "{reply.status}" } else { "{reply.status} {reply.parse_json<Refusal>().error}" }
}

fn main() {
  server = driver.start()
  head = driver.log_in("head")
  exam = driver.set_exam(head, best: 1, of: 1, out_of: 10, starts: [0, 6])
  entered = tasks.map_index(20_000, 32, n => enter(head, exam, "K-{n + 1}"))
  insist(entered.all(it => it == "201"), "an exam takes 20,000 scripts")
  insist(enter(head, exam, "K-20001") == "409 exam_full", "it takes no more")
  insist(enter(head, exam, "K-1") == "409 already_entered", "a repeat is still told that it's one")
  _ = head.request("/exams/{exam}/scripts/K-1", web.Request { method: "DELETE" })
  insist(enter(head, exam, "K-20001") == "201", "a withdrawal makes room")

  usual = head.get_json<Placements>("/exams/{exam}/placements")
  longest = head.get_json<Placements>("/exams/{exam}/placements?limit=1000")
  insist(usual.placements.size == 100, "a page has 100 rows unless it's given a limit")
  insist(longest.placements.size == 1000, "a page can have 1,000 rows")
  for limit in [0, 1001] {
    reply = head.send("/exams/{exam}/placements?limit={limit}", web.Request {})
    insist(describe(reply).starts_with("400 "), "a limit is from 1 to 1,000")
  }

  insist(exec.stop(server, :term, 10s) is :exited(0), "the server stops cleanly")
}
