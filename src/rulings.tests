import server/scenarios { TestClient, kill, start }
import ./center {
  best_of_two, claim_on, give, hand_in, hire, mark_all, placement_of, quiz, rule_on, set_exam,
  signed_in, with_server,
}

with scenarios

fn restart() {
  kill()
  start([])
}

fn expect_mended(head: TestClient, exam: Str, status: Str) {
  expect placement_of(head, exam, "K-1") == "{status} Fast 9.50 in 9.50..9.50"
  script = head.get("{exam}/scripts/K-1")
  expect script.int_at("answers.0.marks.size") == 1
  expect script.json_at("answers.0.marks.0.mark") == "1.00"
  expect script.json_at("answers.0.rulings")
    == `[{"mark":10.00,"reason":"1 typed for 10"},{"mark":9.50,"reason":"no units"}]`

  report = head.get("{exam}/markers")
  expect report.int_at("markers.size") == 1
  expect report.int_at("markers.0.marked") == 1 and report.int_at("markers.0.compared") == 0
}

test "the head teacher mends a mistyped mark, and the latest ruling is the score" {
  with_server(() => {
    head = signed_in("head")
    (exam, asha) = (set_exam(head, quiz(6)), hire(head, "asha"))
    hand_in(head, exam, "K-1", ["1"])
    expect mark_all(asha, exam, "1") == 1
    expect placement_of(head, exam, "K-1") == "settled Steady 1.00 in 0.50..5.50"
    expect rule_on(head, exam, "K-1", "1", "10", "1 typed for 10").status() == 204
    expect rule_on(head, exam, "K-1", "1", "9.5", "no units").status() == 204
    expect rule_on(head, exam, "K-1", "1", "10.5").status() == 400
    expect rule_on(asha, exam, "K-1", "1", "10").status() == 403
    expect_mended(head, exam, "settled")
    restart()
    expect_mended(head, exam, "settled")

    expect head.post("{exam}/finalize", "").status() == 204
    for _ in 0..2 {
      expect rule_on(head, exam, "K-1", "1", "10").status() == 409
      expect_mended(head, exam, "final")
      restart()
    }
  })
}

test "a ruling on an answer that has no mark ends its claim, and leaves nothing awaited" {
  with_server(() => {
    head = signed_in("head")
    (exam, asha, bela) = (set_exam(head, best_of_two(1)), hire(head, "asha"), hire(head, "bela"))
    hand_in(head, exam, "K-1", ["4", "unreadable"])
    expect mark_all(asha, exam, "1") == 1
    held = claim_on(bela, exam, "2")
    expect rule_on(head, exam, "K-1", "2", "8").status() == 204

    expect give(bela, held, "5").status() == 404
    for label in ["1", "2"] { expect claim_on(bela, exam, label).status() == 204 }
    expect placement_of(head, exam, "K-1") == "settled Fast 8.00 in 8.00..8.00"

    (script, progress) = (head.get("{exam}/scripts/K-1"), head.get("{exam}/progress"))
    expect [0, 1].map(at => script.json_at("answers.{at}.is_counted")) == ["false", "true"]
    expect script.json_at("answers.0.rulings") == "[]"
    for at in 0..2 {
      expect progress.int_at("questions.{at}.awaiting_first") == 0
      expect progress.int_at("questions.{at}.awaiting_second") == 0
    }
  })
}
