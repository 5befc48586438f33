import tasks
import server/scenarios { TestClient, anonymous }
import ./center {
  best_of_two, claim_on, give, hand_in, hire, mark_all, placement_of, quiz, race_with_finalizing,
  restart, rule_on, set_exam, signed_in, with_server,
}

with scenarios

fn expect_mended(head: TestClient, exam: Str, status: Str) {
  expect placement_of(head, exam, "K-1") == "{status} Fast 9.50 in 9.50..9.50"
  script = head.get("{exam}/scripts/K-1")
  expect script.int_at("answers.0.marks.size") == 1
  expect script.json_at("answers.0.marks.0.mark") == "1.00"
  expect script.json_at("answers.0.rulings")
    == `[{"mark":10.00,"reason":"1 typed for 10"},{"mark":9.50,"reason":"no units"}]`

  report = head.get("{exam}/markers")
  expect report.int_at("markers.size") == 1
  expect report.int_at("markers.0.marked") == 1 and report.int_at("markers.0.compared") == 0
}

test "the head teacher mends a mistyped mark, and the latest ruling is the score" {
  with_server(() => {
    head = signed_in("head")
    (exam, asha) = (set_exam(head, quiz(6)), hire(head, "asha"))
    hand_in(head, exam, "K-1", ["1"])
    expect mark_all(asha, exam, "1") == 1
    expect placement_of(head, exam, "K-1") == "settled Steady 1.00 in 0.50..5.50"
    expect rule_on(head, exam, "K-1", "1", "10", "1 typed for 10").status() == 204
    expect rule_on(head, exam, "K-1", "1", "9.5", "no units").status() == 204
    expect rule_on(head, exam, "K-1", "1", "10.5").status() == 400
    expect rule_on(asha, exam, "K-1", "1", "10").status() == 403
    expect_mended(head, exam, "settled")
    restart()
    expect_mended(head, exam, "settled")

    expect head.post("{exam}/finalize", "").status() == 204
    for _ in 0..2 {
      expect rule_on(head, exam, "K-1", "1", "10").status() == 409
      expect_mended(head, exam, "final")
      restart()
    }
  })
}

test "a ruling on an answer that has no mark ends its claim, and leaves nothing awaited" {
  with_server(() => {
    head = signed_in("head")
    (exam, asha, bela) = (set_exam(head, best_of_two(1)), hire(head, "asha"), hire(head, "bela"))
    hand_in(head, exam, "K-1", ["4", "unreadable"])
    expect mark_all(asha, exam, "1") == 1
    held = claim_on(bela, exam, "2")
    expect rule_on(head, exam, "K-1", "2", "8").status() == 204

    expect give(bela, held, "5").status() == 404
    for label in ["1", "2"] { expect claim_on(bela, exam, label).status() == 204 }
    expect placement_of(head, exam, "K-1") == "settled Fast 8.00 in 8.00..8.00"

    (script, progress) = (head.get("{exam}/scripts/K-1"), head.get("{exam}/progress"))
    expect [0, 1].map(at => script.json_at("answers.{at}.is_counted")) == ["false", "true"]
    expect script.json_at("answers.0.rulings") == "[]"
    for at in 0..2 {
      expect progress.int_at("questions.{at}.awaiting_first") == 0
      expect progress.int_at("questions.{at}.awaiting_second") == 0
    }
  })
}

test "a bad ruling is refused, and leaves the answer with its holder" {
  with_server(() => {
    head = signed_in("head")
    (exam, asha) = (set_exam(head, center.chemistry), hire(head, "asha"))
    hand_in(head, exam, "K-1", ["", "NaCl"])
    held = claim_on(asha, exam, "2")
    as_entered = head.get("{exam}/scripts/K-1").body

    for mark in ["5", "-0.5", "2.25", "null", `"two"`] {
      expect rule_on(head, exam, "K-1", "2", mark).status() == 400
    }

    for reason in ["", " \n", "a".repeat(501), "é".repeat(251)] {
      expect rule_on(head, exam, "K-1", "2", "2", reason).status() == 400
    }

    for label in ["1", "3", "4", ""] {
      expect rule_on(head, exam, "K-1", label, "0").status() == 400
    }

    expect rule_on(head, exam, "K-2", "2", "2").status() == 404
    expect rule_on(head, "/exams/unknown", "K-1", "2", "2").status() == 404
    expect rule_on(anonymous(), exam, "K-1", "2", "2").status() == 401
    expect head.get("{exam}/scripts/K-1").body == as_entered
    expect asha.get("/claims/current").body == held.body

    expect rule_on(head, exam, "K-1", "2", "4.5", "é".repeat(250)).status() == 204
    expect asha.get("/claims/current").status() == 404
  })
}

test "an answer that nobody could read is ruled on, and its script can no longer be withdrawn" {
  with_server(() => {
    head = signed_in("head")
    (exam, asha) = (set_exam(head, quiz(6)), hire(head, "asha"))
    hand_in(head, exam, "K-1", ["unreadable"])
    expect center.hand_back(asha, claim_on(asha, exam, "1")).status() == 204
    expect rule_on(head, exam, "K-1", "1", "0").status() == 204
    expect claim_on(asha, exam, "1").status() == 204
    expect head.delete("{exam}/scripts/K-1").status() == 409
    expect head.post("{exam}/finalize", "").status() == 204
    expect placement_of(head, exam, "K-1") == "final Steady 0.00 in 0.00..0.00"
  })
}

test "a ruling that completes a total sends the student's other answer for a second marking" {
  with_server(() => {
    head = signed_in("head")
    (exam, asha, bela) = (set_exam(head, best_of_two(2)), hire(head, "asha"), hire(head, "bela"))
    hand_in(head, exam, "K-1", ["4", "unreadable"])
    expect mark_all(asha, exam, "1") == 1 and claim_on(bela, exam, "1").status() == 204
    expect rule_on(head, exam, "K-1", "2", "2").status() == 204
    expect placement_of(head, exam, "K-1") == "second_marking Fast 6.00 in 4.00..9.00"
    expect mark_all(bela, exam, "1") == 1
  })
}

test "two marks still count toward margins and harshness once their answer is ruled on" {
  with_server(() => {
    head = signed_in("head")
    exam = set_exam(head, quiz(6))
    for n in 0..19 { hand_in(head, exam, "K-{n}", ["7"]) }
    expect mark_all(hire(head, "asha"), exam, "1") == 19
    expect mark_all(hire(head, "bela"), exam, "1", -1) == 19
    reports = ["progress", "markers"].map(report => head.get("{exam}/{report}").body)
    expect head.get("{exam}/progress").json_at("questions.0.margin") == "1.00"

    expect rule_on(head, exam, "K-0", "1", "0").status() == 204
    expect placement_of(head, exam, "K-0") == "settled Steady 0.00 in 0.00..0.00"
    expect ["progress", "markers"].map(report => head.get("{exam}/{report}").body) == reports
  })
}

test "if a mark races with two rulings, all that were accepted are kept, and a ruling is the score" {
  with_server(() => {
    head = signed_in("head")
    (exam, asha) = (set_exam(head, quiz(6)), hire(head, "asha"))
    hand_in(head, exam, "K-1", ["F = ma"])
    held = claim_on(asha, exam, "1")
    statuses = simulate(only: [], () => tasks.map_index(3, n => {
      reply = if n == 0 {
        give(asha, held, "1")
      } else {
        rule_on(head, exam, "K-1", "1", "{n + 6}")
      }

      reply.status()
    }))

    script = head.get("{exam}/scripts/K-1")
    outcome = (statuses[0], script.int_at("answers.0.marks.size"))
    expect outcome == (204, 1) or outcome == (404, 0)
    given = [0, 1].map(at => script.json_at("answers.0.rulings.{at}.mark"))
    expect statuses[1..] == [204, 204] and given.sorted() == ["7.00", "8.00"]
    expect script.json_at("placement.total") == given[1]
  })
}

test "if a ruling that unsettles a student races with finalizing, only one of them is saved" {
  with_server(() => {
    head = signed_in("head")
    exam = set_exam(head, best_of_two(1))
    hand_in(head, exam, "K-1", ["4", "unreadable"])
    expect mark_all(hire(head, "asha"), exam, "1") == 1
    expect rule_on(head, exam, "K-1", "2", "8").status() == 204
    statuses = race_with_finalizing(head, exam, () => rule_on(head, exam, "K-1", "2", "0"))
    expect statuses == (204, 409) or statuses == (409, 204)
  })
}

test "whatever fails, a ruling that was accepted is kept, and a retry doesn't give it twice" {
  set_time_limit(5m)
  with_server(() => {
    head = signed_in("head")
    exam = set_exam(head, quiz(6))
    hand_in(head, exam, "K-1", ["unreadable"])
    retrying = head.with_header("idempotency-key", "k")
    reply = simulate(() => rule_on(retrying, exam, "K-1", "1", "7"))
    if reply.end is :status(204) {
      expect head.get("{exam}/scripts/K-1").int_at("answers.0.rulings.size") == 1
    }

    expect rule_on(retrying, exam, "K-1", "1", "7").status() == 204
    expect head.get("{exam}/scripts/K-1").int_at("answers.0.rulings.size") == 1
  })
}
