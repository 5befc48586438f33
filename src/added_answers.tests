import tasks
import server/scenarios
import ./center {
  add_answer, best_of_two, claim_on, give, hand_in, hire, mark_all, placement_of,
  race_with_finalizing, restart, rule_on, set_exam, signed_in, with_server,
}

with scenarios

test "a page that was left out is added, and is marked like any other" {
  with_server(() => {
    head = signed_in("head")
    (exam, asha) = (set_exam(head, best_of_two(2)), hire(head, "asha"))
    hand_in(head, exam, "K-1", ["1"])
    expect mark_all(asha, exam, "1") == 1
    expect placement_of(head, exam, "K-1") == "settled Steady 1.00 in 0.50..5.50"

    expect add_answer(head, exam, "K-1", "2", "V = IR").status() == 204
    expect head.get("{exam}/scripts/K-1").text_at("placement.status") == "first_marking"
    expect head.get("{exam}/progress").int_at("questions.1.awaiting_first") == 1
    expect head.post("{exam}/finalize", "").status() == 409

    restart()
    held = claim_on(asha, exam, "2")
    expect held.text_at("answer") == "V = IR" and give(asha, held, "10").status() == 204
    expect placement_of(head, exam, "K-1") == "second_marking Fast 11.00 in 5.50..15.50"
  })
}

test "an answer is only added where there's none, and it ends no claim" {
  with_server(() => {
    head = signed_in("head")
    (exam, asha, bela) = (set_exam(head, best_of_two(2)), hire(head, "asha"), hire(head, "bela"))
    hand_in(head, exam, "K-2", ["5", " "])
    expect mark_all(asha, exam, "1") == 1
    held = claim_on(bela, exam, "1")
    untouched = head.get("{exam}/scripts/K-2").body

    expect add_answer(head, exam, "K-2", "1", "V = IR").status() == 409
    expect add_answer(head, exam, "K-2", "3", "V = IR").status() == 400
    for text in ["", " \n", "a".repeat(20_001), "é".repeat(10_001), "a".repeat(100_000)] {
      expect add_answer(head, exam, "K-2", "2", text).status() == 400
    }

    expect add_answer(head, exam, "K-9", "2", "V = IR").status() == 404
    expect add_answer(head, "/exams/unknown", "K-2", "2", "V = IR").status() == 404
    expect add_answer(asha, exam, "K-2", "2", "V = IR").status() == 403
    expect head.get("{exam}/scripts/K-2").body == untouched

    expect add_answer(head, exam, "K-2", "2", "V = IR").status() == 204
    expect add_answer(head, exam, "K-2", "2", "P = VI").status() == 409
    expect give(bela, held, "6").status() == 204
    script = head.get("{exam}/scripts/K-2")
    expect [0, 1].map(at => script.text_at("answers.{at}.text")) == ["5", "V = IR"]
    expect [0, 1].map(n => script.json_at("answers.0.marks.{n}.mark")) == ["5.00", "6.00"]
  })
}

test "no answer is added in an exam that's final" {
  with_server(() => {
    head = signed_in("head")
    exam = set_exam(head, best_of_two(2))
    hand_in(head, exam, "K-1", ["F = ma"])
    expect rule_on(head, exam, "K-1", "1", "3").status() == 204
    expect head.post("{exam}/finalize", "").status() == 204
    expect add_answer(head, exam, "K-1", "2", "V = IR").status() == 409
    expect placement_of(head, exam, "K-1") == "final Steady 3.00 in 3.00..3.00"
  })
}

test "a student's second markings wait for an added answer, and then keep their turns" {
  with_server(() => {
    head = signed_in("head")
    (exam, asha, bela) = (set_exam(head, best_of_two(2)), hire(head, "asha"), hire(head, "bela"))
    for (student, text) in [("K-1", "6"), ("K-2", "5"), ("K-3", "4")] {
      hand_in(head, exam, student, [text])
    }

    expect mark_all(asha, exam, "1") == 3
    expect center.hand_back(bela, claim_on(bela, exam, "1")).status() == 204
    for student in ["K-1", "K-2"] {
      expect add_answer(head, exam, student, "2", "0").status() == 204
    }

    // The queue is sorted afresh for a while after an adjustment.
    if each(false, true) { center.adjust_marker(head, exam, "asha", "0") }
    expect mark_all(bela, exam, "1") == 1
    expect mark_all(asha, exam, "2") == 2
    for expected in ["5", "6"] {
      held = claim_on(bela, exam, "1")
      expect held.text_at("answer") == expected and give(bela, held, expected).status() == 204
    }
  })
}

test "an added answer is withdrawn with its script, and its claim ends" {
  with_server(() => {
    head = signed_in("head")
    (exam, asha) = (set_exam(head, best_of_two(2)), hire(head, "asha"))
    hand_in(head, exam, "K-1", [])
    expect add_answer(head, exam, "K-1", "2", "someone else's").status() == 204
    held = claim_on(asha, exam, "2")
    expect head.delete("{exam}/scripts/K-1").status() == 204
    expect give(asha, held, "5").status() == 404

    hand_in(head, exam, "K-1", [])
    expect add_answer(head, exam, "K-1", "2", "their own").status() == 204
    expect claim_on(asha, exam, "2").text_at("answer") == "their own"
  })
}

test "when two pages for one question race with a mark, one page is kept, and so is the mark" {
  with_server(() => {
    head = signed_in("head")
    (exam, asha) = (set_exam(head, best_of_two(2)), hire(head, "asha"))
    hand_in(head, exam, "K-1", ["F = ma"])
    held = claim_on(asha, exam, "1")
    statuses = simulate(
      only: [],
      () => tasks.all(
        () => add_answer(head, exam, "K-1", "2", "V = IR").status(),
        () => add_answer(head, exam, "K-1", "2", "P = VI").status(),
        () => give(asha, held, "1").status(),
      ),
    )

    script = head.get("{exam}/scripts/K-1")
    outcome = (statuses, script.text_at("answers.1.text"))
    expect outcome == ((204, 409, 204), "V = IR") or outcome == ((409, 204, 204), "P = VI")
    expect script.json_at("answers.0.marks.0.mark") == "1.00"
  })
}

test "if an added answer races with finalizing, only one of them is saved" {
  with_server(() => {
    head = signed_in("head")
    exam = set_exam(head, best_of_two(2))
    hand_in(head, exam, "K-1", [])
    statuses = race_with_finalizing(head, exam, () => add_answer(head, exam, "K-1", "2", "V = IR"))

    outcome = (statuses, head.get("{exam}/scripts/K-1").text_at("placement.status"))
    expect outcome == ((204, 409), "final") or outcome == ((409, 204), "first_marking")
  })
}

test "whatever fails, an answer is added with its text or not at all, and a retry is safe" {
  set_time_limit(5m)
  with_server(() => {
    head = signed_in("head")
    exam = set_exam(head, best_of_two(2))
    hand_in(head, exam, "K-1", ["F = ma"])
    retrying = head.with_header("idempotency-key", "k")
    reply = simulate(() => add_answer(retrying, exam, "K-1", "2", "V = IR"))
    count = head.get("{exam}/scripts/K-1").int_at("answers.size")
    expect count == 2 or (count == 1 and reply.end is not :status(204))

    expect add_answer(retrying, exam, "K-1", "2", "V = IR").status() == 204
    script = head.get("{exam}/scripts/K-1")
    expect [0, 1].map(at => script.text_at("answers.{at}.text")) == ["F = ma", "V = IR"]
  })
}
