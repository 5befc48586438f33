import tasks
import server/scenarios { TestClient }
import ./center {
  adjust_marker, claim_on, enter_and_mark, give, hand_back, hand_in, hire, placement_of, quiz,
  renumber, restart, row_of, rule_on, script_of, set_exam, signed_in, with_server,
}

with scenarios

// The roll numbers in the placements, read a page of one at a time.
fn listed(head: TestClient, exam: Str) -> List<Text> {
  var found = List<Text>(), from = ""
  loop {
    page = head.get("{exam}/placements?limit=1&from={from}")
    found.push(page.text_at("placements.0.student"))
    if not page.contains(`"next"`) { return found }
    from = page.text_at("next")
  }
}

fn entered_as(head: TestClient, exam: Str, student: Str) -> Text {
  head.get("{exam}/scripts/{student}").text_at("entered_as")
}

fn expect_corrected(head: TestClient, exam: Str) {
  script = head.get("{exam}/scripts/K-101")
  expect script.text_at("placement.student") == "K-101" and script.text_at("entered_as") == "K-110"
  expect script.text_at("answers.0.text") == "F = ma"
  expect [0, 1].map(n => script.json_at("answers.0.marks.{n}.mark")) == ["7.00", "6.00"]
  expect placement_of(head, exam, "K-101") == "settled Fast 6.50 in 6.50..6.50"
}

test "a corrected script keeps its marks, and its old number is free for the right student" {
  with_server(() => {
    head = signed_in("head")
    (exam, asha, bela) = (set_exam(head, quiz(6)), hire(head, "asha"), hire(head, "bela"))
    hand_in(head, exam, "K-110", ["F = ma"])
    expect give(asha, claim_on(asha, exam, "1"), "7").status() == 204
    expect give(bela, claim_on(bela, exam, "1"), "6").status() == 204
    (progress, markers) = (head.get("{exam}/progress"), head.get("{exam}/markers"))
    expect markers.json_at("{row_of(markers, "bela")}.harshness") == "10.0"

    expect renumber(head, exam, "K-110", "K-101").status() == 204
    for _ in 0..2 {
      expect_corrected(head, exam)
      expect head.get("{exam}/scripts/K-110").status() == 404
      expect head.delete("{exam}/scripts/K-110").status() == 404
      expect rule_on(head, exam, "K-110", "1", "5").status() == 404
      expect renumber(head, exam, "K-110", "K-101").status() == 404
      expect head.get("{exam}/progress").body == progress.body
      expect head.get("{exam}/markers").body == markers.body
      restart()
    }

    expect head.post("{exam}/scripts", script_of("K-101", ["V = IR"])).status() == 409
    hand_in(head, exam, "K-110", ["V = IR"])
    real = head.get("{exam}/scripts/K-110")
    expect real.text_at("placement.status") == "first_marking"
    expect real.int_at("answers.0.marks.size") == 0 and real.text_at("entered_as") == "K-110"

    held = claim_on(asha, exam, "1")
    expect held.text_at("answer") == "V = IR" and give(asha, held, "1").status() == 204
    expect placement_of(head, exam, "K-110") == "settled Steady 1.00 in 0.50..5.50"
    expect_corrected(head, exam)
  })
}

test "a corrected script is listed in its new place, and is still marked again by someone else" {
  with_server(() => {
    head = signed_in("head")
    (exam, asha, bela) = (set_exam(head, quiz(6)), hire(head, "asha"), hire(head, "bela"))
    enter_and_mark(head, exam, "K-1", [(asha, "4")])
    enter_and_mark(head, exam, "K-2", [(asha, "1")])
    expect renumber(head, exam, "K-1", "K-3").status() == 204
    expect listed(head, exam) == ["K-2", "K-3"]
    expect placement_of(head, exam, "K-3") == "second_marking Steady 4.00 in 2.00..7.00"
    expect claim_on(asha, exam, "1").status() == 204

    held = claim_on(bela, exam, "1")
    expect held.text_at("answer") == "by K-1" and give(bela, held, "9").status() == 204
    expect placement_of(head, exam, "K-3") == "settled Fast 6.50 in 6.50..6.50"
  })
}

// K-1 is ruled a 3, and K-2 an 8.
fn set_ruled_exam(head: TestClient) -> Text {
  exam = set_exam(head, quiz(6))
  for (student, mark) in [("K-1", "3"), ("K-2", "8")] {
    hand_in(head, exam, student, ["by {student}"])
    expect rule_on(head, exam, student, "1", mark).status() == 204
  }

  exam
}

test "two scripts are swapped by way of a spare number, and other exams are left alone" {
  with_server(() => {
    head = signed_in("head")
    (exam, other) = (set_ruled_exam(head), set_ruled_exam(head))
    untouched = head.get("{other}/scripts/K-1").body
    expect renumber(head, exam, "K-1", "K-2").status() == 409
    for (wrong, right) in [("K-1", "SPARE"), ("K-2", "K-1"), ("SPARE", "K-2")] {
      expect renumber(head, exam, wrong, right).status() == 204
    }

    expect placement_of(head, exam, "K-1") == "settled Fast 8.00 in 8.00..8.00"
    expect placement_of(head, exam, "K-2") == "settled Steady 3.00 in 3.00..3.00"
    expect entered_as(head, exam, "K-1") == "K-2" and entered_as(head, exam, "K-2") == "K-1"
    progress = head.get("{exam}/progress")
    expect progress.int_at("students") == 2 and progress.int_at("settled") == 2
    expect head.get("{other}/scripts/K-1").body == untouched

    // A later ruling goes to the script that has the number now.
    expect rule_on(head, exam, "K-1", "1", "9").status() == 204
    expect head.get("{exam}/scripts/K-1").json_at("answers.0.rulings.0.mark") == "8.00"
    expect placement_of(head, exam, "K-1") == "settled Fast 9.00 in 9.00..9.00"
  })
}

test "a corrected script keeps its adjusted mark, and can be withdrawn only if it has no mark" {
  with_server(() => {
    head = signed_in("head")
    exam = set_exam(head, quiz(6))
    enter_and_mark(head, exam, "K-1", [(hire(head, "chand"), "4")])
    adjust_marker(head, exam, "chand", "2")
    expect renumber(head, exam, "K-1", "k-1").status() == 204
    expect placement_of(head, exam, "k-1") == "second_marking Fast 6.00 in 3.00..8.00"
    script = head.get("{exam}/scripts/k-1")
    expect script.json_at("answers.0.marks.0.mark") == "4.00"
    expect script.json_at("answers.0.marks.0.adjusted") == "6.00"
    expect head.delete("{exam}/scripts/k-1").status() == 409

    hand_in(head, exam, "K-2", ["V = IR"])
    expect renumber(head, exam, "K-2", "K-5").status() == 204
    expect head.delete("{exam}/scripts/K-5").status() == 204
    expect listed(head, exam) == ["k-1"]

    // It left no text behind to clash with the next script's.
    hand_in(head, exam, "K-2", ["P = VI"])
    expect head.get("{exam}/scripts/K-2").text_at("answers.0.text") == "P = VI"
  })
}

test "a bad correction is refused, and one to the same number changes nothing" {
  with_server(() => {
    head = signed_in("head")
    (exam, asha) = (set_exam(head, quiz(6)), hire(head, "asha"))
    hand_in(head, exam, "K-1", ["F = ma"])
    untouched = head.get("{exam}/scripts/K-1").body
    for right in ["K 101", "", "a".repeat(65)] {
      expect renumber(head, exam, "K-1", right).status() == 400
    }

    for right in ["K-1", "K-2", "K-9"] { expect renumber(head, exam, "K-9", right).status() == 404 }

    expect renumber(head, "/exams/unknown", "K-1", "K-2").status() == 404
    for wrong in ["K-1", "K-9"] { expect renumber(asha, exam, wrong, "K-2").status() == 403 }
    expect renumber(head, exam, "K-1", "K-1").status() == 204
    expect head.get("{exam}/scripts/K-1").body == untouched
    expect renumber(head, exam, "K-1", "a".repeat(64)).status() == 204
  })
}

test "no final placement passes to another roll number" {
  with_server(() => {
    head = signed_in("head")
    exam = set_ruled_exam(head)
    expect renumber(head, exam, "K-1", "K-3").status() == 204
    expect head.post("{exam}/finalize", "").status() == 204
    published = head.get("{exam}/placements").body

    refusal = renumber(head, exam, "K-3", "K-1")
    expect refusal.status() == 409 and refusal.text_at("error") == "exam_final"
    expect renumber(head, exam, "K-1", "K-4").status() == 404
    expect renumber(head, exam, "K-3", "K-3").status() == 204
    expect head.get("{exam}/placements").body == published
  })
}

test "a marker keeps their answer through a correction, whatever then happens to the old number" {
  with_server(() => {
    head = signed_in("head")
    (exam, asha, bela) = (set_exam(head, quiz(6)), hire(head, "asha"), hire(head, "bela"))
    hand_in(head, exam, "K-110", ["F = ma"])
    held = claim_on(asha, exam, "1")
    expect renumber(head, exam, "K-110", "K-101").status() == 204
    expect claim_on(bela, exam, "1").status() == 204

    hand_in(head, exam, "K-110", ["V = IR"])
    withdrawn = claim_on(bela, exam, "1")
    expect withdrawn.text_at("answer") == "V = IR"
    expect head.delete("{exam}/scripts/K-110").status() == 204
    expect give(bela, withdrawn, "5").status() == 404
    hand_in(head, exam, "K-110", ["P = VI"])
    expect rule_on(head, exam, "K-110", "1", "2").status() == 204
    restart()

    expect asha.get("/claims/current").body == held.body and give(asha, held, "7").status() == 204
    expect placement_of(head, exam, "K-101") == "second_marking Fast 7.00 in 3.50..8.50"
    expect placement_of(head, exam, "K-110") == "settled Steady 2.00 in 2.00..2.00"

    ruled_on = claim_on(bela, exam, "1")
    expect rule_on(head, exam, "K-101", "1", "8").status() == 204
    expect give(bela, ruled_on, "5").status() == 404
  })
}

test "answers that were handed back keep their turns, and an old number passes none on" {
  with_server(() => {
    head = signed_in("head")
    (exam, asha) = (set_exam(head, quiz(6)), hire(head, "asha"))
    for student in ["K-1", "K-2"] {
      hand_in(head, exam, student, ["by {student}"])
      expect hand_back(asha, claim_on(asha, exam, "1")).status() == 204
    }

    expect renumber(head, exam, "K-1", "K-3").status() == 204
    hand_in(head, exam, "K-1", ["withdrawn"])
    expect head.delete("{exam}/scripts/K-1").status() == 204
    hand_in(head, exam, "K-1", ["new"])
    for expected in ["new", "by K-1", "by K-2"] {
      held = claim_on(asha, exam, "1")
      expect held.text_at("answer") == expected and give(asha, held, "5").status() == 204
    }
  })
}

test "when two corrections and a new script race for one number, only one gets it" {
  with_server(() => {
    head = signed_in("head")
    exam = set_ruled_exam(head)
    statuses = simulate(
      only: [],
      () => tasks.all(
        () => renumber(head, exam, "K-1", "X").status(),
        () => renumber(head, exam, "K-2", "X").status(),
        () => head.post("{exam}/scripts", script_of("X", ["by X"])).status(),
      ),
    )

    outcome = (statuses, listed(head, exam), entered_as(head, exam, "X"))
    expect outcome == ((204, 409, 409), ["K-2", "X"], "K-1")
      or outcome == ((409, 204, 409), ["K-1", "X"], "K-2")
      or outcome == ((409, 409, 201), ["K-1", "K-2", "X"], "X")
  })
}

test "when two corrections of one script race with its mark, it isn't doubled and the mark is kept" {
  with_server(() => {
    head = signed_in("head")
    (exam, asha) = (set_exam(head, quiz(6)), hire(head, "asha"))
    hand_in(head, exam, "K-1", ["F = ma"])
    held = claim_on(asha, exam, "1")
    statuses = simulate(
      only: [],
      () => tasks.all(
        () => renumber(head, exam, "K-1", "X").status(),
        () => renumber(head, exam, "K-1", "Y").status(),
        () => give(asha, held, "1").status(),
      ),
    )

    roll = listed(head, exam)
    expect (statuses, roll) == ((204, 404, 204), ["X"])
      or (statuses, roll) == ((404, 204, 204), ["Y"])
    expect placement_of(head, exam, roll[0]) == "settled Steady 1.00 in 0.50..5.50"
  })
}

test "a correction that races with finalizing comes first, or is refused" {
  with_server(() => {
    head = signed_in("head")
    exam = set_ruled_exam(head)
    (published, status) = simulate(
      only: [],
      () => tasks.all(
        () => {
          expect head.post("{exam}/finalize", "").status() == 204
          listed(head, exam)
        },
        () => renumber(head, exam, "K-1", "K-3").status(),
      ),
    )

    expect (status, published) == (204, ["K-2", "K-3"])
      or (status, published) == (409, ["K-1", "K-2"])
    expect listed(head, exam) == published
  })
}

test "whatever fails, a script has just one number, and a retry doesn't correct another script" {
  set_time_limit(5m)
  with_server(() => {
    head = signed_in("head")
    exam = set_ruled_exam(head)
    retrying = head.with_header("idempotency-key", "k")
    reply = simulate(() => renumber(retrying, exam, "K-1", "K-3"))

    roll = listed(head, exam)
    expect roll == ["K-2", "K-3"] or (roll == ["K-1", "K-2"] and reply.end is not :status(204))
    expect renumber(retrying, exam, "K-1", "K-3").status() == 204
    hand_in(head, exam, "K-1", ["V = IR"])
    expect renumber(retrying, exam, "K-1", "K-3").status() == 204

    expect listed(head, exam) == ["K-1", "K-2", "K-3"]
    expect head.get("{exam}/scripts/K-3").text_at("answers.0.text") == "by K-1"
    expect placement_of(head, exam, "K-3") == "settled Steady 3.00 in 3.00..3.00"
  })
}
