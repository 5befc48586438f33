import server/scenarios { TestClient, anonymous }
import ./center {
  claim_on, give, hand_in, hire, mark_paper, physics, placement_of, race_with_finalizing, script_of,
  set_exam, signed_in, with_server,
}

with scenarios

test "the head teacher sets an exam, and nobody else can" {
  with_server(() => {
    head = signed_in("head")
    expect head.post("/exams", physics).status() == 201
    expect hire(head, "asha").post("/exams", physics).status() == 403
    expect anonymous().post("/exams", physics).status() == 401
  })
}

test "a paper that makes no sense is refused" {
  with_server(() => {
    expect signed_in("head").post("/exams", physics.replace("10", "0")).status() == 400
  })
}

test "a marker finds the newest exam and reads its paper" {
  with_server(() => {
    head = signed_in("head")
    _ = head.post("/exams", physics.replace("Physics", "Chemistry"))
    _ = head.post("/exams", physics)

    asha = hire(head, "asha")
    first = asha.get("/exams?limit=1")
    paper = asha.get("/exams/{first.text_at("exams.0.id")}")
    expect paper.text_at("title") == "Physics" and paper.int_at("rule.best") == 2
    expect asha.get("/exams?from={first.text_at("next")}").text_at("exams.0.title") == "Chemistry"
    expect asha.get("/exams/unknown").status() == 404
  })
}

test "a marker's paper has no classes, and the head teacher's does" {
  with_server(() => {
    head = signed_in("head")
    exam = set_exam(head, center.quiz(6))
    shared = `{"title":"Quiz","questions":[{"label":"1","out_of":10.00}],`
      + `"rule":{"best":1,"questions":["1"],"groups":[]}`
    expect head.get(exam).body
      == shared + `,"classes":[{"name":"Steady","from":0.00},{"name":"Fast","from":6.00}]}`
    expect hire(head, "asha").get(exam).body == shared + "}"
  })
}

test "an exam is finalized only when every student is settled, and then nothing changes" {
  with_server(() => {
    head = signed_in("head")
    (exam, asha, bela) = (set_exam(head), hire(head, "asha"), hire(head, "bela"))
    hand_in(head, exam, "K-101", ["6", "7"])
    hand_in(head, exam, "K-102", [])
    expect head.post("{exam}/finalize", "").status() == 409
    expect mark_paper(asha, exam) == 2
    expect head.post("{exam}/finalize", "").status() == 409
    expect mark_paper(bela, exam) == 2

    expect asha.post("{exam}/finalize", "").status() == 403
    for _ in 0..2 { expect head.post("{exam}/finalize", "").status() == 204 }
    expect placement_of(head, exam, "K-101") == "final Fast 13.00 in 13.00..13.00"
    expect head.post("{exam}/scripts", script_of("K-103", ["1"])).status() == 409
    expect head.delete("{exam}/scripts/K-102").status() == 409
  })
}

test "an exam with no scripts isn't finalized, and can still be given one" {
  with_server(() => {
    head = signed_in("head")
    exam = set_exam(head)
    hand_in(head, set_exam(head), "K-101", [])
    refusal = head.post("{exam}/finalize", "")
    expect refusal.status() == 409 and refusal.contains(`"no_scripts"`)

    hand_in(head, exam, "K-101", [])
    expect head.delete("{exam}/scripts/K-101").status() == 204
    expect head.post("{exam}/finalize", "").body == refusal.body

    hand_in(head, exam, "K-101", [])
    expect head.post("{exam}/finalize", "").status() == 204
  })
}

test "an exam isn't finalized while the last student of many awaits a second marking" {
  set_time_limit(120s)
  with_server(() => {
    head = signed_in("head")
    exam = set_exam(head)
    for n in 100..250 { hand_in(head, exam, "K-{n}", []) }
    hand_in(head, exam, "K-250", ["6", "6"])
    expect mark_paper(hire(head, "asha"), exam) == 2
    expect head.post("{exam}/finalize", "").status() == 409
    expect mark_paper(hire(head, "bela"), exam) == 2
    expect head.post("{exam}/finalize", "").status() == 204
  })
}

// Leaves 19 students who are settled, one who is settled by a margin of 0, and a second marking
// that Chen claimed before that margin was known. Returns Chen's claim.
fn settle_with_a_claim_out(head: TestClient, chen: TestClient, exam: Str) -> scenarios.Reply {
  for n in 0..20 { hand_in(head, exam, "near-{n}", ["6", "6"]) }
  hand_in(head, exam, "close", ["6.5", "6"])
  expect mark_paper(hire(head, "asha"), exam) == 42
  held = claim_on(chen, exam, "1")
  expect mark_paper(hire(head, "bela"), exam) == 38
  expect placement_of(head, exam, "close") == "settled Fast 12.50 in 12.50..12.50"
  held
}

test "a wider disagreement sends a settled student back for second marking" {
  with_server(() => {
    head = signed_in("head")
    (exam, chen) = (set_exam(head), hire(head, "chen"))
    expect give(chen, settle_with_a_claim_out(head, chen, exam), "3").status() == 204
    expect placement_of(head, exam, "close") == "second_marking Fast 12.50 in 11.00..14.00"
    expect head.post("{exam}/finalize", "").status() == 409
  })
}

test "if a mark that unsettles a student races with finalizing, only one of them is saved" {
  set_time_limit(120s)
  with_server(() => {
    head = signed_in("head")
    (exam, chen) = (set_exam(head), hire(head, "chen"))
    held = settle_with_a_claim_out(head, chen, exam)
    statuses = race_with_finalizing(head, exam, () => give(chen, held, "3"))
    expect statuses == (204, 404) or statuses == (409, 204)
  })
}

// This scene is short, so it's tried in many more orders than the one above.
test "if a late script races with finalizing, only one of them is saved" {
  with_server(() => {
    head = signed_in("head")
    exam = set_exam(head)
    hand_in(head, exam, "K-100", [])
    statuses = race_with_finalizing(
      head,
      exam,
      () => head.post("{exam}/scripts", script_of("K-101", ["F = ma"])),
    )
    expect statuses == (204, 409) or statuses == (409, 201)
  })
}

test "if withdrawing the only script races with finalizing, only one of them is saved" {
  with_server(() => {
    head = signed_in("head")
    exam = set_exam(head)
    hand_in(head, exam, "K-101", [])
    statuses = race_with_finalizing(head, exam, () => head.delete("{exam}/scripts/K-101"))
    expect statuses == (204, 409) or statuses == (409, 204)
  })
}

// All that the head teacher is told about an exam that has a student called "close".
fn reports_on(head: TestClient, exam: Str) -> List<Text> {
  ["placements", "progress", "markers", "scripts/close"].map(
    report => head.get("{exam}/{report}").body
  )
}

test "marking other exams doesn't move one that's final" {
  with_server(() => {
    head = signed_in("head")
    (earlier, exam, later) = (set_exam(head), set_exam(head), set_exam(head))
    chen = hire(head, "chen")
    _ = settle_with_a_claim_out(head, chen, exam)
    expect head.post("{exam}/finalize", "").status() == 204
    published = reports_on(head, exam)

    // The same student sits the other exams, where the markers are 6 apart.
    devi = hire(head, "devi")
    for other in [earlier, later] {
      hand_in(head, other, "close", ["6", "6"])
      expect mark_paper(chen, other) == 2
      expect placement_of(head, other, "close") == "second_marking Fast 12.00 in 6.00..16.00"
      expect mark_paper(devi, other, -6) == 1
      expect reports_on(head, exam) == published
    }

    expect placement_of(head, exam, "close") == "final Fast 12.50 in 12.50..12.50"
  })
}

test "withdrawing a script and finalizing leave other exams alone" {
  with_server(() => {
    head = signed_in("head")
    (earlier, exam, later) = (set_exam(head), set_exam(head), set_exam(head))
    for sat in [earlier, exam, later] { hand_in(head, sat, "K-101", [sat]) }
    hand_in(head, exam, "K-102", [])
    holders = [(hire(head, "asha"), earlier), (hire(head, "bela"), later)]
    for (marker, other) in holders { expect claim_on(marker, other, "1").status() == 200 }

    expect head.delete("{exam}/scripts/K-101").status() == 204
    expect head.post("{exam}/finalize", "").status() == 204
    for (marker, other) in holders {
      held = marker.get("/claims/current")
      expect held.text_at("answer") == other
      expect give(marker, held, "0").status() == 204
      expect placement_of(head, other, "K-101") == "settled Steady 0.00 in 0.00..5.00"
    }
  })
}
