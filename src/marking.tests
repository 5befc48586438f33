import tasks
import server/scenarios { TestClient, move_clock }
import ./center {
  claim_on, give, hand_back, hand_in, hire, mark_all, mark_paper, placement_of, restart, set_exam,
  signed_in, with_server,
}

with scenarios

// Runs a scene with the head teacher, two markers, and an exam that has one script.
fn with_one_script(scene: fn(TestClient, TestClient, TestClient, Text)) {
  with_server(() => {
    head = signed_in("head")
    exam = set_exam(head)
    hand_in(head, exam, "K-101", ["F = ma", "V = IR"])
    scene(head, hire(head, "asha"), hire(head, "bela"), exam)
  })
}

test "a marker gets an anonymous answer to the question they ask for, and marks it once" {
  with_one_script((head, asha, _, exam) => {
    expect claim_on(head, exam, "2").status() == 403
    expect claim_on(asha, exam, "3").status() == 204
    expect claim_on(asha, exam, "4").status() == 404

    held = claim_on(asha, exam, "2")
    expect held.text_at("answer") == "V = IR" and not held.contains("K-101")
    expect asha.get("/claims/current").body == held.body
    for mark in ["10.5", "-1", "7.25"] { expect give(asha, held, mark).status() == 400 }
    expect give(asha, held, "7.5").status() == 204
    expect give(asha, held, "8").status() == 404
    expect claim_on(asha, exam, "2").status() == 204
    expect head.delete("{exam}/scripts/K-101").status() == 409
  })
}

test "a marker is shown what their own question is worth, and may give up to that" {
  with_server(() => {
    head = signed_in("head")
    (exam, asha) = (set_exam(head, center.chemistry), hire(head, "asha"))
    hand_in(head, exam, "K-101", ["pH 7", "NaCl", "PV = nRT"])
    limits = [("1", "10.00", "10.5"), ("2", "4.50", "5"), ("3", "20.00", "20.5")]
    for (label, out_of, too_much) in limits {
      held = claim_on(asha, exam, label)
      expect held.text_at("question") == label and held.json_at("out_of") == out_of
      expect asha.get("/claims/current").body == held.body
      expect give(asha, held, too_much).status() == 400
      expect give(asha, held, out_of).status() == 204
    }
  })
}

test "a marker holds one answer until they release it" {
  with_one_script((_, asha, bela, exam) => {
    held = claim_on(asha, exam, "1")
    expect claim_on(asha, exam, "1").text_at("id") == held.text_at("id")
    expect claim_on(asha, exam, "2").status() == 409
    expect claim_on(bela, exam, "1").status() == 204
    expect give(bela, held, "5").status() == 404

    expect asha.delete("/claims/{held.text_at("id")}").status() == 204
    expect claim_on(bela, exam, "1").status() == 200
    expect claim_on(asha, exam, "2").status() == 200
  })
}

test "an answer returns to the queue half an hour after it was last claimed" {
  with_one_script((_, asha, bela, exam) => {
    held = claim_on(asha, exam, "1")
    move_clock(20m)
    expect claim_on(asha, exam, "1").status() == 200
    move_clock(29m)
    expect claim_on(bela, exam, "1").status() == 204

    move_clock(1m)
    expect give(asha, held, "5").status() == 404
    taken = claim_on(bela, exam, "1")

    // Setting the clock back doesn't revive the old claim.
    move_clock(-20m)
    expect give(asha, held, "5").status() == 404
    expect give(bela, taken, "5").status() == 204
  })
}

test "dismissing a marker or withdrawing a script ends the claim" {
  with_one_script((head, asha, bela, exam) => {
    _ = claim_on(asha, exam, "1")
    _ = head.delete("/markers/{center.id_of(head, "asha")}")

    held = claim_on(bela, exam, "1")
    expect head.delete("{exam}/scripts/K-101").status() == 204
    expect give(bela, held, "5").status() == 404
  })
}

test "when two markers claim the last answer at once, only one gets it" {
  with_one_script((_, asha, bela, exam) => {
    markers = [asha, bela]
    statuses = simulate(only: [], () => tasks.map(markers, it => claim_on(it, exam, "1").status()))
    expect statuses.sorted() == [200, 204]
  })
}

test "someone else gives the second mark, without seeing the first, and the two are averaged" {
  with_one_script((head, asha, bela, exam) => {
    first = claim_on(asha, exam, "1")
    expect give(asha, first, "6.5").status() == 204
    expect claim_on(bela, exam, "1").status() == 204  // There's no total yet.
    expect give(asha, claim_on(asha, exam, "2"), "5.5").status() == 204
    expect claim_on(asha, exam, "1").status() == 204

    second = claim_on(bela, exam, "1")
    fields = json.parse(second.body).root().entries().map(entry => copy entry.name)
    expect fields == ["id", "exam", "question", "out_of", "answer", "until"]
    expect give(bela, second, "5").status() == 204
    expect give(bela, claim_on(bela, exam, "2"), "6").status() == 204
    expect placement_of(head, exam, "K-101") == "settled Steady 11.50 in 11.50..11.50"
    expect claim_on(hire(head, "chen"), exam, "1").status() == 204
  })
}

test "the student nearest to a boundary is marked again first" {
  with_server(() => {
    head = signed_in("head")
    (exam, asha, bela) = (set_exam(head), hire(head, "asha"), hire(head, "bela"))
    for mark in ["5", "6.5", "7.5", "4"] {
      hand_in(head, exam, "K-{mark.replace(".", "_")}", [mark, mark])
    }

    expect mark_paper(asha, exam) == 8

    for expected in ["6.5", "5", "7.5", "4"] {
      held = claim_on(bela, exam, "2")
      expect held.text_at("answer") == expected
      expect give(bela, held, expected).status() == 204
    }
  })
}

test "nearness to a boundary goes by the answers that count" {
  with_server(() => {
    head = signed_in("head")
    (exam, asha, bela) = (set_exam(head), hire(head, "asha"), hire(head, "bela"))

    // The best two make 10, 12 and 13. All three would make 12, 17 and 19.
    hand_in(head, exam, "K-101", ["5", "5", "2"])
    hand_in(head, exam, "K-102", ["6", "6", "5"])
    hand_in(head, exam, "K-103", ["6.5", "6.5", "6"])
    expect mark_paper(asha, exam) == 9

    for expected in ["6", "6.5", "5"] {
      held = claim_on(bela, exam, "2")
      expect held.text_at("answer") == expected
      expect give(bela, held, expected).status() == 204
    }
  })
}

test "once markers are seen to agree, students far from the boundary aren't marked again" {
  with_server(() => {
    head = signed_in("head")
    (exam, asha, bela) = (set_exam(head), hire(head, "asha"), hire(head, "bela"))
    for n in 0..19 { hand_in(head, exam, "near-{n}", ["6", "6"]) }
    hand_in(head, exam, "far", ["8", "7"])
    expect mark_paper(asha, exam) == 40
    expect placement_of(head, exam, "far") == "second_marking Fast 15.00 in 7.50..17.50"

    expect mark_all(bela, exam, "1", -1) == 19
    expect placement_of(head, exam, "far") == "second_marking Fast 15.00 in 11.00..17.00"
    expect mark_all(bela, exam, "2", -1) == 19
    expect placement_of(head, exam, "far") == "settled Fast 15.00 in 14.00..16.00"
    expect placement_of(head, exam, "near-0") == "settled Steady 11.00 in 11.00..11.00"
    expect mark_paper(bela, exam) == 0
  })
}

test "markers who ask at once each get a second marking of their own" {
  with_server(() => {
    head = signed_in("head")
    (exam, asha) = (set_exam(head), hire(head, "asha"))
    hand_in(head, exam, "K-101", ["6", "6"])
    hand_in(head, exam, "K-102", ["6.5", "5.5"])
    expect mark_paper(asha, exam) == 4

    markers = [hire(head, "bela"), hire(head, "chen"), hire(head, "devi")]
    replies = simulate(only: [], () => tasks.map(markers, it => claim_on(it, exam, "1")))
    expect replies.map(it => it.status()).sorted() == [200, 200, 204]
    expect replies.filter(it => it.status() == 200).map(it => it.text_at("answer")).sorted()
      == ["6", "6.5"]
  })
}

test "a marker who hands back an answer that they can't read gets a different one" {
  with_one_script((head, asha, _, exam) => {
    hand_in(head, exam, "K-102", ["F = mv"])
    unreadable = claim_on(asha, exam, "1")
    expect hand_back(asha, unreadable).status() == 204
    expect claim_on(asha, exam, "1").text_at("answer") != unreadable.text_at("answer")
  })
}

// Each student's answer to question 1 awaits either its first mark or its second, and those that
// await a second are at different distances from the boundary.
data Waiting { has_first_mark: Bool, is_readable: Bool }

test "answers that are handed back hold up no others, and are never dropped" (
  waiting: [Waiting; 6],
  takes_turns: Bool,
) {
  set_time_limit(120s)
  with_server(() => {
    head = signed_in("head")
    exam = set_exam(head)
    texts = List.filled_by(waiting.size, n => "{n + 3}")
    var unreadable = List<Text>()
    for n, text in texts {
      if not waiting[n].is_readable { unreadable.push(text) }
      if waiting[n].has_first_mark { hand_in(head, exam, "K-{n}", [text, "6"]) }
    }

    _ = mark_paper(hire(head, "asha"), exam)

    // These have no total until question 2 is marked, so their first mark leads to no second.
    for n, text in texts {
      if not waiting[n].has_first_mark { hand_in(head, exam, "K-{n}", [text, "6"]) }
    }

    markers = [hire(head, "bela"), hire(head, "chen")]
    var offered = List<Text>()
    for turn in 0..texts.size + unreadable.size {
      marker = markers[if takes_turns { turn % 2 } else { 0 }]
      held = claim_on(marker, exam, "1")
      text = held.text_at("answer")
      offered.push(text)
      done = if unreadable.has(text) { hand_back(marker, held) } else { give(marker, held, text) }
      expect done.status() == 204
    }

    // Every answer is offered once before any comes round again.
    expect offered[..texts.size].sorted() == texts
    expect offered[texts.size..].sorted() == unreadable
  })
}

test "an answer that was handed back stays at the back after a restart, until it's marked" {
  with_one_script((head, asha, bela, exam) => {
    expect hand_back(asha, claim_on(asha, exam, "1")).status() == 204
    restart()

    hand_in(head, exam, "K-102", ["F = mv", "V = IR"])
    for (text, mark) in [("F = mv", "7"), ("F = ma", "6")] {
      held = claim_on(asha, exam, "1")
      expect held.text_at("answer") == text and give(asha, held, mark).status() == 204
    }

    // Its second marking is the nearer to the boundary, and so comes first.
    for _ in 0..2 {
      expect give(asha, claim_on(asha, exam, "2"), "6").status() == 204
    }

    expect claim_on(bela, exam, "1").text_at("answer") == "F = ma"
  })
}

test "a script that's withdrawn and entered again is no longer at the back" {
  with_one_script((head, asha, _, exam) => {
    hand_in(head, exam, "K-102", ["F = mv"])
    _ = hand_back(asha, claim_on(asha, exam, "1"))
    last = claim_on(asha, exam, "1")
    _ = hand_back(asha, last)

    student = if last.text_at("answer") == "F = ma" { "K-101" } else { "K-102" }
    expect head.delete("{exam}/scripts/{student}").status() == 204
    hand_in(head, exam, student, ["mended"])
    expect claim_on(asha, exam, "1").text_at("answer") == "mended"
  })
}

test "when two markers ask at once for an answer that was handed back, only one gets it" {
  with_one_script((_, asha, bela, exam) => {
    _ = hand_back(asha, claim_on(asha, exam, "1"))
    markers = [asha, bela]
    statuses = simulate(only: [], () => tasks.map(markers, it => claim_on(it, exam, "1").status()))
    expect statuses.sorted() == [200, 204]
  })
}

test "handing back one answer and withdrawing a script leave other claims and turns alone" {
  with_server(() => {
    head = signed_in("head")
    (exam, asha, bela) =
      (set_exam(head, center.best_of_two(2)), hire(head, "asha"), hire(head, "bela"))
    hand_in(head, exam, "K-1", ["by K-1", "by K-1"])
    held = claim_on(asha, exam, "2")
    expect hand_back(bela, claim_on(bela, exam, "1")).status() == 204
    for n in 2..=21 { hand_in(head, exam, "K-{n}", ["by K-{n}", "by K-{n}"]) }
    expect head.delete("{exam}/scripts/K-2").status() == 204
    expect give(asha, held, "7").status() == 204

    for turn in 0..20 {
      next = claim_on(bela, exam, "1")
      expect (next.text_at("answer") == "by K-1") == (turn == 19)
      expect give(bela, next, "7").status() == 204
    }
  })
}
