import server/scenarios { TestClient }
import ./center {
  add_answer, adjust_marker, best_of_two, disputes, enter_and_mark, hand_in, hire, mark_all,
  placement_of, quiz, rule_on, set_exam, signed_in, with_server,
}

with scenarios

test "two marks that are far apart and decide a class are listed, until they're ruled on" {
  with_server(() => {
    head = signed_in("head")
    (exam, asha, bela) = (set_exam(head, quiz(6)), hire(head, "asha"), hire(head, "bela"))
    for (student, first, second) in [
      ("K-2", "8", "4"),
      ("K-1", "10", "1"),
      ("K-3", "7.5", "4"),
      ("K-4", "10", "6"),
    ] {
      enter_and_mark(head, exam, student, [(asha, first), (bela, second)])
    }

    expect head.get("{exam}/disputes").body
      == `{"disputes":[{"student":"K-1","questions":["1"]},{"student":"K-2","questions":["1"]}]}`
    expect disputes(head, exam, limit: 1) == [`K-1 ["1"]`, `K-2 ["1"]`]
    expect placement_of(head, exam, "K-1") == "settled Steady 5.50 in 5.50..5.50"
    expect asha.get("{exam}/disputes").status() == 403
    expect head.get("/exams/unknown/disputes").status() == 404

    expect rule_on(head, exam, "K-1", "1", "10").status() == 204
    expect disputes(head, exam) == [`K-2 ["1"]`]
    adjust_marker(head, exam, "bela", "0.5")
    expect disputes(head, exam) == []
    adjust_marker(head, exam, "bela", "0")
    expect disputes(head, exam) == [`K-2 ["1"]`]
    expect head.post("{exam}/finalize", "").status() == 204
    expect disputes(head, exam) == [`K-2 ["1"]`]
  })
}

test "a dispute needs a total, and goes by the student's other scores" {
  with_server(() => {
    head = signed_in("head")
    (exam, asha, bela) = (set_exam(head, best_of_two(1)), hire(head, "asha"), hire(head, "bela"))
    enter_and_mark(head, exam, "K-1", [(asha, "10"), (bela, "1")])
    expect disputes(head, exam) == [`K-1 ["1"]`]
    expect add_answer(head, exam, "K-1", "2", "3").status() == 204
    expect disputes(head, exam) == []
    expect mark_all(asha, exam, "2") == 1
    expect disputes(head, exam) == [`K-1 ["1"]`]
    expect rule_on(head, exam, "K-1", "2", "7").status() == 204
    expect disputes(head, exam) == []
  })
}

test "a student's disputes are in the paper's order, under the number that they have now" {
  with_server(() => {
    head = signed_in("head")
    paper = best_of_two(2)
      .replace(`"label":"1"`, `"label":"x"`)
      .replace(`"label":"2"`, `"label":"1"`)
      .replace(`"label":"x"`, `"label":"2"`)
    (exam, asha, bela) = (set_exam(head, paper), hire(head, "asha"), hire(head, "bela"))
    hand_in(head, exam, "K-1", ["5", "5"])
    for label in ["1", "2"] { expect mark_all(asha, exam, label) == 1 }
    for _ in 0..2 {
      for label in ["1", "2"] { _ = mark_all(bela, exam, label, -4) }
    }

    enter_and_mark(head, exam, "K-2", [(asha, "10"), (bela, "1")])
    expect center.renumber(head, exam, "K-1", "K-3").status() == 204
    expect disputes(head, exam, limit: 1) == [`K-2 ["1"]`, `K-3 ["2","1"]`]
  })
}
