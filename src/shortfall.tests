import server/scenarios { TestClient }
import ./center {
  correct, enter_and_mark, hire, mark_twice, quiz, row_of, rule_on, set_exam, signed_in,
  with_server,
}

with scenarios

// A marker's shortfall on question 1, such as "2.00 on 19".
fn shortfall_of(head: TestClient, exam: Str, name: Str) -> Text {
  report = head.get("{exam}/markers")
  own = "{row_of(report, name)}.shortfalls"
  if report.json_at(own) == "\{}" { return "none" }
  "{report.json_at("{own}.1.shortfall")} on {report.int_at("{own}.1.pairs")}"
}

test "a shortfall goes by adjusted marks, and leaves out a pair only if a 0 was given" {
  with_server(() => {
    head = signed_in("head")
    (exam, asha, chand) = (set_exam(head, quiz(6)), hire(head, "asha"), hire(head, "chand"))
    mark_twice(head, exam, 1, (chand, "3"), (asha, "0"))
    enter_and_mark(head, exam, "X", chand, "1")
    expect ["asha", "chand"].map(name => shortfall_of(head, exam, name)) == ["none", "none"]

    mark_twice(head, exam, 1, (asha, "4"), (chand, "1"))
    expect rule_on(head, exam, "K-2", "1", "10").status() == 204
    expect shortfall_of(head, exam, "chand") == "3.00 on 1"
    correct(head, exam, "chand", "-2")
    expect shortfall_of(head, exam, "chand") == "4.00 on 1"
    expect shortfall_of(head, exam, "asha") == "-4.00 on 1"
  })
}

test "a shortfall is shown to two places, with a tie going to the even one" {
  expect Shortfall { pairs: 8, total: 1 }.average() == 0.12
  expect Shortfall { pairs: 8, total: -3 }.average() == -0.38
  expect Shortfall { pairs: 3, total: 2 }.average() == 0.67
}
