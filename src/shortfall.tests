import server/scenarios { TestClient }
import ./center {
  adjust_by, adjust_marker, claim_on, enter_and_mark, enter_and_mark_many, give, hand_in, hire,
  id_of, quiz, row_of, rule_on, set_exam, signed_in, with_server,
}

with scenarios

// A marker's shortfall on question 1, such as "2.00 on 19".
fn shortfall_of(head: TestClient, exam: Str, name: Str) -> Text {
  report = head.get("{exam}/markers")
  own = "{row_of(report, name)}.shortfalls"
  if report.json_at(own) == "\{}" { return "none" }
  "{report.json_at("{own}.1.shortfall")} on {report.int_at("{own}.1.pairs")}"
}

test "a shortfall goes by adjusted marks, and leaves out a pair only if a 0 was given" {
  with_server(() => {
    head = signed_in("head")
    (exam, asha, chand) = (set_exam(head, quiz(6)), hire(head, "asha"), hire(head, "chand"))
    enter_and_mark_many(head, exam, 1, [(chand, "3"), (asha, "0")])
    enter_and_mark(head, exam, "X", [(chand, "1")])
    expect ["asha", "chand"].map(name => shortfall_of(head, exam, name)) == ["none", "none"]

    enter_and_mark_many(head, exam, 1, [(asha, "4"), (chand, "1")])
    expect rule_on(head, exam, "K-2", "1", "10").status() == 204
    expect shortfall_of(head, exam, "chand") == "3.00 on 1"
    adjust_marker(head, exam, "chand", "-2")
    expect shortfall_of(head, exam, "chand") == "4.00 on 1"
    expect shortfall_of(head, exam, "asha") == "-4.00 on 1"
  })
}

test "a shortfall is shown to two places, with a tie going to the even one" {
  expect Shortfall { pairs: 8, total: 1 }.average() == 0.12
  expect Shortfall { pairs: 8, total: -3 }.average() == -0.38
  expect Shortfall { pairs: 3, total: 2 }.average() == 0.67
}

fn suggestions(head: TestClient, exam: Str) -> Text {
  head.get("{exam}/markers").json_at("suggestions")
}

fn suggesting(head: TestClient, name: Str, by: Str) -> Text {
  "[\{\"marker\":\"{id_of(head, name)}\",\"question\":\"1\",\"by\":{by}}]"
}

test "two markers who only check each other get no suggestion" {
  with_server(() => {
    head = signed_in("head")
    (exam, asha, chand) = (set_exam(head, quiz(6)), hire(head, "asha"), hire(head, "chand"))
    enter_and_mark_many(head, exam, 19, [(chand, "5"), (asha, "7")])
    enter_and_mark(head, exam, "X", [(chand, "5.5")])
    expect shortfall_of(head, exam, "chand") == "2.00 on 19"
    expect shortfall_of(head, exam, "asha") == "-2.00 on 19"
    expect suggestions(head, exam) == "[]"
  })
}

test "the marker who is furthest out is suggested once they have 19 pairs, until they're put right" {
  with_server(() => {
    head = signed_in("head")
    (exam, names) = (set_exam(head, quiz(6)), ["chand", "asha", "bela"])
    (asha, bela, chand) = (hire(head, "asha"), hire(head, "bela"), hire(head, "chand"))
    enter_and_mark_many(head, exam, 1, [(chand, "3"), (asha, "0")])
    enter_and_mark_many(head, exam, 19, [(bela, "7"), (asha, "7")])
    enter_and_mark_many(head, exam, 18, [(chand, "5"), (asha, "7")])
    expect names.map(name => shortfall_of(head, exam, name))
      == ["2.00 on 18", "-0.97 on 37", "0.00 on 19"]
    expect suggestions(head, exam) == "[]"

    enter_and_mark_many(head, exam, 1, [(chand, "5"), (asha, "7")])
    expect suggestions(head, exam) == suggesting(head, "chand", "2.00")

    adjust_marker(head, exam, "chand", "4")
    expect names.map(name => shortfall_of(head, exam, name))
      == ["-2.00 on 19", "1.00 on 38", "0.00 on 19"]
    expect suggestions(head, exam) == suggesting(head, "chand", "2.00")

    adjust_marker(head, exam, "chand", "2")
    expect names.map(name => shortfall_of(head, exam, name))
      == ["0.00 on 19", "0.00 on 38", "0.00 on 19"]
    expect suggestions(head, exam) == "[]"
  })
}

test "a suggestion is rounded toward 0 at a tie, and a final exam has none" {
  with_server(() => {
    head = signed_in("head")
    (exam, asha, chand) = (set_exam(head, quiz(6)), hire(head, "asha"), hire(head, "chand"))
    enter_and_mark_many(head, exam, 19, [(hire(head, "bela"), "7"), (asha, "7")])
    for n in 0..20 { hand_in(head, exam, "late-{n}", ["5.5"]) }
    expect center.mark_all(chand, exam, "1") == 20
    for n in 0..20 {
      expect give(asha, claim_on(asha, exam, "1"), if n < 10 { "6.5" } else { "6" }).status() == 204
    }

    expected: List<Text> = ["0.75 on 20", "-0.38 on 39"]
    expect ["chand", "asha"].map(name => shortfall_of(head, exam, name)) == expected
    expect suggestions(head, exam) == suggesting(head, "chand", "0.50")

    expect head.post("{exam}/finalize", "").status() == 204
    expect ["chand", "asha"].map(name => shortfall_of(head, exam, name)) == expected
    expect suggestions(head, exam) == "[]"
    expect adjust_by(head, exam, id_of(head, "chand"), "1", "0.5").status() == 409
  })
}

// Each marker is named by their position, and has these pairs and this total.
fn suggested(given: [(Size, Marks)]) -> (Text, Marks)? {
  var shortfalls = Shortfalls {}
  for at, (pairs, total) in given { shortfalls.by_marker["{at}"] = Shortfall { pairs, total } }
  shortfalls.suggestion()
}

test "a suggestion goes by exact shortfalls, in whatever order the markers come" {
  expect suggested([]) is none
  expect suggested([(200, 100)]) == ("0", 0.5)
  expect suggested([(200, 99.5)]) is none  // It's shown as 0.50.
  expect suggested([(200, -150)]) == ("0", -0.5)
  expect suggested([(200, -150.5)]) == ("0", -1)  // It's shown as -0.75.

  // Many pairs count for nothing under half a mark, and a few stop anyone else being named.
  expect suggested([(2000, 900), (20, 10)]) == ("1", 0.5)
  expect suggested([(20, 10), (1, 5)]) is none

  // 20 pairs that are 2 out weigh as much as 80 that are 1 out.
  expect suggested([(20, 40), (80, -80), (20, 10)]) is none
  expect suggested([(20, 10), (80, -80), (20, 40)]) is none
  expect suggested([(20, 40), (80, -80), (20, 40.5)]) == ("2", 2)
  expect suggested([(20_000, -3_999_999.5), (20_000, 4_000_000)]) == ("1", 200)
}
