import tasks
import server/scenarios { TestClient, anonymous }
import ./center {
  adjust_by, adjust_marker, best_of_two, claim_on, enter_and_mark, enter_and_mark_many, give,
  hand_in, hire, id_of, mark_all, own_margins, placement_of, question_margin, quiz,
  race_with_finalizing, restart, rule_on, set_exam, signed_in, with_server,
}
import ./placement { Standing }
import ./state { add_old_exam, count_standing, empty_state }

with scenarios

// The `by` of each adjustment on a page of the list.
fn listed(head: TestClient, exam: Str, query: Str = "") -> List<Text> {
  page = head.get("{exam}/adjustments{query}")
  var found = List<Text>()
  for at in 0..page.int_at("adjustments.size") { found.push(page.json_at("adjustments.{at}.by")) }
  found
}

test "a bad adjustment is refused, and a dismissed marker can be adjusted" {
  with_server(() => {
    head = signed_in("head")
    (exam, asha) = (set_exam(head, quiz(6)), hire(head, "asha"))
    id = id_of(head, "asha")
    for by in ["10.5", "-10.5", "0.25", "-0.25", "201", "null", `"two"`] {
      expect adjust_by(head, exam, id, "1", by).status() == 400
    }

    for reason in ["", " \n", "a".repeat(501)] {
      expect adjust_by(head, exam, id, "1", "1", reason).status() == 400
    }

    for label in ["9", ""] { expect adjust_by(head, exam, id, label, "1").status() == 400 }

    own_id = anonymous().post("/login", "name=head&password=head+password", :form).text_at("id")
    for stranger in ["unknown", "asha", "", "a".repeat(60_000), own_id] {
      expect adjust_by(head, exam, stranger, "1", "1").status() == 404
    }

    expect adjust_by(head, "/exams/unknown", id, "1", "1").status() == 404
    expect head.get("/exams/unknown/adjustments").status() == 404
    expect adjust_by(asha, exam, id, "1", "1").status() == 403
    expect asha.get("{exam}/adjustments").status() == 403
    expect listed(head, exam) == []

    expect head.delete("/markers/{id}").status() == 204
    expect adjust_by(head, exam, id, "1", "-10").status() == 204
    hand_in(head, exam, "K-1", [])
    expect head.post("{exam}/finalize", "").status() == 204
    expect adjust_by(head, exam, id, "1", "0").status() == 409
    expect listed(head, exam) == ["-10.00"]
  })
}

test "an exam's adjustments are listed oldest first, in pages, each within its own question's worth" {
  with_server(() => {
    head = signed_in("head")
    _ = hire(head, "asha")
    (exam, other, id) = (set_exam(head, center.chemistry), set_exam(head), id_of(head, "asha"))
    expect adjust_by(head, exam, id, "2", "5").status() == 400
    expect adjust_by(head, exam, id, "2", "-4.5", "too kind").status() == 204
    expect adjust_by(head, other, id, "2", "5").status() == 204
    for by in reverse 0..=20 {
      expect adjust_by(head, exam, id, "3", "{by}").status() == 204
    }

    restart()

    first = head.get("{exam}/adjustments?limit=1")
    expect first.json_at("adjustments")
      == "[\{\"marker\":\"{id}\",\"question\":\"2\",\"by\":-4.50,\"reason\":\"too kind\"}]"
    expect listed(head, exam, "?from={first.text_at("next")}")
      == List.filled_by(21, n => "{20 - n}.00")
    expect listed(head, other) == ["5.00"]
  })
}

// Each mark on a student's first answer, as it was given and as it's adjusted.
fn marks_of(head: TestClient, exam: Str, student: Str) -> List<Text> {
  script = head.get("{exam}/scripts/{student}")
  var found = List<Text>()
  for at in 0..script.int_at("answers.0.marks.size") {
    given = "answers.0.marks.{at}"
    found.push("{script.json_at("{given}.mark")} as {script.json_at("{given}.adjusted")}")
  }

  found
}

test "an adjustment moves a total, replaces the one before, and leaves marks and harshness alone" {
  with_server(() => {
    head = signed_in("head")
    (exam, asha) = (set_exam(head, quiz(6)), hire(head, "asha"))
    enter_and_mark(head, exam, "K-1", [(hire(head, "chand"), "4"), (asha, "7")])
    expect placement_of(head, exam, "K-1") == "settled Steady 5.50 in 5.50..5.50"

    adjust_marker(head, exam, "chand", "2")
    expect placement_of(head, exam, "K-1") == "settled Fast 6.50 in 6.50..6.50"
    expect marks_of(head, exam, "K-1") == ["4.00 as 6.00", "7.00 as 7.00"]
    report = head.get("{exam}/markers")
    expect report.text_at("markers.0.name") == "chand"
    expect report.json_at("markers.0.harshness") == "30.0"

    adjust_marker(head, exam, "chand", "0.5")
    expect placement_of(head, exam, "K-1") == "settled Steady 5.75 in 5.75..5.75"
    adjust_marker(head, exam, "chand", "0")
    for _ in 0..2 {
      expect placement_of(head, exam, "K-1") == "settled Steady 5.50 in 5.50..5.50"
      expect listed(head, exam) == ["2.00", "0.50", "0.00"]
      restart()
    }
  })
}

test "an adjustment covers later marks, keeps them on the scale, and spares 0s, rulings and other exams" {
  with_server(() => {
    head = signed_in("head")
    (exam, other, chand) = (set_exam(head, quiz(6)), set_exam(head, quiz(6)), hire(head, "chand"))
    adjust_marker(head, exam, "chand", "2")
    for (student, mark) in [("X", "9"), ("Y", "0"), ("Z", "0.5")] {
      enter_and_mark(head, exam, student, [(chand, mark)])
    }

    expect ["X", "Y", "Z"].map(it => placement_of(head, exam, it)) == [
      "second_marking Fast 10.00 in 5.00..10.00",
      "settled Steady 0.00 in 0.00..5.00",
      "second_marking Steady 2.50 in 1.25..6.25",
    ]

    adjust_marker(head, exam, "chand", "-1")
    expect ["X", "Y", "Z"].map(it => placement_of(head, exam, it)) == [
      "second_marking Fast 8.00 in 4.00..9.00",
      "settled Steady 0.00 in 0.00..5.00",
      "settled Steady 0.00 in 0.00..5.00",
    ]

    expect rule_on(head, exam, "Z", "1", "3").status() == 204
    expect placement_of(head, exam, "Z") == "settled Steady 3.00 in 3.00..3.00"
    expect marks_of(head, exam, "Z") == ["0.50 as 0.00"]
    enter_and_mark(head, other, "X", [(chand, "9")])
    expect placement_of(head, other, "X") == "second_marking Fast 9.00 in 4.50..9.50"
  })
}

test "an adjustment is for one question, and can change which answer counts" {
  with_server(() => {
    head = signed_in("head")
    exam = set_exam(head, best_of_two(1))
    hand_in(head, exam, "K-1", ["5", "4"])
    expect mark_all(hire(head, "asha"), exam, "1") == 1
    expect mark_all(hire(head, "chand"), exam, "2") == 1
    adjust_marker(head, exam, "chand", "3", "1")
    expect placement_of(head, exam, "K-1") == "second_marking Steady 5.00 in 2.50..7.50"

    adjust_marker(head, exam, "chand", "1.5", "2")
    expect placement_of(head, exam, "K-1") == "second_marking Steady 5.50 in 2.75..7.75"
    script = head.get("{exam}/scripts/K-1")
    expect [0, 1].map(at => script.json_at("answers.{at}.is_counted")) == ["false", "true"]
  })
}

test "if an adjustment that unsettles a student races with finalizing, only one of them is saved" {
  with_server(() => {
    head = signed_in("head")
    exam = set_exam(head, quiz(6))
    enter_and_mark(head, exam, "K-1", [(hire(head, "chand"), "1")])
    chand = id_of(head, "chand")
    statuses = race_with_finalizing(head, exam, () => adjust_by(head, exam, chand, "1", "4"))
    expect statuses == (204, 409) or statuses == (409, 204)
  })
}

fn expect_margins(head: TestClient, exam: Str, margin: Str) {
  expect question_margin(head, exam) == margin
  for name in ["asha", "chand"] { expect own_margins(head, exam, name) == "\{\"1\":{margin}}" }
}

test "a good adjustment narrows the margins, and a bad one puts a student back in doubt" {
  with_server(() => {
    head = signed_in("head")
    (exam, asha, chand) = (set_exam(head, quiz(6)), hire(head, "asha"), hire(head, "chand"))
    enter_and_mark_many(head, exam, 19, [(chand, "5"), (asha, "7")])
    enter_and_mark(head, exam, "X", [(chand, "5.5")])
    expect placement_of(head, exam, "X") == "second_marking Steady 5.50 in 4.50..6.50"

    adjust_marker(head, exam, "chand", "2")
    expect_margins(head, exam, "0.00")
    expect placement_of(head, exam, "X") == "settled Fast 7.50 in 7.50..7.50"
    expect claim_on(asha, exam, "1").status() == 204

    adjust_marker(head, exam, "chand", "-1")
    for _ in 0..2 {
      expect_margins(head, exam, "3.00")
      for n in 0..19 {
        expect placement_of(head, exam, "K-{n}") == "settled Steady 5.50 in 5.50..5.50"
      }

      expect placement_of(head, exam, "X") == "second_marking Steady 4.50 in 3.00..6.00"
      expect head.post("{exam}/finalize", "").status() == 409
      restart()
    }
  })
}

test "a pair counts toward the margins as adjusted, whether it came before or after, or was ruled on" {
  with_server(() => {
    head = signed_in("head")
    (exam, asha, chand) = (set_exam(head, quiz(6)), hire(head, "asha"), hire(head, "chand"))
    enter_and_mark_many(head, exam, 10, [(chand, "5"), (asha, "7")])
    expect rule_on(head, exam, "K-0", "1", "0").status() == 204
    adjust_marker(head, exam, "chand", "1.5")
    expect rule_on(head, exam, "K-1", "1", "0").status() == 204
    enter_and_mark_many(head, exam, 8, [(asha, "7"), (chand, "5")])
    expect_margins(head, exam, "10.00")

    // The 19th pair is as far apart as it was given, since a 0 isn't adjusted.
    enter_and_mark_many(head, exam, 1, [(asha, "3"), (chand, "0")])
    expect_margins(head, exam, "3.00")
  })
}

test "an adjustment reorders second markings, and ends no claim" {
  with_server(() => {
    head = signed_in("head")
    exam = set_exam(head, quiz(6))
    (asha, bela, dev) = (hire(head, "asha"), hire(head, "bela"), hire(head, "dev"))
    enter_and_mark(head, exam, "P", [(hire(head, "chand"), "3")])
    enter_and_mark(head, exam, "Q", [(asha, "5")])
    enter_and_mark(head, exam, "R", [(asha, "8")])
    held = claim_on(dev, exam, "1")
    expect held.text_at("answer") == "by Q"

    adjust_marker(head, exam, "chand", "2.5")
    expect claim_on(bela, exam, "1").text_at("answer") == "by P"
    expect give(dev, held, "5").status() == 204
  })
}

// For the tests that work on a `State` with no server, which can take a refresh one step at a time.
pub fn adjust_asha(edit state: State, by: Shift) {
  form = AdjustmentForm { marker: "asha", question: "1", by, reason: "harsh" }
  record_adjustment(edit state, "e", form, true, Moment.epoch())
}

test "an exam from before there were adjustments can be adjusted, unless it's final" {
  var state = empty_state()
  add_old_exam(edit state, "final", is_final: true)
  add_old_exam(edit state, "open", is_final: false)
  form = AdjustmentForm { marker: "chand", question: "1", by: 1.5, reason: "harsh" }
  record_adjustment(edit state, "open", form, true, Moment.epoch())
  expect record_adjustment(edit state, "final", form, true, Moment.epoch()) fails error.Error {
    status: 409,
    ..,
  }

  as_published = Standing { low: 5.5, total: 5.5, high: 5.5, class: 0, is_settled: true }
  raised = Standing { low: 3.5, total: 7, high: 8.5, class: 1, is_settled: false }
  expect count_standing(state, "final", as_published) == 100
  expect count_standing(state, "open", raised) == 100
}

test "if two adjustments race with a second mark, the one that's listed last covers that mark" {
  set_time_limit(120s)
  with_server(() => {
    head = signed_in("head")
    (exam, asha, chand) = (set_exam(head, quiz(6)), hire(head, "asha"), hire(head, "chand"))
    enter_and_mark_many(head, exam, 18, [(asha, "7"), (chand, "5")])
    enter_and_mark(head, exam, "X", [(asha, "7")])
    (held, id) = (claim_on(chand, exam, "1"), id_of(head, "chand"))
    statuses = simulate(only: [], () => tasks.map_index(3, n => {
      reply = if n == 0 { give(chand, held, "4") } else { adjust_by(head, exam, id, "1", "{n}") }
      reply.status()
    }))

    expect statuses == [204, 204, 204] and listed(head, exam).sorted() == ["1.00", "2.00"]
    outcome = (listed(head, exam)[1], question_margin(head, exam), marks_of(head, exam, "X")[1])
    expect outcome == ("1.00", "2.00", "4.00 as 5.00")
      or outcome == ("2.00", "1.00", "4.00 as 6.00")
  })
}

test "whatever fails, an adjustment is applied whole or not at all, and a retry doesn't list it twice" {
  set_time_limit(5m)
  with_server(() => {
    head = signed_in("head")
    (exam, asha, chand) = (set_exam(head, quiz(6)), hire(head, "asha"), hire(head, "chand"))
    enter_and_mark(head, exam, "P", [(chand, "3")])
    enter_and_mark(head, exam, "Q", [(asha, "5")])
    (bela, id) = (hire(head, "bela"), id_of(head, "chand"))
    retrying = head.with_header("idempotency-key", "k")
    reply = simulate(() => adjust_by(retrying, exam, id, "1", "2.5"))

    is_made = listed(head, exam) == ["2.50"]
    expect is_made or reply.end is not :status(204)
    expect marks_of(head, exam, "P") == [if is_made { "3.00 as 5.50" } else { "3.00 as 3.00" }]
    expect question_margin(head, exam) == "10.00"
    expect claim_on(bela, exam, "1").text_at("answer") == if is_made { "by P" } else { "by Q" }

    expect adjust_by(retrying, exam, id, "1", "2.5").status() == 204
    expect listed(head, exam) == ["2.50"]
  })
}
