import server/scenarios { TestClient }
import ./center {
  claim_on, enter_and_mark, enter_and_mark_many, give, hand_in, hire, mark_all, mark_paper, quiz,
  row_of, set_exam, signed_in, with_server,
}

with scenarios

test "a student has no total until every answer that they attempted has a mark" {
  with_server(() => {
    head = signed_in("head")
    (exam, asha) = (set_exam(head), hire(head, "asha"))
    hand_in(head, exam, "K-101", ["2", "", "1"])
    expect mark_all(asha, exam, "1") == 1
    waiting = head.get("{exam}/placements")
    expect waiting.text_at("placements.0.status") == "first_marking"
    expect waiting.json_at("placements.0.total") == "null"

    expect mark_all(asha, exam, "3") == 1
    expect center.placement_of(head, exam, "K-101") == "settled Steady 3.00 in 1.50..11.50"
  })
}

test "the head teacher sees which answers count, and which await a second marking" {
  with_server(() => {
    head = signed_in("head")
    (exam, asha) = (set_exam(head), hire(head, "asha"))
    hand_in(head, exam, "K-101", ["9", "1", "10"])
    expect mark_paper(asha, exam) == 3
    expect center.placement_of(head, exam, "K-101") == "second_marking Fast 19.00 in 9.50..19.50"

    script = head.get("{exam}/scripts/K-101")
    expect script.json_at("answers.0.marks.0.mark") == "9.00"
    expect [0, 1, 2].map(at => script.json_at("answers.{at}.is_counted"))
      == ["true", "false", "true"]
    expect [0, 1, 2].map(at => script.json_at("answers.{at}.awaits_second_marking"))
      == ["false", "false", "true"]
    expect asha.get("{exam}/scripts/K-101").status() == 403
    expect asha.get("{exam}/placements").status() == 403
  })
}

test "placements come in pages, by roll number, and a script of blanks totals 0" {
  with_server(() => {
    head = signed_in("head")
    exam = set_exam(head)
    for student in ["K-103", "K-101", "K-102"] { hand_in(head, exam, student, []) }
    hand_in(head, set_exam(head), "K-104", [])

    first = head.get("{exam}/placements?limit=2")
    rest = head.get("{exam}/placements?from={first.text_at("next")}")
    expect first.text_at("placements.0.student") == "K-101"
    expect rest.int_at("placements.size") == 1 and rest.text_at("placements.0.student") == "K-103"
    expect center.placement_of(head, exam, "K-103") == "settled Steady 0.00 in 0.00..0.00"
  })
}

test "the head teacher sees each marker's harshness, harshest first" {
  with_server(() => {
    head = signed_in("head")
    (exam, asha, bela) = (set_exam(head), hire(head, "asha"), hire(head, "bela"))
    hand_in(head, exam, "K-101", ["6", "6"])
    expect mark_paper(asha, exam) == 2
    expect mark_paper(bela, exam, -1.5) == 2
    hand_in(head, exam, "K-102", ["0"])
    expect mark_paper(hire(head, "chen"), exam) == 1

    report = head.get("{exam}/markers")
    expect [0, 1, 2].map(at => report.text_at("markers.{at}.name")) == ["bela", "asha", "chen"]
    expect [0, 1, 2].map(at => report.json_at("markers.{at}.harshness"))
      == ["15.0", "-15.0", "null"]
    expect report.int_at("markers.2.marked") == 1 and report.int_at("markers.0.compared") == 2
    expect asha.get("{exam}/markers").status() == 403
  })
}

test "markers who are equally harsh are listed by name, and one with no harshness comes last" {
  with_server(() => {
    head = signed_in("head")
    exam = set_exam(head, quiz(6))
    (chand, bela, asha) = (hire(head, "Chand"), hire(head, "Bela"), hire(head, "Asha"))
    enter_and_mark_many(head, exam, 1, [(chand, "6"), (bela, "6")])
    enter_and_mark(head, exam, "K-2", [(asha, "6")])

    report = head.get("{exam}/markers")
    expect [0, 1, 2].map(at => report.text_at("markers.{at}.name")) == ["Bela", "Chand", "Asha"]
    expect [0, 1, 2].map(at => report.json_at("markers.{at}.harshness")) == ["0.0", "0.0", "null"]
  })
}

test "the head teacher sees which questions need markers" {
  with_server(() => {
    head = signed_in("head")
    exam = set_exam(head)
    hand_in(head, exam, "K-101", ["6", "6"])
    hand_in(head, exam, "K-102", ["1"])
    expect mark_paper(hire(head, "asha"), exam) == 3
    expect mark_all(hire(head, "bela"), exam, "2") == 1
    hand_in(head, exam, "K-103", ["", "", "5"])

    progress = head.get("{exam}/progress")
    expect progress.int_at("students") == 3 and progress.int_at("settled") == 1
    expect progress.json_at("questions.0")
      == `{"question":"1","margin":10.00,"awaiting_first":0,"awaiting_second":1,"marked_twice":0}`
    expect progress.int_at("questions.1.marked_twice") == 1
    expect progress.int_at("questions.2.awaiting_first") == 1
  })
}

test "margins, ranges and harshness go by what each question is worth" {
  with_server(() => {
    head = signed_in("head")
    (exam, asha, bela) = (set_exam(head, center.chemistry), hire(head, "asha"), hire(head, "bela"))
    hand_in(head, exam, "K-101", ["2", "3", "12"])
    expect mark_paper(asha, exam) == 3

    progress = head.get("{exam}/progress")
    expect [0, 1, 2].map(at => progress.json_at("questions.{at}.margin"))
      == ["10.00", "4.50", "20.00"]

    // The answers could come to 1..6, 1.5..3.75 and 6..16.
    expect center.placement_of(head, exam, "K-101") == "second_marking Fast 17.00 in 8.50..25.75"

    // Bela withholds 1 of 4.5, and then 2 of 24.5.
    expect mark_all(bela, exam, "2", -1) == 1
    expect head.get("{exam}/markers").json_at("markers.0.harshness") == "22.2"
    expect mark_all(bela, exam, "3", -1) == 1
    expect head.get("{exam}/markers").json_at("markers.0.harshness") == "8.2"
  })
}

// One field of each of these markers' rows.
fn column(head: TestClient, exam: Str, names: [Str], field: Str) -> List<Text> {
  report = head.get("{exam}/markers")
  names.map(name => report.json_at("{row_of(report, name)}.{field}"))
}

test "a first marker who is only checked on their high marks is one-sided, and so are the checkers" {
  with_server(() => {
    head = signed_in("head")
    (exam, names) = (set_exam(head, quiz(9)), ["asha", "bela", "chand"])
    markers = names.map(name => hire(head, name))
    for n in 0..200 {
      hand_in(head, exam, "K-{n}", [if n < 100 { "8" } else { "6" }])
    }

    expect mark_all(markers[0], exam, "1") == 200
    for n in 0..100 {
      marker = markers[1 + n % 2]
      expect give(marker, claim_on(marker, exam, "1"), "6").status() == 204
    }

    expect claim_on(markers[1], exam, "1").status() == 204
    expect column(head, exam, names, "harshness") == ["-20.0", "20.0", "20.0"]
    expect head.get("{exam}/markers").json_at("suggestions")
      == "[\{\"marker\":\"{center.id_of(head, "asha")}\",\"question\":\"1\",\"by\":-2.00}]"
    expect column(head, exam, names, "one_sided") == ["true", "true", "true"]
  })
}

test "a marker is one-sided past three quarters or short of one, and not with nothing compared" {
  with_server(() => {
    head = signed_in("head")
    (exam, asha, bela) = (set_exam(head, quiz(6)), hire(head, "asha"), hire(head, "bela"))
    enter_and_mark_many(head, exam, 3, [(asha, "6"), (bela, "6")])
    enter_and_mark_many(head, exam, 1, [(bela, "6"), (asha, "6")])
    expect column(head, exam, ["asha", "bela"], "one_sided") == ["false", "false"]
    enter_and_mark_many(head, exam, 1, [(asha, "6"), (bela, "6")])
    expect column(head, exam, ["asha", "bela"], "one_sided") == ["true", "true"]

    enter_and_mark(head, exam, "X", [(hire(head, "chand"), "6")])
    expect column(head, exam, ["chand"], "compared") == ["0"]
    expect column(head, exam, ["chand"], "one_sided") == ["false"]
  })
}
