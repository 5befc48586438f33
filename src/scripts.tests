import server/scenarios
import ./center { hand_in, hire, script_of, set_exam, signed_in, with_server }
import ./placement { Standing }
import ./state { add_old_exam, count_standing, empty_state }

with scenarios

test "a student has one script, and a blank answer isn't an attempt" {
  with_server(() => {
    head = signed_in("head")
    exam = set_exam(head)
    script = script_of("K-101", ["F = ma", " "])
    expect head.post("{exam}/scripts", script).int_at("answers") == 1
    expect head.post("{exam}/scripts", script).status() == 409
    expect head.post("{set_exam(head)}/scripts", script).status() == 201
  })
}

test "a bad script is refused, and leaves nothing behind" {
  with_server(() => {
    head = signed_in("head")
    exam = set_exam(head)
    for script in [
      script_of("K-101", ["a", "b", "c", "no such question"]),
      script_of("K-101", ["a".repeat(20_001)]),
      script_of("K/101", ["a"]),
      `{"student":"K-101","answers":{"1":"a","1":"b"}}`,
    ] {
      expect head.post("{exam}/scripts", script).status() == 400
    }

    expect head.post("/exams/unknown/scripts", script_of("K-101", ["a"])).status() == 404
    expect hire(head, "asha").post("{exam}/scripts", script_of("K-101", ["a"])).status() == 403
    hand_in(head, exam, "K-101", ["a", "b", "c"])
  })
}

test "a script that was withdrawn can be entered again" {
  with_server(() => {
    head = signed_in("head")
    exam = set_exam(head)
    hand_in(head, exam, "K-101", ["someone else's"])
    expect head.delete("{exam}/scripts/K-101").status() == 204
    expect head.delete("{exam}/scripts/K-101").status() == 404
    hand_in(head, exam, "K-101", ["their own"])
  })
}

test "a script shows the roll number that it was entered under" {
  with_server(() => {
    head = signed_in("head")
    exam = set_exam(head)
    hand_in(head, exam, "K-101", ["F = ma"])
    expect head.get("{exam}/scripts/K-101").text_at("entered_as") == "K-101"
  })
}

test "a number that no script could have gets 404, even if it fills the path" {
  with_server(() => {
    head = signed_in("head")
    (exam, student) = (set_exam(head), each("K%20101", "a".repeat(4000)))
    hand_in(head, exam, "K", ["F = ma"])
    expect head.get("{exam}/scripts/{student}").status() == 404
    expect head.delete("{exam}/scripts/{student}").status() == 404
    expect center.rule_on(head, exam, student, "1", "5").status() == 404
  })
}

test "a script from before there were corrections can be corrected, unless its exam is final" {
  var state = empty_state()
  add_old_exam(edit state, "final", is_final: true)
  add_old_exam(edit state, "open", is_final: false)
  expect correct_number(edit state, "final", "K-1", "X") fails error.Error { status: 409, .. }
  correct_number(edit state, "open", "K-1", "X")

  (script_id, script) = state.find_script("open", "X") else panic("it was corrected")
  expect script.roll_for(script_id) == Roll { number: "X", entered_as: "K-1" }
  expect state.find_script("open", "K-1") is none and state.find_script("final", "K-1") is not none
  in_doubt = Standing { low: 2.75, total: 5.5, high: 7.75, class: 0, is_settled: false }
  expect count_standing(state, "open", in_doubt) == 100
}
