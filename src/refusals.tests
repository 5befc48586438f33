// Which refusal a request gets, above all when there's more than one reason to refuse it.
import server/scenarios { Reply, TestClient }
import ./center {
  add_answer, adjust_by, best_of_two, claim_on, give, hand_in, hire, renumber, rule_on, script_of,
  set_exam, signed_in, with_server,
}

with scenarios

// Such as "409 exam_final".
fn refusal(reply: Reply) -> Text { "{reply.status()} {reply.text_at("error")}" }

// There's no script K-9, no question 9 and no marker with that id.
fn refusals_of_unknowns(head: TestClient, exam: Str) -> List<Text> {
  [
    rule_on(head, exam, "K-9", "9", "3"),
    add_answer(head, exam, "K-9", "9", "V = IR"),
    head.delete("{exam}/scripts/K-9"),
    adjust_by(head, exam, "unknown", "9", "1"),
  ].map(reply => refusal(reply))
}

test "an unknown script or marker is refused before an unknown question, and after a final exam" {
  with_server(() => {
    head = signed_in("head")
    exam = set_exam(head, best_of_two(2))
    hand_in(head, exam, "K-1", ["F = ma"])
    expect rule_on(head, exam, "K-1", "1", "3").status() == 204
    expect refusals_of_unknowns(head, exam) == List.filled(4, "404 not_found")
    expect refusal(renumber(head, exam, "K-9", "K-1")) == "404 not_found"

    expect head.post("{exam}/finalize", "").status() == 204
    expect refusals_of_unknowns(head, exam) == List.filled(4, "409 exam_final")

    // Renumbering alone looks for the script first.
    expect refusal(renumber(head, exam, "K-9", "K-1")) == "404 not_found"
  })
}

test "each refusal during marking has a code of its own" {
  with_server(() => {
    head = signed_in("head")
    (exam, asha) = (set_exam(head, best_of_two(2)), hire(head, "asha"))
    hand_in(head, exam, "K-1", ["F = ma", "V = IR"])
    expect give(asha, claim_on(asha, exam, "1"), "5").status() == 204
    expect claim_on(asha, exam, "2").status() == 200

    again = script_of("K-1", ["F = ma", "V = IR"])
    expect refusal(head.post("{exam}/scripts", again)) == "409 already_entered"
    expect refusal(add_answer(head, exam, "K-1", "1", "P = VI")) == "409 already_answered"
    expect refusal(head.delete("{exam}/scripts/K-1")) == "409 already_marked"
    expect refusal(claim_on(asha, exam, "1")) == "409 already_holding"
    expect refusal(head.post("{exam}/finalize", "")) == "409 unsettled"
    expect refusal(claim_on(head, exam, "1")) == "403 not_a_marker"
  })
}
