import server/scenarios { TestClient, anonymous, kill, start }
import ./center { adjust_by, hand_in, hire, id_of, quiz, set_exam, signed_in, with_server }

with scenarios

fn restart() {
  kill()
  start([])
}

// The `by` of each adjustment on a page of the list.
fn listed(head: TestClient, exam: Str, query: Str = "") -> List<Text> {
  page = head.get("{exam}/adjustments{query}")
  var found = List<Text>()
  for at in 0..page.int_at("adjustments.size") { found.push(page.json_at("adjustments.{at}.by")) }
  found
}

test "a bad adjustment is refused, and a dismissed marker can be adjusted" {
  with_server(() => {
    head = signed_in("head")
    (exam, asha) = (set_exam(head, quiz(6)), hire(head, "asha"))
    id = id_of(head, "asha")
    for by in ["10.5", "-10.5", "0.25", "-0.25", "201", "null", `"two"`] {
      expect adjust_by(head, exam, id, "1", by).status() == 400
    }

    for reason in ["", " \n", "a".repeat(501)] {
      expect adjust_by(head, exam, id, "1", "1", reason).status() == 400
    }

    for label in ["9", ""] { expect adjust_by(head, exam, id, label, "1").status() == 400 }

    own_id = anonymous().post("/login", "name=head&password=head+password", :form).text_at("id")
    for stranger in ["unknown", "asha", "", "a".repeat(60_000), own_id] {
      expect adjust_by(head, exam, stranger, "1", "1").status() == 404
    }

    expect adjust_by(head, "/exams/unknown", id, "1", "1").status() == 404
    expect head.get("/exams/unknown/adjustments").status() == 404
    expect adjust_by(asha, exam, id, "1", "1").status() == 403
    expect asha.get("{exam}/adjustments").status() == 403
    expect listed(head, exam) == []

    expect head.delete("/markers/{id}").status() == 204
    expect adjust_by(head, exam, id, "1", "-10").status() == 204
    hand_in(head, exam, "K-1", [])
    expect head.post("{exam}/finalize", "").status() == 204
    expect adjust_by(head, exam, id, "1", "0").status() == 409
    expect listed(head, exam) == ["-10.00"]
  })
}

test "an exam's adjustments are listed oldest first, in pages, each within its own question's worth" {
  with_server(() => {
    head = signed_in("head")
    _ = hire(head, "asha")
    (exam, other, id) = (set_exam(head, center.chemistry), set_exam(head), id_of(head, "asha"))
    expect adjust_by(head, exam, id, "2", "5").status() == 400
    expect adjust_by(head, exam, id, "2", "-4.5", "too kind").status() == 204
    expect adjust_by(head, other, id, "2", "5").status() == 204
    for by in reverse 0..=20 {
      expect adjust_by(head, exam, id, "3", "{by}").status() == 204
    }

    restart()

    first = head.get("{exam}/adjustments?limit=1")
    expect first.json_at("adjustments")
      == "[\{\"marker\":\"{id}\",\"question\":\"2\",\"by\":-4.50,\"reason\":\"too kind\"}]"
    expect listed(head, exam, "?from={first.text_at("next")}")
      == List.filled_by(21, n => "{20 - n}.00")
    expect listed(head, other) == ["5.00"]
  })
}
