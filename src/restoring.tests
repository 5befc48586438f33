import json
import server/scenarios { TestClient }
import ./center {
  claim_on, enter_and_mark, give, hand_in, hire, id_of, login_status, quiz, restore, set_exam,
  signed_in, with_server,
}

with scenarios

test "a marker who is restored is the same marker, and isn't handed what they've marked" {
  with_server(() => {
    head = signed_in("head")
    (exam, esha) = (set_exam(head, quiz(6)), hire(head, "esha"))
    id = id_of(head, "esha")
    enter_and_mark(head, exam, "K-1", esha, "6")
    hand_in(head, exam, "K-2", ["by K-2"])
    held = claim_on(esha, exam, "1")

    expect restore(head, id, "a new password").status() == 204
    expect esha.get("/claims/current").status() == 401 and login_status("esha") == 401
    restored = signed_in("esha", "a new password")
    expect restored.get("/claims/current").body == held.body
    expect give(restored, held, "1").status() == 204
    expect claim_on(restored, exam, "1").status() == 204

    expect head.delete("/markers/{id}").status() == 204
    expect restore(head, id, "esha password").status() == 204
    expect head.get("/markers").json_at("markers.0.is_dismissed") == "false"
    expect claim_on(signed_in("esha"), exam, "1").status() == 204
    expect claim_on(hire(head, "bela"), exam, "1").text_at("answer") == "by K-1"

    report = head.get("{exam}/markers")
    expect report.int_at("markers.size") == 1 and report.int_at("markers.0.marked") == 2
    expect report.text_at("markers.0.name") == "esha"
  })
}

test "only the head teacher restores, only a marker, and only with a password that a new one could have" {
  with_server(() => {
    head = signed_in("head")
    (esha, bela) = (hire(head, "esha"), hire(head, "bela"))
    (id, head_id) = (id_of(head, "esha"), center.log_in("head").text_at("id"))
    for password in ["short", "", "a".repeat(5000)] {
      new = json.object().put("name", "chand").put("password", password).finish()
      expect head.post("/markers", new).status() == 400
      expect restore(head, id, password).status() == 400
    }

    for other in [head_id, "unknown"] {
      expect restore(head, other, "a new password").status() == 404
    }

    for marker in [bela, esha] { expect restore(marker, id, "a new password").status() == 403 }
    expect esha.get("/exams").status() == 200 and login_status("esha") == 200

    // Nor is it a way back for a head teacher who was shut out.
    scenarios.start(["HEAD_NAME=meera", "HEAD_PASSWORD=meera password"])
    expect restore(signed_in("meera"), head_id, "head password").status() == 404
    expect login_status("head") == 403
  })
}
