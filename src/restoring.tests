import json
import tasks
import server/scenarios { Reply, TestClient }
import ./center {
  claim_on, enter_and_mark, give, hand_in, hire, id_of, login_status, quiz, restore, set_exam,
  signed_in, with_server,
}

with scenarios

test "a marker who is restored is the same marker, and isn't handed what they've marked" {
  with_server(() => {
    head = signed_in("head")
    (exam, esha) = (set_exam(head, quiz(6)), hire(head, "esha"))
    id = id_of(head, "esha")
    enter_and_mark(head, exam, "K-1", [(esha, "6")])
    hand_in(head, exam, "K-2", ["by K-2"])
    held = claim_on(esha, exam, "1")

    expect restore(head, id, "a new password").status() == 204
    expect esha.get("/claims/current").status() == 401 and login_status("esha") == 401
    restored = signed_in("esha", "a new password")
    expect restored.get("/claims/current").body == held.body
    expect give(restored, held, "1").status() == 204
    expect claim_on(restored, exam, "1").status() == 204

    expect head.delete("/markers/{id}").status() == 204
    expect restore(head, id, "esha password").status() == 204
    expect head.get("/markers").json_at("markers.0.is_dismissed") == "false"
    expect claim_on(signed_in("esha"), exam, "1").status() == 204
    expect claim_on(hire(head, "bela"), exam, "1").text_at("answer") == "by K-1"

    report = head.get("{exam}/markers")
    expect report.int_at("markers.size") == 1 and report.int_at("markers.0.marked") == 2
    expect report.text_at("markers.0.name") == "esha"
  })
}

test "only the head teacher restores, only a marker, and only with a password that a new one could have" {
  with_server(() => {
    head = signed_in("head")
    (esha, bela) = (hire(head, "esha"), hire(head, "bela"))
    (id, head_id) = (id_of(head, "esha"), center.log_in("head").text_at("id"))
    for password in ["short", "", "password 12", "a".repeat(5000)] {
      new = json.object().put("name", "chand").put("password", password).finish()
      expect head.post("/markers", new).status() == 400
      expect restore(head, id, password).status() == 400
    }

    for other in [head_id, "unknown"] {
      expect restore(head, other, "a new password").status() == 404
    }

    for marker in [bela, esha] { expect restore(marker, id, "a new password").status() == 403 }
    expect esha.get("/exams").status() == 200 and login_status("esha") == 200

    // Nor is it a way back for a head teacher who was shut out.
    scenarios.start(["HEAD_NAME=meera", "HEAD_PASSWORD=meera password"])
    expect restore(signed_in("meera"), head_id, "head password").status() == 404
    expect login_status("head") == 403
  })
}

test "a restore that races with a mark, a login and a new password leaves no old way in" {
  with_server(() => {
    head = signed_in("head")
    (exam, esha) = (set_exam(head, quiz(6)), hire(head, "esha"))
    hand_in(head, exam, "K-1", ["F = ma"])
    (id, held) = (id_of(head, "esha"), claim_on(esha, exam, "1"))
    change = `{"old_password":"esha password","new_password":"a thief's password"}`
    replies = simulate(only: [], () => tasks.map_index(4, n => match n {
      0 => restore(head, id, "a new password")
      1 => give(esha, held, "6")
      2 => center.log_in("esha")
      else => esha.put("/password", change)
    }))

    expect replies[0].status() == 204 and esha.get("/exams").status() == 401
    for reply in replies[2..] {
      if reply.status() == 200 { expect esha.with_login(reply).get("/exams").status() == 401 }
    }

    for password in ["esha password", "a thief's password"] {
      expect login_status("esha", password) == 401
    }

    // The mark was either taken, or can still be given.
    again = give(signed_in("esha", "a new password"), held, "6")
    expect (replies[1].status(), again.status()) is (204, 404) | (401, 204)
  })
}

test "whatever fails, a dismissal is lifted only along with the new password" {
  set_time_limit(5m)
  with_server(() => {
    head = signed_in("head")
    _ = hire(head, "esha")
    id = id_of(head, "esha")
    expect head.delete("/markers/{id}").status() == 204
    reply = simulate(() => restore(head, id, "a new password"))
    logins = (login_status("esha"), login_status("esha", "a new password"))
    expect logins == (401, 200) or (logins == (403, 401) and reply.end is not :status(204))
  })
}

type Step = claims | marks | hands_back | is_dismissed | is_restored

// What one person has done, whatever became of their logins.
data Person {
  name: Text,
  client: TestClient,
  is_dismissed: Bool = false,
  held: Reply? = none,
  marked: Set<Text> = Set(),
}

// There are too few answers to narrow a margin, so each needs two marks.
test "whoever is dismissed or restored, and when, each answer is marked by two people" (
  steps: [(Bool, Step); 20],
) {
  set_time_limit(120s)
  with_server(() => {
    head = signed_in("head")
    exam = set_exam(head, quiz(6))
    for n in 0..3 { hand_in(head, exam, "K-{n}", ["by K-{n}"]) }
    var people = ["esha", "bela"].map(name => Person { name, client: hire(head, name) })
    for n, (who, step) in steps {
      people[Int(who)].take_step(head, exam, step, "given at step {n}")
    }

    // They finish whatever is left, and someone else's claim may hold them up once.
    for edit person in people {
      person.take_step(head, exam, :is_restored, "the last password")
    }

    for _ in 0..6 {
      for edit person in people {
        for step in [Step.claims, :marks] { person.take_step(head, exam, step, "") }
      }
    }

    expect people.all(it => it.marked.size == 3)
    report = head.get("{exam}/markers")
    expect report.int_at("markers.size") == 2
    for row in 0..2 { expect report.int_at("markers.{row}.compared") == 3 }
  })
}

fn Person.take_step(edit self, head: TestClient, exam: Str, step: Step, password: Str) {
  match step {
    :claims => {
      reply = claim_on(@client, exam, "1")
      expect (reply.status() == 401) == @is_dismissed
      if reply.status() != 200 { return }
      expect not @marked.has(reply.text_at("answer"))
      @held = reply
    }
    :marks => {
      held = @held.take() else return
      expect give(@client, held, "6").status() == 204
      @marked.add(held.text_at("answer"))
    }
    :hands_back => expect center.hand_back(@client, @held.take() else return).status() == 204
    :is_dismissed => {
      expect head.delete("/markers/{id_of(head, @name)}").status() == 204
      @is_dismissed = true
      @held = none
    }
    :is_restored => {
      expect restore(head, id_of(head, @name), password).status() == 204
      expect @client.get("/exams").status() == 401
      @client = signed_in(@name, password)
      @is_dismissed = false
      current = @client.get("/claims/current")
      if @held is some(held) {
        expect current.body == held.body
      } else {
        expect current.status() == 404
      }
    }
  }
}
