import server/scenarios { anonymous, fill_in_path, served_routes }
import ./center { claim_on, give, hand_in, hire, id_of, restart, set_exam, signed_in, with_server }

with scenarios

test "only the head teacher adds and lists markers" {
  with_server(() => {
    head = signed_in("head")
    asha = hire(head, "asha")
    bela = `{"name":"bela","password":"bela password"}`
    expect asha.post("/markers", bela).status() == 403
    expect asha.get("/markers").status() == 403
    expect head.post("/markers", bela.replace(`"bela"`, `"asha"`)).status() == 409

    markers = head.get("/markers")
    expect markers.int_at("markers.size") == 1 and markers.text_at("markers.0.name") == "asha"
  })
}

test "a dismissed marker is shut out, and the head teacher can't be dismissed" {
  with_server(() => {
    head = signed_in("head")
    asha = hire(head, "asha")
    expect head.delete("/markers/{head.get("/markers").text_at("markers.0.id")}").status() == 204
    expect asha.get("/markers").status() == 401
    expect anonymous().post("/login", "name=asha&password=asha+password", :form).status() == 403

    own_id = anonymous().post("/login", "name=head&password=head+password", :form).text_at("id")
    expect head.delete("/markers/{own_id}").status() == 404
  })
}

type Leaving = logs_out | is_dismissed

test "no id works on any route for a marker who has left, even after a restart" {
  set_time_limit(120s)
  (leaving, restarts) = (each(Leaving.all), each(false, true))
  with_server(() => {
    head = signed_in("head")
    (exam, asha) = (set_exam(head), hire(head, "asha"))
    hand_in(head, exam, "K-101", ["F = ma"])
    held = claim_on(asha, exam, "1")
    expect asha.get(exam).status() == 200 and asha.get("/claims/current").status() == 200

    left = match leaving {
      :logs_out => asha.post("/logout", "")
      :is_dismissed => head.delete("/markers/{id_of(head, "asha")}")
    }

    expect left.status() == 204
    if restarts { restart() }

    ids: List<Text> = [held.text_at("id"), held.text_at("exam"), "1", "K-101"]
    for (method, pattern) in served_routes() {
      if pattern == "/login" or pattern == "/healthz" { continue }
      body = if method == "GET" { "" } else { `{"mark":5}` }
      for path in fill_in_path(pattern, ids) {
        expect asha.call(method, path, body).status() == 401
      }
    }

    // The claim waits for someone who only logged out. A dismissed marker's goes to someone else.
    expect head.get("{exam}/scripts/K-101").int_at("answers.0.marks.size") == 0
    match leaving {
      :logs_out => expect give(signed_in("asha"), held, "5").status() == 204
      :is_dismissed => {
        bela = hire(head, "bela")
        expect give(bela, held, "5").status() == 404
        expect claim_on(bela, exam, "1").text_at("answer") == "F = ma"
      }
    }
  })
}

test "a marker replaces the password that the head teacher gave them" {
  with_server(() => {
    asha = hire(signed_in("head"), "asha")
    change = `{"old_password":"asha password","new_password":"known only to asha"}`
    expect asha.put("/password", change).status() == 200
    expect anonymous().post("/login", "name=asha&password=asha+password", :form).status() == 401
    expect anonymous().post("/login", "name=asha&password=known+only+to+asha", :form).status()
      == 200
  })
}
