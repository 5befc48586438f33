import server/scenarios { anonymous }
import ./center { hire, signed_in, with_server }

with scenarios

test "only the head teacher adds and lists markers" {
  with_server(() => {
    head = signed_in("head")
    asha = hire(head, "asha")
    bela = `{"name":"bela","password":"bela password"}`
    expect asha.post("/markers", bela).status() == 403
    expect asha.get("/markers").status() == 403
    expect head.post("/markers", bela.replace(`"bela"`, `"asha"`)).status() == 409

    markers = head.get("/markers")
    expect markers.int_at("markers.size") == 1 and markers.text_at("markers.0.name") == "asha"
  })
}

test "a dismissed marker is shut out, and the head teacher can't be dismissed" {
  with_server(() => {
    head = signed_in("head")
    asha = hire(head, "asha")
    expect head.delete("/markers/{head.get("/markers").text_at("markers.0.id")}").status() == 204
    expect asha.get("/markers").status() == 401
    expect anonymous().post("/login", "name=asha&password=asha+password", :form).status() == 403

    own_id = anonymous().post("/login", "name=head&password=head+password", :form).text_at("id")
    expect head.delete("/markers/{own_id}").status() == 404
  })
}

test "a marker replaces the password that the head teacher gave them" {
  with_server(() => {
    asha = hire(signed_in("head"), "asha")
    change = `{"old_password":"asha password","new_password":"known only to asha"}`
    expect asha.put("/password", change).status() == 200
    expect anonymous().post("/login", "name=asha&password=asha+password", :form).status() == 401
    expect anonymous().post("/login", "name=asha&password=known+only+to+asha", :form).status()
      == 200
  })
}
