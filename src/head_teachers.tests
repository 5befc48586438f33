// Who is the head teacher, after each kind of start.
import settings
import server/members
import server/saved_state
import server/saved_state_disk
import server/scenarios {
  TestClient, anonymous, fill_in_path, kill, power_loss, run_command, served_routes, start,
}
import ./center {
  claim_on, give, hand_in, hire, login_status, placement_of, quiz, rule_on, set_exam, signed_in,
  with_server,
}
import ./main as server
import ./state { database, head_role }

with scenarios

// An empty name is the same as none.
fn start_as(name: Str, password: Str = "another password") {
  start(["HEAD_NAME={name}", "HEAD_PASSWORD={password}"])
}

test "a new head teacher shuts out the old one, until a start names the old one again" {
  with_server(() => {
    head = signed_in("head")
    (exam, asha) = (set_exam(head, quiz(6)), hire(head, "asha"))
    hand_in(head, exam, "K-1", ["F = ma"])
    expect rule_on(head, exam, "K-1", "1", "8").status() == 204
    hand_in(head, exam, "K-2", ["V = IR"])
    held = claim_on(asha, exam, "1")

    start_as("meera", "meera password")
    meera = signed_in("meera")
    for next in ["", "asha", "head"] {
      expect head.get("{exam}/placements").status() == 401 and login_status("head") == 403
      expect placement_of(meera, exam, "K-1") == "settled Fast 8.00 in 8.00..8.00"
      expect asha.get("/claims/current").body == held.body
      expect signed_in("asha").get("{exam}/placements").status() == 403
      start_as(next)
    }

    expect placement_of(signed_in("head"), exam, "K-1") == "settled Fast 8.00 in 8.00..8.00"
    expect head.get("{exam}/placements").status() == 401
    expect meera.get("{exam}/placements").status() == 401 and login_status("meera") == 403
    expect give(asha, held, "5").status() == 204
  })
}

test "a head teacher who is shut out keeps their name, and isn't listed as a marker" {
  with_server(() => {
    start_as("meera", "meera password")
    meera = signed_in("meera")
    refusal = meera.post("/markers", `{"name":"head","password":"a long password"}`)
    expect refusal.status() == 409 and refusal.text_at("error") == "taken"
    expect meera.get("/markers").json_at("markers") == "[]"
  })
}

// Asha is a marker, and Bela was dismissed. The last two name nobody who can be added.
table Start   | head_name: Str     | password: Str {
  first       | "head"             | "another password"
  second      | "meera"            | "meera password"
  third       | "ravi@example.com" | "ravi@example.com password"
  capitals    | "HEAD"             | ""
  padded      | " head"            | ""
  unnamed     | ""                 | "another password"
  marker      | "asha"             | "another password"
  dismissed   | "bela"             | "another password"
  bad_name    | "a/b"              | "meera password"
  no_password | "nobody"           | ""
}

test "after any starts, only the head teacher who was last named has access" (starts: [Start; 6]) {
  set_time_limit(120s)
  with_server(() => {
    head = signed_in("head")
    (asha, _) = (hire(head, "asha"), hire(head, "bela"))
    expect head.delete("/markers/{center.id_of(head, "bela")}").status() == 204
    markers = head.get("/markers").body

    var current: Text = "head", tokens = List.filled(1, head), ended = List<TestClient>()
    var known = Set.of([current])
    for next in starts {
      power_loss()
      start_as(next.head_name, next.password)
      named = next.head_name.trim().lower_ascii()
      if next is :first | :second | :third | :capitals | :padded and named != current {
        current = named
        known.add(current)
        ended.append(replace(edit tokens, []))
      }

      tokens.push(signed_in(current))
      for token in tokens { expect token.get("/markers").body == markers }
      for token in ended { expect token.get("/exams").status() == 401 }
      for name in known {
        expect login_status(name) == if name == current { 200 } else { 403 }
      }

      expect asha.get("/markers").status() == 403 and login_status("bela") == 403
    }
  })
}

test "a head teacher who is shut out is refused on every route that needs a login" {
  with_server(() => {
    head = signed_in("head")
    (exam, _) = (set_exam(head), hire(head, "asha"))
    hand_in(head, exam, "K-1", ["F = ma"])
    ids: List<Text> = [exam.trim_prefix("/exams/"), center.id_of(head, "asha"), "1", "K-1"]
    start_as("meera")
    for (method, pattern) in served_routes() {
      if pattern == "/login" or pattern == "/healthz" { continue }
      for path in fill_in_path(pattern, ids) { expect head.call(method, path, "").status() == 401 }
    }
  })
}

// If the new head teacher can't be saved, the server logs that, and starts without them.
test "whatever fails during a start, the old head teacher is shut out just if the new one is added" {
  set_time_limit(5m)
  with_server(() => {
    head = signed_in("head")
    simulate(() => start_as("meera", "meera password"))
    for _ in 0..2 {
      access = (login_status("meera"), login_status("head"), head.get("/markers").status())
      expect access == (200, 403, 401) or access == (401, 200, 200)
      start_as("")
    }

    start_as("meera", "meera password")
    expect login_status("meera") == 200 and login_status("head") == 403
  })
}

test "whatever fails during a start, a head teacher whom it names again is the only one" {
  set_time_limit(5m)
  with_server(() => {
    start_as("meera", "meera password")
    meera = signed_in("meera")
    simulate(() => start_as("head"))
    expect (login_status("head"), login_status("meera"), meera.get("/markers").status())
      == (200, 403, 401)
  })
}

test "a start that changes nobody's access needs no room on the disk" {
  with_server(() => {
    head = signed_in("head")
    kill()
    scenarios.set_disk_fault(:full, optional: true)
    start([])
    expect head.get("/markers").status() == 200
  })
}

// With OLD_BUILD, this does to the accounts what a start did before it shut anybody out.
fn main() -> u8 {
  if not settings.has("OLD_BUILD") { return server.main() }
  with saved_state.Store = saved_state_disk.open(database) {
    members.add_admin_from_env("HEAD_NAME", "HEAD_PASSWORD", database, role: head_role)
  }

  0
}

test "data that has two head teachers keeps both, until a start names one" {
  (kept, other) = each(("head", "meera"), ("meera", "head"))
  scenarios.run(main, settings: ["HEAD_NAME=head", "HEAD_PASSWORD=head password"], () => {
    kill()
    expect run_command("OLD_BUILD=1 HEAD_NAME=meera 'HEAD_PASSWORD=meera password'").exit_code == 0
    start_as("")
    (staying, leaving) = (signed_in(kept), signed_in(other))
    expect staying.get("/markers").status() == 200 and leaving.get("/markers").status() == 200

    start_as(kept)
    expect staying.get("/markers").status() == 200 and login_status(kept) == 200
    expect leaving.get("/markers").status() == 401 and login_status(other) == 403
  })
}
