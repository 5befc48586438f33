// Tests of the whole server: who may call what, and what survives a failure.
import tasks
import server/access_test { Customer }
import server/request_search
import server/scenarios { TestClient }
import ./center {
  claim_on, give, hand_in, hire, mark_paper, placement_of, set_exam, signed_in, with_server,
}

with scenarios

// Each marker is a customer, and the head teacher is their staff. This takes one exam through every
// stage, so that the generated requests can reach them all.
fn set_up_marker(name: Str) -> Customer {
  head = signed_in("head")
  (marker, partner) = (hire(head, name), hire(head, "{name}-partner"))
  finished = set_exam(head)
  hand_in(head, finished, "K-101", ["6", "6"])
  expect mark_paper(marker, finished) == 2 and mark_paper(partner, finished) == 2
  expect head.post("{finished}/finalize", "").status() == 204

  either_or = `["1"],"groups":[{"best":1,"questions":["2","3"]}]`
  exam = set_exam(head, center.physics.replace(`["1","2","3"]`, either_or))
  hand_in(head, exam, "K-102", ["6", "6"])
  hand_in(head, exam, "K-130", [])
  expect center.renumber(head, exam, "K-130", "K-103").status() == 204
  expect center.add_answer(head, exam, "K-103", "3", "6").status() == 204
  expect center.rule_on(head, exam, "K-102", "2", "6").status() == 204
  expect center.adjust_by(head, exam, center.id_of(head, name), "1", "0.5").status() == 204
  expect marker.delete("/claims/{claim_on(marker, exam, "1").text_at("id")}").status() == 204
  expect claim_on(marker, exam, "1").status() == 200

  spare = signed_in(name)
  Customer {
    people: [marker],
    staff: [head],
    staff_only: [
      "/markers/*",
      "POST /exams",
      "/exams/:exam/* except /exams/:exam /exams/:exam/questions/*",
    ],
    leavers: [(spare, spare.new_request("POST", "/logout", ""))],
  }
}

// This reports that it can't try a leaver's ids. It only tries reads for that, and a marker has
// none that takes an id of their own. accounts.tests tries them on every route.
test "markers are kept from each other's claims, and from the head teacher's routes" {
  set_time_limit(5m)
  shared: List<access_test.Exception> = [
    :shared("GET /exams"),
    :shared("GET /exams/:exam"),
    :shared("POST /exams/:exam/questions/:label/claims"),
  ]
  access_test.run(with_server, set_up_marker, shared)
}

test "no sequence of requests breaks a rule or causes a panic" (seed: request_search.Seed) {
  request_search.run(with_server, seed, set_up_marker)
}

// This runs many times, with a crash, a power loss or a disk fault at each write and sync in turn.
test "whatever fails, a mark that was accepted is kept, and a retry doesn't give it twice" {
  set_time_limit(5m)
  with_server(() => {
    head = signed_in("head")
    exam = set_exam(head)
    hand_in(head, exam, "K-101", ["F = ma", "V = IR"])
    markers = ["asha", "bela"].map(name => hire(head, name).with_header("idempotency-key", "k"))
    claims = [claim_on(markers[0], exam, "1"), claim_on(markers[1], exam, "2")]

    replies = simulate(() => tasks.map_index(2, at => give(markers[at], claims[at], "7")))
    saved = head.get("{exam}/scripts/K-101")
    for at, reply in replies {
      if reply.end is :status(204) { expect saved.int_at("answers.{at}.marks.size") == 1 }
    }

    for at in 0..2 { expect give(markers[at], claims[at], "7").status() == 204 }
    expect placement_of(head, exam, "K-101") == "second_marking Fast 14.00 in 7.00..17.00"
  })
}

test "whatever fails, a script is entered whole or not at all" {
  set_time_limit(5m)
  with_server(() => {
    head = signed_in("head")
    exam = set_exam(head)
    script = center.script_of("K-101", ["F = ma", "V = IR"])
    reply = simulate(() => head.post("{exam}/scripts", script))
    if reply.end is not :status(201) and head.get("{exam}/scripts/K-101").status() == 404 {
      expect head.post("{exam}/scripts", script).status() == 201
    }

    expect head.get("{exam}/scripts/K-101").text_at("answers.1.text") == "V = IR"
  })
}
