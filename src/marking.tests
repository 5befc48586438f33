import tasks
import server/scenarios { TestClient, move_clock }
import ./center { claim_on, give, hand_in, hire, set_exam, signed_in, with_server }

with scenarios

// Runs a scene with the head teacher, two markers, and an exam that has one script.
fn with_one_script(scene: fn(TestClient, TestClient, TestClient, Text)) {
  with_server(() => {
    head = signed_in("head")
    exam = set_exam(head)
    hand_in(head, exam, "K-101", ["F = ma", "V = IR"])
    scene(head, hire(head, "asha"), hire(head, "bela"), exam)
  })
}

test "a marker gets an anonymous answer to the question they ask for, and marks it once" {
  with_one_script((head, asha, _, exam) => {
    expect claim_on(head, exam, "2").status() == 403
    expect claim_on(asha, exam, "3").status() == 204
    expect claim_on(asha, exam, "4").status() == 404

    held = claim_on(asha, exam, "2")
    expect held.text_at("answer") == "V = IR" and not held.contains("K-101")
    expect asha.get("/claims/current").body == held.body
    for mark in ["10.5", "-1", "7.25"] { expect give(asha, held, mark).status() == 400 }
    expect give(asha, held, "7.5").status() == 204
    expect give(asha, held, "8").status() == 404
    expect claim_on(asha, exam, "2").status() == 204
    expect head.delete("{exam}/scripts/K-101").status() == 409
  })
}

test "a marker holds one answer until they release it" {
  with_one_script((_, asha, bela, exam) => {
    held = claim_on(asha, exam, "1")
    expect claim_on(asha, exam, "1").text_at("id") == held.text_at("id")
    expect claim_on(asha, exam, "2").status() == 409
    expect claim_on(bela, exam, "1").status() == 204
    expect give(bela, held, "5").status() == 404

    expect asha.delete("/claims/{held.text_at("id")}").status() == 204
    expect claim_on(bela, exam, "1").status() == 200
    expect claim_on(asha, exam, "2").status() == 200
  })
}

test "an answer returns to the queue half an hour after it was last claimed" {
  with_one_script((_, asha, bela, exam) => {
    held = claim_on(asha, exam, "1")
    move_clock(20m)
    expect claim_on(asha, exam, "1").status() == 200
    move_clock(29m)
    expect claim_on(bela, exam, "1").status() == 204

    move_clock(1m)
    expect give(asha, held, "5").status() == 404
    taken = claim_on(bela, exam, "1")

    // Setting the clock back doesn't revive the old claim.
    move_clock(-20m)
    expect give(asha, held, "5").status() == 404
    expect give(bela, taken, "5").status() == 204
  })
}

test "dismissing a marker or withdrawing a script ends the claim" {
  with_one_script((head, asha, bela, exam) => {
    _ = claim_on(asha, exam, "1")
    markers = json.parse(head.get("/markers").body).at("markers").items()
    for marker in markers {
      if marker.at("name").text() == "asha" { _ = head.delete("/markers/{marker.at("id").text()}") }
    }

    held = claim_on(bela, exam, "1")
    expect head.delete("{exam}/scripts/K-101").status() == 204
    expect give(bela, held, "5").status() == 404
  })
}

test "when two markers claim the last answer at once, only one gets it" {
  with_one_script((_, asha, bela, exam) => {
    markers = [asha, bela]
    statuses = simulate(only: [], () => tasks.map(markers, it => claim_on(it, exam, "1").status()))
    expect statuses.sorted() == [200, 204]
  })
}
