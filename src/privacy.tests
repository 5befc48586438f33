// What a marker can and can't learn, from the whole server's replies.
import server/scenarios { Reply, TestClient, anonymous }
import server/two_worlds
import ./center {
  adjust_by, claim_on, give, hand_in, hire, id_of, quiz, renumber, rule_on, set_exam, signed_in,
  with_server,
}
import ./marks { Marks, half_mark }

with scenarios

// The margin is still 10, so a first mark of m has a range from m / 2 to m / 2 + 5. That crosses 6
// for any m from 2 up, and it only reaches 10 if m is 10.
test "being handed an answer tells a marker that its student is in doubt, whatever the mark" {
  set_time_limit(120s)
  (boundary, lowest_in_doubt) = each((6, 2), (10, 10))
  with_server(() => {
    head = signed_in("head")
    (asha, bela) = (hire(head, "asha"), hire(head, "bela"))
    for halves in 0..=20 {
      exam = set_exam(head, quiz(boundary))
      hand_in(head, exam, "K-101", ["F = ma"])
      first = claim_on(asha, exam, "1")
      expect give(asha, first, (half_mark * halves).text()).status() == 204

      second = claim_on(bela, exam, "1")
      if halves < 2 * lowest_in_doubt {
        expect second.status() == 204
      } else {
        expect without_id_or_time(second) == without_id_or_time(first)
        expect give(bela, second, "5").status() == 204
      }
    }
  })
}

fn without_id_or_time(held: Reply) -> Text {
  held.body.replace(held.text_at("id"), "").replace(held.text_at("until"), "")
}

// Goes through all that a marker can do with an answer to question 1.
fn work_on(marker: TestClient, exam: Str) {
  _ = marker.delete("/claims/{claim_on(marker, exam, "1").text_at("id")}")
  held = claim_on(marker, exam, "1")
  _ = marker.get("/claims/current")
  _ = give(marker, held, "10.5")
  expect give(marker, held, "2").status() == 204
}

// two_worlds can't find arguments for these routes by itself.
fn try_head_teachers_writes(outsiders: [TestClient], exam: Str) {
  marker = id_of(signed_in("head"), "asha")
  for outsider in outsiders {
    _ = outsider.delete("{exam}/scripts/K-101")
    _ = center.add_answer(outsider, exam, "K-101", "3", "V = IR")
    _ = renumber(outsider, exam, "K-101", "K-102")
    _ = rule_on(outsider, exam, "K-101", "1", "2")
    _ = adjust_by(outsider, exam, marker, "1", "2")
    _ = outsider.post("{exam}/finalize", "")
  }
}

// These are the ends of the two spans above. The mark that Bela gives equals one first mark, and is
// far from the other.
test "two first marks that are both in doubt, or both out of it, look the same to a marker" {
  set_time_limit(5m)
  (one, other, is_in_doubt) = each(("2", "10", true), ("0", "1.5", false))
  two_worlds.run(with_server, worlds => {
    head = signed_in("head")
    (exam, asha, bela) = (set_exam(head, quiz(6)), hire(head, "asha"), hire(head, "bela"))
    hand_in(head, exam, "K-101", ["F = ma"])
    held = claim_on(asha, exam, "1")
    _ = worlds.secretly_either(
      owner: head,
      outsiders: [bela, anonymous()],
      () => give(asha, held, one),
      () => give(asha, held, other),
    )

    if is_in_doubt { work_on(bela, exam) }
    expect claim_on(bela, exam, "1").status() == 204
    try_head_teachers_writes([bela, anonymous()], exam)
    expect head.post("{exam}/finalize", "").status() == 204
  })
}

test "a second marking looks the same as a first" {
  set_time_limit(5m)
  two_worlds.run(with_server, worlds => {
    head = signed_in("head")
    (exam, asha, bela) = (set_exam(head, quiz(6)), hire(head, "asha"), hire(head, "bela"))
    hand_in(head, exam, "K-101", ["F = ma"])
    held = claim_on(asha, exam, "1")
    _ = worlds.secretly_either(
      owner: head,
      outsiders: [bela, anonymous()],
      () => give(asha, held, "6"),
      () => asha.delete("/claims/{held.text_at("id")}"),
    )

    work_on(bela, exam)
    try_head_teachers_writes([bela, anonymous()], exam)
  })
}

// Asha gives an answer 5.5 in one world and 6.5 in the other, and then Bela claims it. Bela and a
// stranger try every route, and the test fails if they're sent anything different.
test "a second marker can't tell what the first mark was" {
  set_time_limit(5m)
  two_worlds.run(with_server, worlds => {
    head = signed_in("head")
    (exam, asha, bela) = (set_exam(head), hire(head, "asha"), hire(head, "bela"))
    hand_in(head, exam, "K-101", ["F = ma", "V = IR"])
    expect give(asha, claim_on(asha, exam, "2"), "6").status() == 204

    held = claim_on(asha, exam, "1")
    _ = worlds.secretly_either(
      owner: head,
      outsiders: [bela, anonymous()],
      () => give(asha, held, "5.5"),
      () => give(asha, held, "6.5"),
    )
    expect claim_on(bela, exam, "1").status() == 200
    try_head_teachers_writes([bela, anonymous()], exam)
  })
}

// Either ruling leaves the student's other answer in doubt.
test "a marker can't tell what a ruling was, or why it was given" {
  set_time_limit(5m)
  two_worlds.run(with_server, worlds => {
    head = signed_in("head")
    (exam, asha, bela) = (set_exam(head), hire(head, "asha"), hire(head, "bela"))
    hand_in(head, exam, "K-101", ["F = ma", "V = IR"])
    expect give(asha, claim_on(asha, exam, "1"), "6").status() == 204
    held = claim_on(bela, exam, "2")
    _ = worlds.secretly_either(
      owner: head,
      outsiders: [asha, bela, anonymous()],
      () => rule_on(head, exam, "K-101", "2", "4.5", "the scan is torn"),
      () => rule_on(head, exam, "K-101", "2", "8", "it's in Hindi"),
    )

    expect give(bela, held, "5").status() == 404
    work_on(bela, exam)
    try_head_teachers_writes([asha, bela, anonymous()], exam)
  })
}

// Either adjustment leaves the student in doubt.
test "a marker can't tell who was adjusted, by how much, or why" {
  set_time_limit(5m)
  two_worlds.run(with_server, worlds => {
    head = signed_in("head")
    (exam, asha, bela) = (set_exam(head, quiz(6)), hire(head, "asha"), hire(head, "bela"))
    hand_in(head, exam, "K-101", ["F = ma"])
    expect give(asha, claim_on(asha, exam, "1"), "5").status() == 204
    (one, other) = (id_of(head, "asha"), id_of(head, "bela"))
    _ = worlds.secretly_either(
      owner: head,
      outsiders: [asha, bela, anonymous()],
      () => adjust_by(head, exam, one, "1", "2.5", "too harsh"),
      () => adjust_by(head, exam, other, "1", "-1", "too kind"),
    )

    work_on(bela, exam)
    try_head_teachers_writes([asha, bela, anonymous()], exam)
  })
}

test "no route tells a marker what the classes are, or where they start" {
  set_time_limit(5m)
  two_worlds.run(with_server, worlds => {
    head = signed_in("head")
    asha = hire(head, "asha")
    created = worlds.secretly_either(
      owner: head,
      outsiders: [asha, anonymous()],
      () => head.post("/exams", quiz(6)),
      () => head.post("/exams", quiz(8).replace(`"Fast",`, `"Middle","from":3},{"name":"Top",`)),
    )

    exam = "/exams/{created.text_at("id")}"
    hand_in(head, exam, "K-101", ["F = ma"])
    work_on(asha, exam)
    try_head_teachers_writes([asha, anonymous()], exam)
  })
}

test "a marker can't tell whose answer they hold" {
  set_time_limit(5m)
  two_worlds.run(with_server, worlds => {
    head = signed_in("head")
    (exam, asha) = (set_exam(head), hire(head, "asha"))
    _ = worlds.secretly_either(
      owner: head,
      outsiders: [asha, anonymous()],
      () => head.post("{exam}/scripts", center.script_of("K-101", ["F = ma"])),
      () => head.post("{exam}/scripts", center.script_of("K-202", ["F = ma"])),
    )
    expect claim_on(asha, exam, "1").status() == 200
    try_head_teachers_writes([asha, anonymous()], exam)
  })
}

test "a marker can't tell that the script which they hold was corrected, or to what" {
  set_time_limit(5m)
  two_worlds.run(with_server, worlds => {
    head = signed_in("head")
    (exam, asha) = (set_exam(head), hire(head, "asha"))
    hand_in(head, exam, "K-101", ["F = ma"])
    expect claim_on(asha, exam, "1").status() == 200
    _ = worlds.secretly_either(
      owner: head,
      outsiders: [asha, anonymous()],
      () => renumber(head, exam, "K-101", "K-101"),
      () => renumber(head, exam, "K-101", "K-202"),
    )

    work_on(asha, exam)
    try_head_teachers_writes([asha, anonymous()], exam)
  })
}

test "answers aren't handed out in the order of the roll" {
  with_server(() => {
    head = signed_in("head")
    (exam, asha) = (set_exam(head), hire(head, "asha"))
    for n in 10..30 { hand_in(head, exam, "K-{n}", ["answer {n}"]) }

    var seen = List<Text>()
    for _ in 10..30 {
      held = claim_on(asha, exam, "1")
      seen.push(held.text_at("answer"))
      expect give(asha, held, "5").status() == 204
    }

    expect Set.of(seen).size == 20 and not seen.is_sorted()
  })
}

// Every student has the same marks, so only the draw can decide who is marked again first.
test "who wrote which answer makes no difference to the order of first or second markings" {
  set_time_limit(5m)
  two_worlds.run(with_server, worlds => {
    head = signed_in("head")
    (exam, asha, bela) = (set_exam(head, quiz(6)), hire(head, "asha"), hire(head, "bela"))
    _ = worlds.secretly_either(
      owner: head,
      outsiders: [asha, bela],
      () => hand_in_all(head, exam, ["K-1", "K-2", "K-3", "K-4"]),
      () => hand_in_all(head, exam, ["K-4", "K-3", "K-2", "K-1"]),
    )

    for marker in [asha, bela] {
      for _ in 0..4 {
        expect give(marker, claim_on(marker, exam, "1"), "6").status() == 204
      }
    }

    try_head_teachers_writes([asha, bela], exam)
  })
}

// The nth student writes "answer n". Returns the list of placements.
fn hand_in_all(head: TestClient, exam: Str, students: [Str]) -> Reply {
  for n, student in students { hand_in(head, exam, student, ["answer {n}"]) }
  head.get("{exam}/placements")
}

// Marks every answer to a question that the marker can get, and returns their texts in order.
fn order_seen(marker: TestClient, exam: Str, label: Str) -> List<Text> {
  var seen = List<Text>()
  loop {
    held = claim_on(marker, exam, label)
    if held.status() == 204 { return seen }
    seen.push(held.text_at("answer"))
    expect give(marker, held, "6").status() == 204
  }
}

test "two questions don't go through the scripts in the same order" {
  with_server(() => {
    head = signed_in("head")
    (exam, asha) = (set_exam(head), hire(head, "asha"))
    for n in 0..12 { hand_in(head, exam, "K-{n}", ["by {n}", "by {n}"]) }
    expect order_seen(asha, exam, "1") != order_seen(asha, exam, "2")
  })
}

// How many neighbors in one order are neighbors in the other, either way round. Unrelated orders
// share about two. An order that's a copy of another, even reversed or shifted, shares nearly all.
fn shared_neighbors(one: [Text], other: [Text]) -> Int {
  places = one.map(text => other.find(text) else panic("both orders have every script"))
  List.filled_by(places.size - 1, at => (places[at] - places[at + 1]).abs()).count(gap => gap == 1)
}

// Every student is on the boundary, so their marks decide nothing about the order. There are too
// few of them to narrow a margin, so every answer is marked twice.
test "the order of one question's answers says nothing about the roll, or any other question's" {
  with_server(() => {
    head = signed_in("head")
    markers = [hire(head, "asha"), hire(head, "bela")]
    roll = List.filled_by(18, n => "K-{n.zero_pad(2)}")
    var orders: List<(Text, List<Text>)> = [("the roll", roll)]
    for exam in [set_exam(head), set_exam(head)] {
      for student in roll { hand_in(head, exam, student, [student, student]) }
      for marker in markers {
        for label in ["1", "2"] {
          orders.push(("{exam} {label}", order_seen(marker, exam, label)))
        }
      }
    }

    for (source, order) in orders {
      expect order.sorted() == roll
      for (other_source, other) in orders {
        // Chance alone would fail this less than once in a million runs.
        if source != other_source { expect shared_neighbors(order, other) < 13 }
      }
    }
  })
}
