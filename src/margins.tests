import random
import server/scenarios
import ./center {
  claim_on, enter_and_mark, enter_and_mark_many, give, hand_in, hire, mark_all, own_margins,
  placement_of, question_margin, quiz, set_exam, signed_in, with_server,
}
import ./marks { half_mark }

with scenarios

test "a mark from a marker whom nobody has checked is checked, however well others agree" {
  with_server(() => {
    head = signed_in("head")
    (exam, asha, bela) = (set_exam(head, quiz(6)), hire(head, "asha"), hire(head, "bela"))
    enter_and_mark_many(head, exam, 19, [(asha, "7"), (bela, "7")])
    enter_and_mark(head, exam, "X", [(hire(head, "chand"), "5.5")])
    expect placement_of(head, exam, "X") == "second_marking Steady 5.50 in 2.75..7.75"
    expect head.post("{exam}/finalize", "").status() == 409
    expect question_margin(head, exam) == "0.00"
    expect own_margins(head, exam, "chand") == `{"1":10.00}`
    expect own_margins(head, exam, "asha") == `{"1":0.00}`

    held = claim_on(asha, exam, "1")
    expect held.text_at("answer") == "by X" and give(asha, held, "7").status() == 204
    expect placement_of(head, exam, "X") == "settled Fast 6.25 in 6.25..6.25"
    expect question_margin(head, exam) == "1.50"
    expect ["asha", "bela", "chand"].map(name => own_margins(head, exam, name))
      == [`{"1":1.50}`, `{"1":0.00}`, `{"1":10.00}`]

    // The question's margin is now larger than Bela's own.
    enter_and_mark(head, exam, "Y", [(bela, "5.5")])
    enter_and_mark(head, exam, "Z", [(bela, "5")])
    expect placement_of(head, exam, "Y") == "second_marking Steady 5.50 in 4.75..6.25"
    expect placement_of(head, exam, "Z") == "settled Steady 5.00 in 4.25..5.75"
  })
}

test "a marker's own disagreement widens their ranges, and nobody else's" {
  with_server(() => {
    head = signed_in("head")
    exam = set_exam(head, quiz(6))
    (asha, bela, chand) = (hire(head, "asha"), hire(head, "bela"), hire(head, "chand"))
    enter_and_mark_many(head, exam, 19, [(asha, "7"), (bela, "7")])
    enter_and_mark_many(head, exam, 18, [(chand, "7"), (asha, "7")])
    enter_and_mark(head, exam, "disputed", [(chand, "7"), (asha, "9")])
    enter_and_mark_many(head, exam, 1, [(hire(head, "dev"), "7"), (bela, "7")])
    expect question_margin(head, exam) == "0.00"
    expect own_margins(head, exam, "chand") == `{"1":2.00}`
    expect own_margins(head, exam, "bela") == `{"1":0.00}`

    enter_and_mark(head, exam, "X", [(chand, "5.5")])
    enter_and_mark(head, exam, "Y", [(bela, "5.5")])
    expect placement_of(head, exam, "X") == "second_marking Steady 5.50 in 4.50..6.50"
    expect placement_of(head, exam, "Y") == "settled Steady 5.50 in 5.50..5.50"
  })
}

test "a range that comes from a marker's own margin is the same once it's final" {
  with_server(() => {
    head = signed_in("head")
    exam = set_exam(head, quiz(6))
    enter_and_mark_many(head, exam, 19, [(hire(head, "asha"), "7"), (hire(head, "bela"), "7")])
    enter_and_mark(head, exam, "X", [(hire(head, "chand"), "1")])
    expect placement_of(head, exam, "X") == "settled Steady 1.00 in 0.50..5.50"
    for _ in 0..2 {
      expect head.post("{exam}/finalize", "").status() == 204
      expect placement_of(head, exam, "X") == "final Steady 1.00 in 0.50..5.50"
    }
  })
}

test "a marker is shown with a margin for just the questions that they've marked" {
  with_server(() => {
    head = signed_in("head")
    (exam, asha) = (set_exam(head, center.chemistry), hire(head, "asha"))
    hand_in(head, exam, "K-101", ["2", "3", "12"])
    expect mark_all(asha, exam, "3") == 1 and mark_all(asha, exam, "2") == 1
    expect own_margins(head, exam, "asha") == `{"2":4.50,"3":20.00}`
  })
}

type Bias = Int where -6 <= it <= 6  // in half marks

// This knows nothing of margins. Two markers give each answer what it's worth, and a third, who may
// join before or after they're seen to agree, is always out by the same amount.
test "whenever a biased marker joins, each student gets the class that two marks would give" (
  bias: Bias,
  joins_late: Bool,
  seed: u8,
) {
  set_time_limit(5m)
  with_server(() => {
    var rng = random.new(seed)
    head = signed_in("head")
    (exam, asha, bela) = (set_exam(head, quiz(6)), hire(head, "asha"), hire(head, "bela"))
    agreed = if joins_late { 19 } else { rng.below(19) }
    enter_and_mark_many(head, exam, agreed, [(asha, "7"), (bela, "7")])

    worths = List.filled_by(1 + rng.below(40), _ => half_mark * (6 + rng.below(9)))
    for n, worth in worths { hand_in(head, exam, "late-{n}", [worth.text()]) }
    expect mark_all(hire(head, "chand"), exam, "1", half_mark * bias) == worths.size
    _ = mark_all(asha, exam, "1")
    expect head.post("{exam}/finalize", "").status() == 204

    for n, worth in worths {
      class = if worth * 2 + half_mark * bias >= 12 { "Fast" } else { "Steady" }
      expect head.get("{exam}/scripts/late-{n}").text_at("placement.class") == class
    }
  })
}
