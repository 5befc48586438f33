// The terms and the lemmas behind the claims in tally.stet.
part of tally

// Whether the answer has two marks, which are this many half marks apart once they're adjusted.
// With a marker, one of the two has to be theirs.
spec fn has_gap(
  answer: Answer,
  in_force: InForce,
  question: Size,
  out_of: Mark,
  marker: Str?,
  halves: Int,
) -> Bool {
  [first, second] = answer.markings() else return false
  gap = in_force.mark(first, question, out_of).units - in_force.mark(second, question, out_of).units
  gap.abs() == hundredths_per_half * halves
    and if marker is some(own) { own == first.marker or own == second.marker }
}

type Scripts = SpecMap<ScriptKey, Script>

spec fn with_gap(
  scripts: Scripts,
  exam: Str,
  in_force: InForce,
  question: Size,
  out_of: Mark,
  marker: Str?,
  halves: Int,
) -> Scripts {
  scripts.filter((key, script) => {
    key.0 == exam
      and question < script.answers.size
      and has_gap(script.answers[question], in_force, question, out_of, marker, halves)
  })
}

spec fn worth(state: State, exam: Str, question: Size) -> Mark {
  sat = state.exams.row(exam) else return 0
  sat.paper.questions.get(question)?.out_of else 0
}

// This exam's scripts whose answer to this question has that gap.
pub spec fn pairs_apart(
  state: State,
  exam: Str,
  question: Size,
  marker: Str?,
  halves: Int,
) -> Scripts {
  in_force = state.in_force_for(exam)
  out_of = worth(state, exam, question)
  with_gap(state.scripts.contents(), exam, in_force, question, out_of, marker, halves)
}

// The same for the marks as they were given, which is what the scripts' indexes count.
pub spec fn given_apart(
  state: State,
  exam: Str,
  question: Int,
  marker: Str?,
  halves: Int,
) -> Scripts {
  state.scripts.contents()
    .filter((key, script) => { key.0 == exam and script.has_gap(question, marker, halves) })
}

// Whether the question has never been adjusted, or its tally counts each of its pairs once.
pub spec fn can_count(state: State, exam: Str, question: Size) -> Bool {
  if not state.in_force_for(exam).covers(question) { return true }
  counted = state.tallies.row((exam, question)) else return false
  in_force = state.in_force_for(exam)
  state.exams.row(exam) is not none
    and counted.is_of(
      state.scripts.contents(),
      exam,
      in_force,
      question,
      worth(state, exam, question),
    )
}

// Whether this is the tally of the exam's scripts among these.
spec fn Tally.is_of(
  self,
  scripts: Scripts,
  exam: Str,
  in_force: InForce,
  question: Size,
  out_of: Mark,
) -> Bool {
  opaque
  every marker: Text? {
    every halves: Int {
      @count(marker, halves)
        == with_gap(scripts, exam, in_force, question, out_of, marker, halves).size()
    }
  }
}

spec fn pair_at(scripts: Scripts, key: ScriptKey, question: Size) -> (Marking, Marking)? {
  script = try scripts.get(key)
  (try script.answers.get(question)).pair()
}

// Whether a change leaves a question's tally alone, and all that it's worked out from.
spec fn is_untouched(before: State, after: State, exam: Str, question: Size) -> Bool {
  (was, now) = (before.in_force_for(exam), after.in_force_for(exam))
  was.covers(question) == now.covers(question)
    and (every marker: Text { was.by(question, marker) == now.by(question, marker) })
    and identical(before.tallies.row((exam, question)), after.tallies.row((exam, question)))
    and before.exams.row(exam) is not none
    and after.exams.row(exam) is not none
    and worth(before, exam, question) == worth(after, exam, question)
    and every script_id: Text {
      pair_at(before.scripts.contents(), (exam, script_id), question)
        == pair_at(after.scripts.contents(), (exam, script_id), question)
    }
}

// What `State.rules` asks of every change. `tally_stays_right` shows that it's enough.
pub spec fn keeps_tally(before: State, after: State, exam: Str, question: Size) -> Bool {
  is_untouched(before, after, exam, question)
    or not can_count(before, exam, question)
    or can_count(after, exam, question)
}

spec fn Tally.has_one_more(
  self,
  was: Tally,
  answer: Answer,
  in_force: InForce,
  question: Size,
  out_of: Mark,
) -> Bool {
  every marker: Text? {
    every halves: Int {
      @count(marker, halves)
        == was.count(marker, halves)
          + Int(has_gap(answer, in_force, question, out_of, marker, halves))
    }
  }
}

proof fn same_size(a: Scripts, b: Scripts) {
  require every key: ScriptKey { a.has(key) == b.has(key) }
  decreases a.size()
  claim a.size() == b.size()

  if a.size() > 0 {
    key = a.keys()[0]
    same_size(a.without(key), b.without(key))
  } else if b.size() > 0 {
    prove b.has(b.keys()[0])
  }
}

// Two sets of scripts that differ in at most one have sizes that differ by just that one.
proof fn size_but_for(a: Scripts, b: Scripts, one: ScriptKey) {
  require every key: ScriptKey { key == one or a.has(key) == b.has(key) }
  claim a.size() - Int(a.has(one)) == b.size() - Int(b.has(one))

  same_size(a.without(one), b.without(one))
}

// Counting one more answer makes a tally of the scripts that have it.
proof fn one_more(
  was: Tally,
  now: Tally,
  before: Scripts,
  after: Scripts,
  key: ScriptKey,
  in_force: InForce,
  question: Size,
  out_of: Mark,
) {
  require every other: ScriptKey {
    other == key or identical(before.get(other), after.get(other))
  }

  require after.get(key) is some(script)
    and question < script.answers.size
    and now.has_one_more(was, script.answers[question], in_force, question, out_of)
  claim if was.is_of(before, key.0, in_force, question, out_of)
      and pair_at(before, key, question) is none {
    now.is_of(after, key.0, in_force, question, out_of)
  }

  prove every marker: Text? {
    every halves: Int {
      if was.is_of(before, key.0, in_force, question, out_of)
          and pair_at(before, key, question) is none {
        now.count(marker, halves)
          == with_gap(after, key.0, in_force, question, out_of, marker, halves).size()
      }
    }
  } by {
    size_but_for(
      with_gap(before, key.0, in_force, question, out_of, marker, halves),
      with_gap(after, key.0, in_force, question, out_of, marker, halves),
      key,
    )
  }
}

// Other exams' scripts make no difference to a tally.
proof fn same_exam(
  counted: Tally,
  some_of: Scripts,
  all: Scripts,
  exam: Str,
  in_force: InForce,
  question: Size,
  out_of: Mark,
) {
  require every key: ScriptKey { key.0 != exam or identical(some_of.get(key), all.get(key)) }
  require counted.is_of(some_of, exam, in_force, question, out_of)
  claim counted.is_of(all, exam, in_force, question, out_of)

  prove every marker: Text? {
    every halves: Int {
      counted.count(marker, halves)
        == with_gap(all, exam, in_force, question, out_of, marker, halves).size()
    }
  } by {
    same_size(
      with_gap(some_of, exam, in_force, question, out_of, marker, halves),
      with_gap(all, exam, in_force, question, out_of, marker, halves),
    )
  }
}

pub proof fn as_given(state: State, exam: Str, question: Size, marker: Str?, halves: Int) {
  require not state.in_force_for(exam).covers(question)
  claim pairs_apart(state, exam, question, marker, halves).size()
    == given_apart(state, exam, question, marker, halves).size()

  same_size(
    pairs_apart(state, exam, question, marker, halves),
    given_apart(state, exam, question, marker, halves),
  )
}

// `can_count` is true of any data from before there were adjustments, and so it's always true.
pub proof fn tally_stays_right(before: State, after: State, exam: Str, question: Size) {
  require keeps_tally(before, after, exam, question), can_count(before, exam, question)
  claim can_count(after, exam, question)

  if is_untouched(before, after, exam, question) {
    prove every marker: Text? {
      every halves: Int {
        pairs_apart(before, exam, question, marker, halves).size()
          == pairs_apart(after, exam, question, marker, halves).size()
      }
    } by {
      same_size(
        pairs_apart(before, exam, question, marker, halves),
        pairs_apart(after, exam, question, marker, halves),
      )
    }
  }
}
