// How far apart an adjusted question's pairs of marks are.
//
// The scripts' indexes count gaps between marks as they were given, and an adjustment can't rewrite
// 20,000 scripts in one change. So each question that has been adjusted keeps a tally of its own.
part proofs/tally

import ./adjustment { InForce }
import ./answer { Answer, Marking }
import ./marks { Mark, halves_apart, hundredths_per_half }
import ./state { Script, ScriptKey, State }

// How many pairs are each number of half marks apart, in all (under none) and for each marker.
pub data Tally { counts: Map<(Text?, Int), Size> = Map() }

pub fn Tally.count(self, marker: Str?, halves: Int) -> Size { @counts.get((marker, halves)) else 0 }

// Does nothing unless the answer has two marks.
fn Tally.add(edit self, answer: Answer, in_force: InForce, question: Size, out_of: Mark) {
  claim @has_one_more(old self, answer, in_force, question, out_of)

  (first, second) = answer.pair() else return
  if first.marker == second.marker { panic("nobody gives an answer both of its marks") }
  gap = halves_apart(
    in_force.mark(first, question, out_of),
    in_force.mark(second, question, out_of),
  )
  @counts.get_or_insert((none, gap), 0) += 1
  @counts.get_or_insert((first.marker, gap), 0) += 1
  @counts.get_or_insert((second.marker, gap), 0) += 1
}

pub fn tally_of(state: State, exam: Str, question: Size) -> Frozen<Tally> {
  state.tallies.get((exam, question)) else panic("a question that has been adjusted has a tally")
}

// Counts a question's pairs afresh, so that nothing is left of the adjustments that came before.
pub fn recount(edit state: State, exam: Str, question: Size, out_of: Mark) {
  in_force = state.in_force_for(exam)
  state.tallies.put((exam, question), Frozen.of(count_all(state, exam, in_force, question, out_of)))
}

fn count_all(state: State, exam: Str, in_force: InForce, question: Size, out_of: Mark) -> Tally {
  claim result.is_of(state.scripts.contents(), exam, in_force, question, out_of)

  spec all = state.scripts.contents()
  spec var done = Scripts()
  var counted = Tally {}
  for row in state.scripts.all().under(exam) {
    invariant counted.is_of(done, exam, in_force, question, out_of)
    invariant every key: ScriptKey {
      identical(
        done.get(key),
        if key.0 == exam and not _rest.rows_left().has(key) { all.get(key) } else { none },
      )
    }

    spec (counted_before, done_before) = (counted, done)
    answer = row.read(script => copy script.answers[question])
    counted.add(answer, in_force, question, out_of)
    prove identical(answer, row.value().answers[question])
    spec done = done.with_entry(row.key(), row.value())
    proof one_more(
      counted_before,
      counted,
      done_before,
      done,
      row.key(),
      in_force,
      question,
      out_of,
    )
  }

  proof same_exam(counted, done, all, exam, in_force, question, out_of)
  counted
}

// Saves a script whose answer to this question has just been given a mark, and counts that answer
// if the mark was its second.
pub fn save_marked(
  edit state: State,
  key: ScriptKey,
  question: Size,
  out_of: Mark,
  take script: Script,
) {
  claim if can_count(old state, key.0, question)
      and pair_at((old state).scripts.contents(), key, question) is none
      and out_of == worth(state, key.0, question) {
    can_count(state, key.0, question)
  }

  (exam, _) = key
  (answer, in_force) = (script.answers[question], state.in_force_for(exam))
  spec before = state.scripts.contents()
  state.scripts.put(key, script)
  if not in_force.covers(question) { return }

  was = tally_of(state, exam, question)
  if answer.pair() is none {
    proof one_more(was, was, before, state.scripts.contents(), key, in_force, question, out_of)
    return
  }

  var counted = copy was.value
  counted.add(answer, in_force, question, out_of)
  proof one_more(was, counted, before, state.scripts.contents(), key, in_force, question, out_of)
  state.tallies.put((exam, question), Frozen.of(counted))
}
