// How far apart an adjusted question's pairs of marks are.
//
// The scripts' indexes count gaps between marks as they were given, and an adjustment can't rewrite
// 20,000 scripts in one change. So each question that has been adjusted keeps a tally of its own.
import ./adjustment { InForce }
import ./answer { Answer }
import ./marks { Mark, half_mark }
import ./state { State }

// How many pairs are each number of half marks apart, in all (under none) and for each marker.
pub data Tally { counts: Map<(Text?, Int), Size> = Map() }

pub fn Tally.count(self, marker: Str?, halves: Int) -> Size { @counts.get((marker, halves)) else 0 }

// Does nothing unless the answer has two marks.
fn Tally.add(edit self, answer: Answer, in_force: InForce, question: Size, out_of: Mark) {
  (first, second) = answer.pair() else return
  gap = in_force.mark(first, question, out_of) - in_force.mark(second, question, out_of)
  halves = gap.abs().units / half_mark.units
  @counts.get_or_insert((none, halves), 0) += 1
  @counts.get_or_insert((first.marker, halves), 0) += 1
  @counts.get_or_insert((second.marker, halves), 0) += 1
}

pub fn tally_of(state: State, exam: Str, question: Size) -> Frozen<Tally> {
  state.tallies.get((exam, question)) else panic("a question that has been adjusted has a tally")
}

// Counts a question's pairs afresh, so that nothing is left of the adjustments that came before.
pub fn recount(edit state: State, exam: Str, question: Size, out_of: Mark) {
  in_force = state.in_force_for(exam)
  var counted = Tally {}
  for row in state.scripts.all().under(exam) {
    counted.add(row.read(script => copy script.answers[question]), in_force, question, out_of)
  }

  state.tallies.put((exam, question), Frozen.of(counted))
}

// Counts an answer that has just been given a mark, if that was its second.
pub fn count_marked(edit state: State, exam: Str, question: Size, out_of: Mark, answer: Answer) {
  in_force = state.in_force_for(exam)
  if answer.pair() is none or not in_force.covers(question) { return }
  var counted = copy tally_of(state, exam, question).value
  counted.add(answer, in_force, question, out_of)
  state.tallies.put((exam, question), Frozen.of(counted))
}
