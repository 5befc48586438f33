// How far a marker's adjusted marks on one question still are from the other markers'.
import ./adjustment { InForce }
import ./answer { Answer }
import ./marks { Mark, Marks }

// Over this many `pairs`, the other marker's adjusted marks came to `total` more than their own.
pub data Shortfall { pairs: Size, total: Marks } where pairs > 0

pub fn Shortfall.average(self) -> Marks { @total.div(@pairs, :half_even) }

// One question's shortfalls. A marker who has no pairs isn't in it.
pub data Shortfalls { by_marker: Map<Text, Shortfall> = Map() }

// A pair with a 0 in it is left out, since no adjustment would move that mark.
pub fn Shortfalls.add(edit self, answer: Answer, in_force: InForce, question: Size, out_of: Mark) {
  (first, second) = answer.pair() else return
  if first.mark == 0 or second.mark == 0 { return }
  gap = in_force.mark(second, question, out_of) - in_force.mark(first, question, out_of)
  @add_pair(first.marker, gap)
  @add_pair(second.marker, -gap)
}

fn Shortfalls.add_pair(edit self, marker: Str, gap: Marks) {
  if edit @by_marker.get(marker) is some(known) {
    known.pairs += 1
    known.total += gap
  } else {
    @by_marker[marker] = Shortfall { pairs: 1, total: gap }
  }
}
