// How far a marker's adjusted marks on one question still are from the other markers', and
// which adjustment that suggests.
import ./adjustment { InForce }
import ./answer { Answer }
import ./marks { Mark, Marks, half_mark, hundredths_per_half }

const min_pairs = 19  // for a suggestion

// Over this many `pairs`, the other marker's adjusted marks came to `total` more than their own.
pub data Shortfall { pairs: Size, total: Marks } where pairs > 0

pub fn Shortfall.average(self) -> Marks { @total.div(@pairs, :half_even) }

// The rest go by the exact average, and not by the two places that are shown.
fn Shortfall.is_half_or_more(self) -> Bool { @total.abs() >= half_mark * @pairs }

// Compares `pairs` times the square of the average, which is `total` squared over `pairs`.
fn Shortfall.outweighs(self, other: Shortfall) -> Bool {
  (own, others) = (i128(@total.units), i128(other.total.units))
  own * own * other.pairs > others * others * @pairs
}

fn Shortfall.to_nearest_half(self) -> Marks {
  half_mark * @total.div(half_mark.units * @pairs, :half_down).units
}

// One question's shortfalls. A marker who has no pairs isn't in it.
pub data Shortfalls { by_marker: Map<Text, Shortfall> = Map() }

// A pair with a 0 in it is left out, since no adjustment would move that mark.
pub fn Shortfalls.add(edit self, answer: Answer, in_force: InForce, question: Size, out_of: Mark) {
  (first, second) = answer.pair() else return
  if first.mark == 0 or second.mark == 0 { return }
  gap = in_force.mark(second, question, out_of) - in_force.mark(first, question, out_of)
  @add_pair(first.marker, gap)
  @add_pair(second.marker, -gap)
}

fn Shortfalls.add_pair(edit self, marker: Str, gap: Marks) {
  if edit @by_marker.get(marker) is some(known) {
    known.pairs += 1
    known.total += gap
  } else {
    @by_marker[marker] = Shortfall { pairs: 1, total: gap }
  }
}

// One harsh marker makes the others look lenient, so only the one who is furthest out is named.
// Returns them, and how much further to adjust them.
pub fn Shortfalls.suggestion(self) -> (Text, Marks)? {
  // Whoever is named has 19 pairs or more, is out by half a mark or more, and would then be out by
  // a quarter at most.
  claim if result is some((marker, further)) {
    @by_marker.get(marker) is some(own)
      and own.pairs >= 19
      and own.total.units.abs() >= hundredths_per_half * own.pairs
      and 2 * (own.total.units - further.units * own.pairs).abs() <= hundredths_per_half * own.pairs
  }

  var furthest: (Text, Shortfall)? = none, is_tied = false
  for marker, own in @by_marker {
    if not own.is_half_or_more() { continue }
    if furthest is some((_, other)) and not own.outweighs(other) {
      is_tied = is_tied or not other.outweighs(own)
    } else {
      furthest = (marker, own)
      is_tied = false
    }
  }

  (named, found) = try furthest
  if is_tied or found.pairs < min_pairs { none } else { (named, found.to_nearest_half()) }
}
