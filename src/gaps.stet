// Counting the gaps between a question's pairs of marks, from which its margins are worked out.
import ./state { State }
import ./tally { as_given, can_count, given_apart, pairs_apart, tally_of }

// The store only promises to count an index's rows up to this, which no exam comes near.
const highest_count = 1 << 50

// Whether `count` is how many of the question's pairs are this many half marks apart once they're
// adjusted, as far as the store can count. With a marker, only their pairs are counted.
spec fn is_count(
  state: State,
  exam: Str,
  question: Size,
  marker: Str?,
  halves: Int,
  count: Size,
) -> Bool {
  min(count, highest_count)
    == min(pairs_apart(state, exam, question, marker, halves).size(), highest_count)
}

// How many of the question's pairs are 0, 1, 2 and more half marks apart, once they're adjusted.
pub fn gap_counts(state: State, exam: Str, question: Size, marker: Str?) -> List<Size> {
  claim if can_count(state, exam, question) {
    every halves in 0..result.size {
      is_count(state, exam, question, marker, halves, result[halves])
    }
  }

  // An adjustment moves gaps but adds or drops no pair, so the indexes always know how many there
  // are.
  var left = match marker {
    none => state.scripts.all_by(it => it.gaps).under((exam, question)).count()
    some(own) => state.scripts.all_by(it => it.own_gaps).under((exam, question, own)).count()
  }

  var counts = List<Size>()
  while left > 0 {
    invariant if can_count(state, exam, question) {
      every halves in 0..counts.size {
        is_count(state, exam, question, marker, halves, counts[halves])
      }
    }

    count = count_pairs(state, exam, question, marker, counts.size)
    counts.push(count)
    left -= count
  }

  counts
}

// The scripts' indexes have the gaps between marks as they were given, which are only right until
// someone is adjusted on the question. From then on it has a `Tally`, which has the adjusted ones.
fn count_pairs(state: State, exam: Str, question: Size, marker: Str?, halves: Size) -> Size {
  claim if can_count(state, exam, question) {
    is_count(state, exam, question, marker, halves, result)
  }

  if state.in_force_for(exam).covers(question) {
    return tally_of(state, exam, question).count(marker, halves)
  }

  proof as_given(state, exam, question, marker, halves)
  count_as_given(state, exam, question, marker, halves)
}

fn count_as_given(state: State, exam: Str, question: Size, marker: Str?, halves: Size) -> Size {
  claim result == min(given_apart(state, exam, question, marker, halves).size(), highest_count)

  match marker {
    none => state.scripts.count_by(it => it.gaps, (exam, question, halves))
    some(own) => state.scripts.count_by(it => it.own_gaps, (exam, question, own, halves))
  }
}
