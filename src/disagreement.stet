// How far apart two markers can be expected to be on one question.
import ./marks { Mark, half_mark, hundredths_per_half }

// A margin is meant to be exceeded by one second mark in this many.
const odds = 20

// Whether this is the smallest gap that covers 19 in 20 of the pairs and the next one, or the
// question's full value if there are too few pairs for any gap to.
pub spec fn is_margin(counts: [Size], out_of: Mark, found: Mark) -> Bool {
  pairs = counts.sum()
  if pairs < 19 { return found == out_of }
  gap = found.units / hundredths_per_half
  gap < counts.size and 20 * counts[..gap].sum() < 19 * (pairs + 1) <= 20 * counts[..gap + 1].sum()
}

// `counts[n]` is how many answers have two marks that are n half marks apart.
//
// The next gap is equally likely to take any rank among itself and those seen so far. So the margin
// is the smallest gap that covers 19 in 20 of those ranks, which assumes nothing about how gaps are
// distributed. With fewer than 19 pairs no gap does, and a second mark could be anything.
pub fn margin(counts: [Size], out_of: Mark) -> Mark {
  claim is_margin(counts, out_of, result)

  ranks = counts.sum() + 1
  var covered = 0
  for gap, count in counts {
    invariant covered == counts[..gap].sum() and covered * odds < ranks * (odds - 1)

    covered += count
    if covered * odds >= ranks * (odds - 1) { return half_mark * gap }
  }

  out_of
}
