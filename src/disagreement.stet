// How far apart two markers can be expected to be on one question.
import ./marks { Mark, half_mark }

// A margin is meant to be exceeded by one second mark in this many.
const odds = 20

// `tally[n]` is how many answers have two marks that are n half marks apart.
//
// The next gap is equally likely to take any rank among itself and those seen so far. So the margin
// is the smallest gap that covers 19 in 20 of those ranks, which assumes nothing about how gaps are
// distributed. With fewer than 19 pairs no gap does, and a second mark could be anything.
pub fn margin(tally: [Size], out_of: Mark) -> Mark {
  ranks = tally.sum() + 1
  var covered = 0
  for gap, count in tally {
    covered += count
    if covered * odds >= ranks * (odds - 1) { return half_mark * gap }
  }

  out_of
}
