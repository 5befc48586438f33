// The lemmas behind the claims in choice.stet.
part of choice

spec fn keeps_highest(totals: [Marks], kept: [Bool]) -> Bool {
  kept.size == totals.size and every i in 0..totals.size {
    every j in 0..totals.size {
      if kept[i] and not kept[j] { totals[j] <= totals[i] }
    }
  }
}

// The sum of those of the first `n` totals that are taken.
spec fn sum_taken(totals: [Marks], taken: [Bool], n: Int) -> Int {
  if n <= 0 or n > totals.size or n > taken.size { return 0 }
  sum_taken(totals, taken, n - 1) + if taken[n - 1] { totals[n - 1].units } else { 0 }
}

// Measured from a level between the kept totals and the rest, swapping any of them is a loss.
proof fn swaps_lose(totals: [Marks], kept: [Bool], taken: [Bool], level: Int, n: Int) {
  require kept.size == totals.size, taken.size == totals.size, 0 <= n <= totals.size
  require every i in 0..totals.size {
    if kept[i] { totals[i].units >= level } else { totals[i].units <= level }
  }

  claim sum_taken(totals, taken, n) - level * taken[..n].count(it => it)
    <= sum_taken(totals, kept, n) - level * kept[..n].count(it => it)

  if n > 0 { swaps_lose(totals, kept, taken, level, n - 1) }
}

// The position of the lowest of the first `n` totals that's kept, or -1 if none is.
spec fn lowest_at(totals: [Marks], kept: [Bool], n: Int) -> Int {
  require kept.size == totals.size, 0 <= n <= totals.size
  claim result == -1 or (0 <= result < n and kept[result])
  claim every i in 0..n {
    if kept[i] { result >= 0 and totals[result] <= totals[i] }
  }

  if n == 0 { return -1 }
  earlier = lowest_at(totals, kept, n - 1)
  if kept[n - 1] and (earlier < 0 or totals[n - 1] < totals[earlier]) { n - 1 } else { earlier }
}

proof fn highest_sum_most(totals: [Marks], kept: [Bool], taken: [Bool]) {
  require keeps_highest(totals, kept), taken.size == totals.size
  require taken.count(it => it) == kept.count(it => it), kept.count(it => it) > 0
  claim sum_taken(totals, taken, totals.size) <= sum_taken(totals, kept, totals.size)

  swaps_lose(totals, kept, taken, totals[lowest_at(totals, kept, totals.size)].units, totals.size)
}

spec fn are_best_totals(options: [Rule], scores: [Marks], totals: [Marks]) -> Bool {
  totals.size == options.size
    and every i in 0..options.size { options[i].is_best_total(scores, totals[i]) }
}

// Each of `parts` is a best combination for its option.
spec fn attain(options: [Rule], scores: [Marks], totals: [Marks], parts: [Combination]) -> Bool {
  parts.size <= options.size and totals.size == options.size and every i in 0..parts.size {
    options[i].allows(parts[i]) and options[i].worth(parts[i], scores) == totals[i].units
  }
}

spec fn can_attain(options: [Rule], scores: [Marks], totals: [Marks], n: Int) -> Bool {
  any way: Combination {
    way.parts.size == n and attain(options, scores, totals, way.parts)
  }
}

proof fn attained_by(options: [Rule], scores: [Marks], totals: [Marks], way: Combination) {
  require attain(options, scores, totals, way.parts)
  claim can_attain(options, scores, totals, way.parts.size)
}

proof fn best_parts_exist(options: [Rule], scores: [Marks], totals: [Marks], n: Int) {
  require are_best_totals(options, scores, totals), 0 <= n <= options.size
  claim can_attain(options, scores, totals, n)

  if n == 0 {
    attained_by(options, scores, totals, Combination { taken: [], parts: [] })
  } else {
    best_parts_exist(options, scores, totals, n - 1)
    prove options[n - 1].is_best_total(scores, totals[n - 1])
    prove every way: Combination {
      every last: Combination {
        if way.parts.size == n - 1
            and attain(options, scores, totals, way.parts)
            and options[n - 1].allows(last)
            and options[n - 1].worth(last, scores) == totals[n - 1].units {
          can_attain(options, scores, totals, n)
        }
      }
    } by {
      attained_by(options, scores, totals, Combination { taken: [], parts: way.parts + [last] })
    }
  }
}

proof fn worth_at_most(
  options: [Rule],
  scores: [Marks],
  totals: [Marks],
  way: Combination,
  n: Int,
) {
  require are_best_totals(options, scores, totals), 0 <= n <= options.size
  require way.taken.size == options.size, way.parts.size == options.size
  require every i in 0..options.size { options[i].allows(way.parts[i]) }
  claim worth_of(options, way, scores, n) <= sum_taken(totals, way.taken, n)

  if n > 0 {
    worth_at_most(options, scores, totals, way, n - 1)
    prove options[n - 1].is_best_total(scores, totals[n - 1])
  }
}

proof fn worth_exactly(
  options: [Rule],
  scores: [Marks],
  totals: [Marks],
  way: Combination,
  n: Int,
) {
  require attain(options, scores, totals, way.parts), 0 <= n <= options.size
  require way.taken.size == options.size, way.parts.size == options.size
  claim worth_of(options, way, scores, n) == sum_taken(totals, way.taken, n)

  if n > 0 { worth_exactly(options, scores, totals, way, n - 1) }
}

// Taking the highest options, each at its own best, is best for the group.
proof fn best_of_group(group: Group, scores: [Marks], totals: [Marks], kept: [Bool], sum: Marks) {
  require are_best_totals(group.options, scores, totals)
  require keeps_highest(totals, kept), kept.count(it => it) == group.best
  require sum.units == sum_taken(totals, kept, totals.size)
  claim Rule.group(group).is_best_total(scores, sum)

  rule = Rule.group(group)
  prove every way: Combination {
    if rule.allows(way) { rule.worth(way, scores) <= sum.units }
  } by {
    worth_at_most(group.options, scores, totals, way, totals.size)
    highest_sum_most(totals, kept, way.taken)
  }

  best_parts_exist(group.options, scores, totals, totals.size)
  prove every way: Combination {
    if way.parts.size == totals.size and attain(group.options, scores, totals, way.parts) {
      rule.is_best_total(scores, sum)
    }
  } by {
    best = Combination { taken: kept, parts: way.parts }
    worth_exactly(group.options, scores, totals, best, totals.size)
    prove rule.allows(best) and rule.worth(best, scores) == sum.units
  }
}

proof fn worth_rises(rule: Rule, way: Combination, lower: [Marks], higher: [Marks]) {
  require lower.size == higher.size, every at in 0..lower.size { lower[at] <= higher[at] }
  claim rule.worth(way, lower) <= rule.worth(way, higher)

  if rule is :group(group) {
    parts_rise(group.options, way, lower, higher, group.options.size)
  }
}

proof fn parts_rise(options: [Rule], way: Combination, lower: [Marks], higher: [Marks], n: Int) {
  require lower.size == higher.size, every at in 0..lower.size { lower[at] <= higher[at] }
  claim worth_of(options, way, lower, n) <= worth_of(options, way, higher, n)

  if 0 < n <= options.size and n <= way.parts.size {
    parts_rise(options, way, lower, higher, n - 1)
    worth_rises(options[n - 1], way.parts[n - 1], lower, higher)
  }
}
