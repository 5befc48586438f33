// The lemmas behind the claim that no answer counts twice.
part of choice

// No two of the first `n` options name the same question.
spec fn are_apart(options: [Rule], n: Int) -> Bool {
  n <= options.size and every j in 0..n {
    every i in 0..j {
      every question: Size {
        not (options[i].names(question) and options[j].names(question))
      }
    }
  }
}

proof fn unnamed_is_uncounted(rule: Rule, way: Combination, question: Size) {
  require not rule.names(question)
  claim rule.times_counted(way, question) == 0
}

proof fn none_counted(options: [Rule], way: Combination, question: Size, n: Int) {
  require 0 <= n <= options.size, every i in 0..n { not options[i].names(question) }
  claim times_among(options, way, question, n) == 0

  if 0 < n <= way.parts.size {
    none_counted(options, way, question, n - 1)
    unnamed_is_uncounted(options[n - 1], way.parts[n - 1], question)
  }
}

// A question is counted at most once for each option that's taken, and at most once in all if the
// options are apart.
proof fn once_per_option(options: [Rule], way: Combination, question: Size, n: Int) {
  require 0 <= n <= options.size, way.taken.size == options.size, way.parts.size == options.size
  require every i in 0..options.size {
    options[i].counts_each_once() and options[i].allows(way.parts[i])
  }

  claim times_among(options, way, question, n) <= way.taken[..n].count(it => it)
  claim if are_apart(options, options.size) { times_among(options, way, question, n) <= 1 }

  if n > 0 {
    once_per_option(options, way, question, n - 1)
    if options[n - 1].names(question) and are_apart(options, options.size) {
      none_counted(options, way, question, n - 1)
    }
  }
}

proof fn once_in_group(group: Group) {
  require every i in 0..group.options.size { group.options[i].counts_each_once() }
  claim if group.best == 1 or are_apart(group.options, group.options.size) {
    Rule.group(group).counts_each_once()
  }

  rule = Rule.group(group)
  prove every way: Combination {
    every question: Size {
      if rule.allows(way) and (group.best == 1 or are_apart(group.options, group.options.size)) {
        rule.times_counted(way, question) <= 1
      }
    }
  } by {
    once_per_option(group.options, way, question, group.options.size)
  }
}
