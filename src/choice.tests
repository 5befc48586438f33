import random

fn best_of(best: Size, questions: [Size]) -> Rule {
  :group(Group { best, options: questions.map(at => Rule.question(at)) })
}

test "best four of six drops the two lowest" {
  rule = best_of(4, [0, 1, 2, 3, 4, 5])
  scores: List<Marks> = [3, 9, 0, 7.5, 3, 8]
  expect rule.total(scores) == 27.5
  expect rule.counted(scores) == [0, 1, 3, 5]
}

test "an either/or counts once, even if both answers beat the rest" {
  rule = Rule.group(Group { best: 2, options: [:question(0), :question(1), best_of(1, [2, 3])] })
  scores: List<Marks> = [2, 1, 9, 10]
  expect rule.total(scores) == 12
  expect rule.counted(scores) == [0, 3]
}

test "three in all, with at least one from each section" {
  split = [(1, 2), (2, 1)].map(((a, b)) => {
    Rule.group(Group { best: 2, options: [best_of(a, [0, 1, 2]), best_of(b, [3, 4, 5])] })
  })

  rule = Rule.group(Group { best: 1, options: split })
  scores: List<Marks> = [10, 9, 8, 0, 1, 0]
  expect not rule.can_count_twice()
  expect rule.total(scores) == 20
}

// Every combination that the rule allows, found by trying each subset of each group's options.
fn combinations(rule: Rule) -> List<List<Size>> {
  match rule {
    :question(at) => [[at]]
    :group(group) => subsets(group.options, group.best)
  }
}

fn subsets(options: [Rule], count: Int) -> List<List<Size>> {
  if count == 0 { return [[]] }
  [first, ..] = options else return []
  var found = subsets(options[1..], count)
  for rest in subsets(options[1..], count - 1) {
    for own in combinations(first) { found.push(own + rest) }
  }

  found
}

fn random_rule(edit rng: random.Rng, depth: Int) -> Rule {
  if depth == 0 or rng.below(5) == 0 { return :question(rng.below(12)) }
  options = List.filled_by(1 + rng.below(4), _ => random_rule(edit rng, depth - 1))
  :group(Group { best: 1 + rng.below(options.size), options })
}

test "the total is the best of all the combinations" (seed: u64) {
  var rng = random.new(seed)
  rule = random_rule(edit rng, 2)
  scores = List.filled_by(12, _ => Marks.units(25 * rng.below(9)))
  allowed = combinations(rule)
  counted = rule.counted(scores)

  expect allowed.map(it => it.sum(at => scores[at])).max() == rule.total(scores)
  expect allowed.has(counted) and counted.sum(at => scores[at]) == rule.total(scores)
  expect rule.can_count_twice() == allowed.any(it => Set.of(it).size < it.size)
}
