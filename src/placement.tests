import random
import ./choice { Group, Rule }
import ./classes { Class, Classes }
import ./paper { Question }

fn paper_with(rule: Rule, size: Size, boundaries: [Marks]) -> Paper {
  var classes: List<Class> = [Class { name: "lowest", from: 0 }]
  for from in boundaries { classes.push(Class { name: "from {from}", from }) }
  questions = List.filled_by(size, at => Question { label: "q{at}", out_of: 10 })
  Paper { title: "Physics", questions, rule, classes }
}

fn best_of(best: Size, questions: [Size]) -> Rule {
  :group(Group { best, options: questions.map(at => Rule.question(at)) })
}

fn best_two_of_three(boundary: Marks) -> Paper { paper_with(best_of(2, [0, 1, 2]), 3, [boundary]) }

fn about(score: Marks, doubt: Marks) -> Estimate {
  Estimate { low: score - doubt, score, high: score + doubt }
}

test "a student far from every boundary needs no second marking" {
  estimates = [about(9, 1), about(8, 1), about(2, 1)]
  expect standing(best_two_of_three(12), estimates)
    == Standing { low: 15, total: 17, high: 19, class: 1, is_settled: true }
  expect second_markings(best_two_of_three(12), estimates).is_empty()
}

test "a range may start on a boundary, but one that ends on it crosses it" {
  estimates = [about(9, 1), about(8, 1), about(2, 1)]
  expect standing(best_two_of_three(15), estimates).is_settled
  expect not standing(best_two_of_three(19), estimates).is_settled
}

test "only as many answers are ordered as it takes, and the most doubtful first" {
  estimates = [about(7, 2), about(6, 1), about(2, 2)]
  expect second_markings(best_two_of_three(12), estimates) == [0]
  expect second_markings(best_two_of_three(13), estimates).sorted() == [0, 1]
}

test "an answer that doesn't count is ordered if it could displace one that does" {
  expect second_markings(best_two_of_three(12), [about(6, 0), about(5.5, 0), about(5, 1)]) == [2]
  expect second_markings(best_two_of_three(12), [about(6, 0), about(5.5, 0), about(4.5, 1)])
    .is_empty()
}

test "a counted answer isn't ordered if an equal one stands behind it" {
  estimates = [Estimate { low: 8, score: 10, high: 10 }, about(10, 0), about(10, 0)]
  expect second_markings(best_two_of_three(20), estimates).is_empty()
}

test "a student with nothing left in doubt is settled, even on a boundary" {
  expect standing(best_two_of_three(12), [about(6, 0), about(6, 0), about(0, 0)]).is_settled
}

fn class_for(paper: Paper, scores: [Marks]) -> Size {
  class_of(paper.classes, paper.rule.total(scores))
}

// Every way to put each score at one end of its estimate, or leave it.
fn outcomes(estimates: [Estimate]) -> List<List<Marks>> {
  last = estimates.last() else return [[]]
  outcomes(estimates[..estimates.size - 1])
    .flat_map(start => [last.low, last.score, last.high].map(score => start + [score]))
}

test "second markings are ordered just where they could change the class" (seed: u64) {
  var rng = random.new(seed)
  options: List<Rule> = [:question(0), best_of(1 + rng.below(2), [1, 2]), best_of(1, [3, 4])]
  boundary = Marks.units(100 * (1 + rng.below(20)))
  paper = paper_with(:group(Group { best: 1 + rng.below(3), options }), 5, [boundary, boundary + 4])
  estimates = List.filled_by(
    5,
    _ => about(Marks.units(100 * (2 + rng.below(7))), Marks.units(100 * rng.below(3))),
  )

  possible = outcomes(estimates)
  ordered = second_markings(paper, estimates)
  is_certain = Set.of(possible.map(scores => class_for(paper, scores))).size == 1
  expect standing(paper, estimates).is_settled == is_certain
  expect ordered.is_empty() == is_certain
  for at in 0..5 { expect is_ordered(paper, estimates, at) == ordered.has(at) }

  var confirmed = copy estimates
  for at in ordered {
    confirmed[at] = about(estimates[at].score, 0)
    expect possible.any(scores => {
      var other = copy scores
      other[at] = estimates[at].score
      class_for(paper, other) != class_for(paper, scores)
    })
  }

  expect standing(paper, confirmed).is_settled
}
