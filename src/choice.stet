// A paper's choice rule, and the best total that it allows.
part proofs/choice, proofs/counting

import ./marks { Marks }

// A question is named by its position in the paper. Groups nest, so "best four of six, where the
// sixth is either 6a or 6b" is a group of six options whose last is a group of two.
pub type Rule = question(Size) | group(Group)

// `best` of the options count, and the rest don't.
pub data Group { best: Size, options: List<Rule> } where 1 <= best <= options.size

// One way of making a paper's choices. For each of a group's options, it says whether that's taken,
// and how the choices inside it are made.
pub spec data Combination { taken: List<Bool>, parts: List<Combination> }

pub spec fn Rule.allows(self, way: Combination) -> Bool {
  match self {
    :question(_) => true
    :group(group) => way.taken.size == group.options.size
      and way.parts.size == group.options.size
      and way.taken.count(it => it) == group.best
      and every at in 0..group.options.size { group.options[at].allows(way.parts[at]) }
  }
}

// What the questions that a combination takes add up to, in hundredths of a mark.
pub spec fn Rule.worth(self, way: Combination, scores: [Marks]) -> Int {
  match self {
    :question(at) => scores.get(at)?.units else 0
    :group(group) => worth_of(group.options, way, scores, group.options.size)
  }
}

// The same for a group's first `n` options.
pub spec fn worth_of(options: [Rule], way: Combination, scores: [Marks], n: Int) -> Int {
  if n <= 0 or n > options.size or n > way.taken.size or n > way.parts.size { return 0 }
  last = if way.taken[n - 1] { options[n - 1].worth(way.parts[n - 1], scores) } else { 0 }
  worth_of(options, way, scores, n - 1) + last
}

// Some combination that the rule allows is worth `total`, and none is worth more.
pub spec fn Rule.is_best_total(self, scores: [Marks], total: Marks) -> Bool {
  opaque
  (any way: Combination { @allows(way) and @worth(way, scores) == total.units })
    and every way: Combination {
      if @allows(way) { @worth(way, scores) <= total.units }
    }
}

// How many times a combination counts one question.
pub spec fn Rule.times_counted(self, way: Combination, question: Int) -> Int {
  match self {
    :question(at) => if at == question { 1 } else { 0 }
    :group(group) => times_among(group.options, way, question, group.options.size)
  }
}

// The same for a group's first `n` options.
pub spec fn times_among(options: [Rule], way: Combination, question: Int, n: Int) -> Int {
  if n <= 0 or n > options.size or n > way.taken.size or n > way.parts.size { return 0 }
  last = if way.taken[n - 1] { options[n - 1].times_counted(way.parts[n - 1], question) } else { 0 }
  times_among(options, way, question, n - 1) + last
}

// No combination that the rule allows counts any question twice.
pub spec fn Rule.counts_each_once(self) -> Bool {
  opaque
  every way: Combination {
    every question: Size {
      if @allows(way) { @times_counted(way, question) <= 1 }
    }
  }
}

// The highest total of any combination that the rule allows. `scores` has one for each question.
pub fn Rule.total(self, scores: [Marks]) -> Marks {
  claim @is_best_total(scores, result)

  match self {
    :question(at) => scores[at]
    :group(group) => {
      totals = group.options.map(option => option.total(scores))
      kept = keep_highest(totals, group.best)
      var sum: Marks = 0
      for at, is_kept in kept {
        invariant sum.units == sum_taken(totals, kept, at)

        if is_kept { sum += totals[at] }
      }

      proof best_of_group(group, scores, totals, kept, sum)
      sum
    }
  }
}

// The questions whose scores make up `total`.
pub fn Rule.counted(self, scores: [Marks]) -> List<Size> {
  match self {
    :question(at) => [at]
    :group(group) => {
      totals = group.options.map(option => option.total(scores))
      var questions = List<Size>()
      for at, is_kept in keep_highest(totals, group.best) {
        if is_kept { questions.append(group.options[at].counted(scores)) }
      }

      questions
    }
  }
}

// Says which of the totals are the `count` highest. A tie goes to the earlier one.
fn keep_highest(totals: [Marks], count: Size) -> List<Bool> {
  require count <= totals.size
  claim result.size == totals.size and result.count(it => it) == count
  claim keeps_highest(totals, result)

  var kept = List.filled(totals.size, true)
  for step in count..totals.size {
    invariant kept.size == totals.size and kept.count(it => it) == totals.size - (step - count)
    invariant keeps_highest(totals, kept)

    kept[lowest_kept(totals, kept)] = false
  }

  kept
}

fn lowest_kept(totals: [Marks], kept: [Bool]) -> Size {
  require kept.size == totals.size
  claim result < totals.size and kept[result]
  claim every at in 0..totals.size {
    if kept[at] { totals[result] <= totals[at] }
  }

  var lowest: Size? = none
  for at in 0..totals.size {
    invariant if lowest is some(found) { found < at and kept[found] }
    invariant every i in 0..at {
      if kept[i] { lowest is some(found) and totals[found] <= totals[i] }
    }

    if not kept[at] { continue }
    if lowest is some(other) and totals[other] < totals[at] { continue }
    lowest = at
  }

  lowest else panic("some total is still kept")
}

pub spec fn Rule.names(self, question: Int) -> Bool {
  match self {
    :question(at) => at == question
    :group(group) => any i in 0..group.options.size { group.options[i].names(question) }
  }
}

// Every question that the rule names, once for each time that it does.
pub fn Rule.questions(self) -> List<Size> {
  claim every question: Size {
    if @names(question) { result.has(question) }
  }

  match self {
    :question(at) => [at]
    :group(group) => group.options.flat_map(option => option.questions())
  }
}

// Whether some combination would count one question twice. Options may share a question if only
// one of them counts, which is how "five in all, with at least two from each section" is written.
pub fn Rule.can_count_twice(self) -> Bool {
  claim result or @counts_each_once()

  :group(group) = self else return false
  if group.options.any(option => option.can_count_twice()) { return true }
  proof once_in_group(group)
  if group.best == 1 { return false }

  var seen = Set<Size>()
  for done, option in group.options {
    invariant are_apart(group.options, done)
    invariant every i in 0..done {
      every question: Size {
        if group.options[i].names(question) { seen.has(question) }
      }
    }

    questions = Set.of(option.questions())
    if seen.has_any(questions) { return true }
    seen.add_all(questions)
  }

  false
}

// Higher scores never make a lower total.
pub proof fn total_rises(rule: Rule, lower: [Marks], higher: [Marks], from: Marks, to: Marks) {
  require lower.size == higher.size, every at in 0..lower.size { lower[at] <= higher[at] }
  require rule.is_best_total(lower, from), rule.is_best_total(higher, to)
  claim from <= to

  prove every way: Combination { rule.worth(way, lower) <= rule.worth(way, higher) } by {
    worth_rises(rule, way, lower, higher)
  }
}
