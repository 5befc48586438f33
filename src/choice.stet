// A paper's choice rule, and the best total that it allows.
import ./marks { Marks }

// A question is named by its position in the paper. Groups nest, so "best four of six, where the
// sixth is either 6a or 6b" is a group of six options whose last is a group of two.
pub type Rule = question(Size) | group(Group)

// `best` of the options count, and the rest don't.
pub data Group { best: Size, options: List<Rule> } where 1 <= best <= options.size

// The highest total of any combination that the rule allows. `scores` has one for each question.
pub fn Rule.total(self, scores: [Marks]) -> Marks {
  match self {
    :question(at) => scores[at]
    :group(group) => {
      totals = group.options.map(option => option.total(scores))
      var sum: Marks = 0
      for at, is_kept in keep_highest(totals, group.best) {
        if is_kept { sum += totals[at] }
      }

      sum
    }
  }
}

// The questions whose scores make up `total`.
pub fn Rule.counted(self, scores: [Marks]) -> List<Size> {
  match self {
    :question(at) => [at]
    :group(group) => {
      totals = group.options.map(option => option.total(scores))
      var questions = List<Size>()
      for at, is_kept in keep_highest(totals, group.best) {
        if is_kept { questions.append(group.options[at].counted(scores)) }
      }

      questions
    }
  }
}

// Says which of the totals are the `count` highest. A tie goes to the earlier one.
fn keep_highest(totals: [Marks], count: Size) -> List<Bool> {
  require count <= totals.size

  var kept = List.filled(totals.size, true)
  for _ in count..totals.size { kept[lowest_kept(totals, kept)] = false }
  kept
}

fn lowest_kept(totals: [Marks], kept: [Bool]) -> Size {
  var lowest: Size? = none
  for at in 0..totals.size {
    if not kept[at] { continue }
    if lowest is some(other) and totals[other] < totals[at] { continue }
    lowest = at
  }

  lowest else panic("some total is still kept")
}

// Every question that the rule names, once for each time that it does.
pub fn Rule.questions(self) -> List<Size> {
  match self {
    :question(at) => [at]
    :group(group) => group.options.flat_map(option => option.questions())
  }
}

// Whether some combination would count one question twice. Options may share a question if only
// one of them counts, which is how "five in all, with at least two from each section" is written.
pub fn Rule.can_count_twice(self) -> Bool {
  :group(group) = self else return false
  if group.options.any(option => option.can_count_twice()) { return true }
  if group.best == 1 { return false }

  var seen = Set<Size>()
  for option in group.options {
    questions = Set.of(option.questions())
    if seen.has_any(questions) { return true }
    seen.add_all(questions)
  }

  false
}
