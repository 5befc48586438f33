// An exam paper, and the checks that a new one has to pass.
import error
import json { Json }
import ./choice { Group, Rule }
import ./marks { Mark }

const max_questions = 50
const max_mentions = 100  // of questions, in one rule

const code_characters = ascii_set_where(c => c is 'a'..='z' | 'A'..='Z' | '0'..='9' | '-' | '_')

// A question's label or a student's roll number. Either can go in a URL as it is.
pub type Code = Text
  where 1 <= it.size <= 64 and it.bytes.all(c => code_characters.has(c)),
    "must be 1 to 64 letters, digits, hyphens or underscores"

pub type Name = Text
  where not it.is_blank() and it.size <= 400, "must be 1 to 400 bytes, and not blank"

pub data Question { label: Code, out_of: Mark }
pub Question is Json

pub data Paper { title: Name, questions: List<Question>, rule: Rule }

// A paper as the head teacher writes it. If it has no rule, every question counts.
pub data PaperForm { title: Name, questions: List<Question>, rule: RuleForm? }
pub PaperForm is Json

// The `best` of these questions and groups count. If that's left out, they all do.
pub data RuleForm { best: Int?, questions: List<Code> = [], groups: List<RuleForm> = [] }
pub RuleForm is Json

// Fails with 400 if the paper doesn't make sense.
pub fn PaperForm.to_paper(self) -> Paper {
  check_questions(@questions)
  labels = @questions.map(it => it.label)
  written = @rule else RuleForm { best: none, questions: labels }
  rule = written.to_rule(labels) catch TooDeep(_) {
    fail error.bad_request("the rule's groups are nested more than 6 deep")
  }

  check_rule(rule, labels.size)
  Paper { title: @title, questions: @questions, rule }
}

fn check_questions(questions: [Question]) {
  error.check(1 <= questions.size <= max_questions, "a paper has 1 to 50 questions")
  error.check(questions.all(it => it.out_of > 0), "a question has to be worth something")
  labels = Set.of(questions.map(it => it.label))
  error.check(labels.size == questions.size, "two questions have the same label")
}

fn RuleForm.to_rule(self, labels: [Code]) -> Rule {
  max_depth 6

  var options = List<Rule>()
  for label in @questions {
    at = labels.find(label) else fail error.bad_request("the rule names an unknown question")
    options.push(:question(at))
  }

  for group in @groups { options.push(group.to_rule(labels)) }

  best = @best else options.size
  error.check(1 <= best <= options.size, "a group counts from one of its options to all of them")
  :group(Group { best, options })
}

fn check_rule(rule: Rule, question_count: Size) {
  named = rule.questions()
  error.check(named.size <= max_mentions, "the rule names questions more than 100 times")
  error.check(Set.of(named).size == question_count, "the rule leaves out a question")
  error.check(not rule.can_count_twice(), "the rule could count a question twice")
}
