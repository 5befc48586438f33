// An exam paper, and the checks that a new one has to pass.
import error
import json { Json }
import ./choice { Group, Rule }
import ./classes { Class, Classes }
import ./marks { Mark, Marks }
import ./names { Code, Name }

const max_questions = 50
const max_classes = 100
const max_mentions = 100  // of questions, in one rule

pub data Question { label: Code, out_of: Mark }
pub Question is Json

pub data Paper { title: Name, questions: List<Question>, rule: Rule, classes: Classes }

pub fn Paper.position_of(self, label: Str) -> Size? {
  @questions.find_where(question => question.label == label)
}

// The same for a label in the body of a request, which fails with 400 if it's unknown.
pub fn Paper.checked_position(self, label: Str) -> Size {
  @position_of(label) else fail error.bad_request("the paper has no such question")
}

// Fails with 400 if the amount is more than the question is worth.
pub fn Paper.check_within_worth(self, question: Size, amount: Marks) {
  error.check(amount <= @questions[question].out_of, "that's more than the question is worth")
}

// A paper as the head teacher writes it. If it has no rule, every question counts.
pub data PaperForm { title: Name, questions: List<Question>, rule: RuleForm?, classes: List<Class> }
pub PaperForm is Json

// The `best` of these questions and groups count. If that's left out, they all do.
pub data RuleForm { best: Int?, questions: List<Code> = [], groups: List<RuleForm> = [] }
pub RuleForm is Json

// Fails with 400 if the paper doesn't make sense.
pub fn PaperForm.to_paper(self) -> Paper {
  claim if succeeds { result.rule.counts_each_once() }

  check_questions(@questions)
  labels = @questions.map(it => it.label)
  written = @rule else RuleForm { best: none, questions: labels }
  rule = written.to_rule(labels) catch TooDeep(_) {
    fail error.bad_request("the rule's groups are nested more than 6 deep")
  }

  check_rule(rule, labels.size)
  full_marks = rule.total(@questions.map<Marks>(it => it.out_of))
  Paper { title: @title, questions: @questions, rule, classes: in_order(@classes, full_marks) }
}

fn check_questions(questions: [Question]) {
  error.check(1 <= questions.size <= max_questions, "a paper has 1 to 50 questions")
  error.check(questions.all(it => it.out_of > 0), "a question has to be worth something")
  labels = Set.of(questions.map(it => it.label))
  error.check(labels.size == questions.size, "two questions have the same label")
}

fn RuleForm.to_rule(self, labels: [Code]) -> Rule {
  max_depth 6

  var options = List<Rule>()
  for label in @questions {
    at = labels.find(label) else fail error.bad_request("the rule names an unknown question")
    options.push(:question(at))
  }

  for group in @groups { options.push(group.to_rule(labels)) }

  best = @best else options.size
  error.check(1 <= best <= options.size, "a group counts from one of its options to all of them")
  :group(Group { best, options })
}

fn check_rule(rule: Rule, question_count: Size) {
  named = rule.questions()
  error.check(named.size <= max_mentions, "the rule names questions more than 100 times")
  error.check(Set.of(named).size == question_count, "the rule leaves out a question")
  error.check(not rule.can_count_twice(), "the rule could count a question twice")
}

fn in_order(classes: [Class], full_marks: Marks) -> Classes {
  error.check(classes.size <= max_classes, "an exam has at most 100 classes")
  error.check(classes.all(it => it.from <= full_marks), "a class starts above full marks")
  names = Set.of(classes.map(it => it.name))
  error.check(names.size == classes.size, "two classes have the same name")
  Classes.of(classes.sorted_by(it => it.from))
    else fail error.bad_request("the lowest class has to start from 0, and no two from one total")
}

// The paper as the head teacher could have written it.
pub fn Paper.to_form(self) -> PaperForm {
  PaperForm { title: @title, questions: @questions, rule: @form_of(@rule), classes: @classes }
}

fn Paper.form_of(self, rule: Rule) -> RuleForm {
  match rule {
    :question(at) => RuleForm { best: none, questions: [@questions[at].label] }
    :group(group) => {
      var form = RuleForm { best: group.best }
      for option in group.options {
        match option {
          :question(at) => form.questions.push(@questions[at].label)
          :group(_) => form.groups.push(@form_of(option))
        }
      }

      form
    }
  }
}
