// An exam paper, and the checks that a new one has to pass.
import error
import json { Json }
import ./marks { Mark }

const max_questions = 50

const code_characters = ascii_set_where(c => c is 'a'..='z' | 'A'..='Z' | '0'..='9' | '-' | '_')

// A question's label or a student's roll number. Either can go in a URL as it is.
pub type Code = Text
  where 1 <= it.size <= 64 and it.bytes.all(c => code_characters.has(c)),
    "must be 1 to 64 letters, digits, hyphens or underscores"

pub type Name = Text
  where not it.is_blank() and it.size <= 400, "must be 1 to 400 bytes, and not blank"

pub data Question { label: Code, out_of: Mark }
pub Question is Json

pub data Paper { title: Name, questions: List<Question> }

// A paper as the head teacher writes it.
pub data PaperForm { title: Name, questions: List<Question> }
pub PaperForm is Json

// Fails with 400 if the paper doesn't make sense.
pub fn PaperForm.to_paper(self) -> Paper {
  check_questions(@questions)
  Paper { title: @title, questions: @questions }
}

fn check_questions(questions: [Question]) {
  error.check(1 <= questions.size <= max_questions, "a paper has 1 to 50 questions")
  error.check(questions.all(it => it.out_of > 0), "a question has to be worth something")
  labels = Set.of(questions.map(it => it.label))
  error.check(labels.size == questions.size, "two questions have the same label")
}
