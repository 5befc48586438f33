// How far the marking of one answer has come.
import ./marks { Mark }

pub data Marking { marker: Text, mark: Mark }

// An answer is `blank` if the student didn't attempt the question.
pub type Answer = blank | unmarked | once(Marking)

pub fn Answer.markings(self) -> List<Marking> {
  match self {
    :blank | :unmarked => []
    :once(first) => [first]
  }
}

// Returns none if the answer can't take this marking.
pub fn Answer.with_marking(self, marking: Marking) -> Answer? {
  match self {
    :unmarked => :once(marking)
    :blank | :once(_) => none
  }
}
