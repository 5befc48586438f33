// How far the marking of one answer has come.

// An answer is `blank` if the student didn't attempt the question.
pub type Answer = blank | unmarked
