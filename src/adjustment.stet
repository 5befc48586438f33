// The head teacher's adjustments to the marks of a harsh or lenient marker.
import ./answer { Answer, Marking, Reason }
import ./marks { Mark, Marks, half_mark }

// How much is added to a marker's marks.
pub type Shift = Marks
  where -200 <= it <= 200 and it.units % half_mark.units == 0,
    "must be a whole or half mark from -200 to 200"

pub data Adjustment { marker: Text, question: Size, by: Shift, reason: Reason }

// A wholly wrong answer earns nothing, whoever marked it.
pub fn adjusted_mark(given: Mark, by: Shift, out_of: Mark) -> Mark {
  claim if given <= out_of {
    result.units == if given == 0 { 0 } else { max(0, min(given.units + by.units, out_of.units)) }
  }

  // It never takes a mark above its question's worth, the wrong way, or further than was asked.
  claim if given <= out_of {
    result <= out_of and min(by, 0) <= result - given <= max(by, 0)
  }

  if given == 0 or by == 0 { given } else { (given + by).clamp(0, out_of) }
}

// One exam's latest adjustment for each question and marker.
pub data InForce { shifts: Map<Size, Map<Text, Shift>> = Map() }

// Whether anyone has been adjusted on this question, even if that has been lifted since.
pub fn InForce.covers(self, question: Size) -> Bool { @shifts.has(question) }

pub fn InForce.by(self, question: Size, marker: Str) -> Shift {
  of_question = @shifts.get(question) else return 0
  of_question.get(marker) else 0
}

pub fn InForce.with_latest(self, made: Adjustment) -> InForce {
  // It replaces the one before for its marker and question, and no other.
  claim every question: Size {
    every marker: Text {
      result.by(question, marker)
        == if question == made.question and marker == made.marker {
          made.by
        } else {
          @by(question, marker)
        }
    }
  }

  var shifts = copy @shifts
  shifts.get_or_insert(made.question, Map())[made.marker] = made.by
  InForce { shifts }
}

pub fn InForce.mark(self, given: Marking, question: Size, out_of: Mark) -> Mark {
  adjusted_mark(given.mark, @by(question, given.marker), out_of)
}

// The answer as it's scored, with adjusted marks in place of those that were given. A ruling is
// the score as it stands.
pub fn InForce.answer(self, given: Answer, question: Size, out_of: Mark) -> Answer {
  claim if given is :once(_) | :twice(_, _) {
    result.rulings().is_empty()
      and result.markings() == given.markings().map(it => Marking {
        marker: it.marker,
        mark: adjusted_mark(it.mark, @by(question, it.marker), out_of),
      })
  } else {
    result == given
  }

  match given {
    :blank | :unmarked | :ruled(_) => given
    :once(first) => :once(Marking { ..first, mark: @mark(first, question, out_of) })
    :twice(first, second) => :twice(
      Marking { ..first, mark: @mark(first, question, out_of) },
      Marking { ..second, mark: @mark(second, question, out_of) },
    )
  }
}
