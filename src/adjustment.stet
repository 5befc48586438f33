// The head teacher's corrections to a harsh or lenient marker.
import ./answer { Reason }
import ./marks { Marks, half_mark }

// How much is added to a marker's marks.
pub type Shift = Marks
  where -200 <= it <= 200 and it.units % half_mark.units == 0,
    "must be a whole or half mark from -200 to 200"

pub data Adjustment { marker: Text, question: Size, by: Shift, reason: Reason }

// One exam's latest adjustment for each question and marker.
pub data InForce { shifts: Map<Size, Map<Text, Shift>> = Map() }

pub fn InForce.by(self, question: Size, marker: Str) -> Shift {
  of_question = @shifts.get(question) else return 0
  of_question.get(marker) else 0
}

pub fn InForce.with_latest(self, made: Adjustment) -> InForce {
  // It replaces the one before for its marker and question, and no other.
  claim every question: Size {
    every marker: Text {
      result.by(question, marker)
        == if question == made.question and marker == made.marker {
          made.by
        } else {
          @by(question, marker)
        }
    }
  }

  var shifts = copy @shifts
  shifts.get_or_insert(made.question, Map())[made.marker] = made.by
  InForce { shifts }
}
