// Marks are exact decimals. Markers give whole and half marks, so the average of two needs a
// second decimal place.

pub type Marks = Decimal(2)

pub const half_mark: Marks = 0.5

// Claims count in hundredths of a mark, which are a `Marks` value's `units`. They have a half mark
// of their own, so that a slip in `half_mark` can't change both them and the code that they check.
pub const hundredths_per_half = 50

// What a marker may give one answer, and what a question may be worth.
pub type Mark = Marks
  where 0 <= it <= 200 and it.units % half_mark.units == 0,
    "must be a whole or half mark from 0 to 200"

pub fn halves_apart(one: Mark, other: Mark) -> Int { (one - other).abs().units / half_mark.units }
