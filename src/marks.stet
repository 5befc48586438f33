// Marks are exact decimals. Markers give whole and half marks, so the average of two needs a
// second decimal place.

pub type Marks = Decimal(2)

pub const half_mark: Marks = 0.5

// What a marker may give one answer, and what a question may be worth.
pub type Mark = Marks
  where 0 <= it <= 200 and it.units % half_mark.units == 0,
    "must be a whole or half mark from 0 to 200"
