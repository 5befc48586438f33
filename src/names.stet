// The kinds of text that name things.

const code_characters = ascii_set_where(c => c is 'a'..='z' | 'A'..='Z' | '0'..='9' | '-' | '_')

// A question's label or a student's roll number. Either can go in a URL as it is.
pub type Code = Text
  where 1 <= it.size <= 64 and it.bytes.all(c => code_characters.has(c)),
    "must be 1 to 64 letters, digits, hyphens or underscores"

pub type Name = Text
  where not it.is_blank() and it.size <= 400, "must be 1 to 400 bytes, and not blank"
