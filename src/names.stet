// The name that a manager gives a car or a charger, such as a number plate or a bay.

const name_characters = ascii_set_where(c => c is 'a'..='z' | 'A'..='Z' | '0'..='9' | '-' | '_')

pub type Name = Text
  where 1 <= it.size <= 40 and it.bytes.all(c => name_characters.has(c)),
    "must be 1 to 40 letters, digits, hyphens or underscores"
