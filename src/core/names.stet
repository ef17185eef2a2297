// The names and numbers that the developer chooses. Each is checked once, as it's read.

const punctuation = ascii_set("-_.")

// A name can go in a path as it is. It begins with a letter or a digit, which rules out "..".
fn is_name(text: Str) -> Bool {
  first = text.bytes.first() else return false
  text.size <= 100
    and (first.is_letter() or first.is_digit())
    and text.bytes.all(byte => byte.is_letter() or byte.is_digit() or punctuation.has(byte))
}

pub type Plan = Text
  where is_name(it), "must be 1 to 100 letters, digits, - _ or ., starting with a letter or a digit"

pub type Group = Int where it >= 0

expect ["pro", "Team-2027_b.1", "7", "a".repeat(100)].all(text => is_name(text))
expect not ["", "..", "-a", "a b", "a/b", "é", "a".repeat(101)].any(text => is_name(text))
