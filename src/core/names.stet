// The names and numbers that the developer chooses. Each is checked once, as it's read.

const punctuation = ascii_set("-_.")

// A name can go in a path as it is. It begins with a letter or a digit, which rules out "..".
fn is_name(text: Str) -> Bool {
  first = text.bytes.first() else return false
  text.size <= 100
    and (first.is_letter() or first.is_digit())
    and text.bytes.all(byte => byte.is_letter() or byte.is_digit() or punctuation.has(byte))
}

pub type Name = Text
  where is_name(it), "must be 1 to 100 letters, digits, - _ or ., starting with a letter or a digit"

pub type Plan = Text
  where is_name(it), "must be 1 to 100 letters, digits, - _ or ., starting with a letter or a digit"

pub type Group = Int where it >= 0

// The router refuses "." and ".." between these too, as some proxies take them for a slash.
const path_separators = ascii_set(`\;`)

// An id has to be usable as one segment of a path, or the app could never ask about its user.
fn is_user_id(text: Str) -> Bool {
  1 <= text.size <= 255
    and text.split_in(path_separators).all(piece => piece != "." and piece != "..")
    and text.bytes.all(byte => byte >= ' ' and byte != '/' and byte != 0x7f)
}

pub type UserId = Text
  where is_user_id(it), "must be 1 to 255 bytes that fit in one segment of a path"

expect not ["", ".", "..", "a/b", "a\n", "a".repeat(256)].any(text => is_user_id(text))
expect ["pro", "Team-2027_b.1", "7", "a".repeat(100)].all(text => is_name(text))
expect not ["", "..", "-a", "a b", "a/b", "é", "a".repeat(101)].any(text => is_name(text))
