// The name of a shot, an element or a department. It can go in a path as it is.
pub type Name = Text
  where is_name(it),
    "must be 1 to 100 letters, digits, '_', '-' or '.', and begin with a letter or a digit"

fn is_name(text: Str) -> Bool {
  first = text.get(0) else return false
  text.size <= 100
    and (first.is_letter() or first.is_digit())
    and text.bytes.all(byte => byte.is_letter() or byte.is_digit() or byte is '_' | '-' | '.')
}

expect ["sq010_0040", "3d", "bg-plate.v2", "a".repeat(100)].all(is_name)
expect not ["", "..", "a b", "a/b", "é", "a".repeat(101)].any(is_name)
