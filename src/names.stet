// The names that operators give to hosts, guests, models, leaves, features and limits.

// A name is safe as it is in a path or a file's name. It has no colon or space, so that those can
// separate names.
pub type Name = Text
  where is_name(it),
    "must be 1 to 64 letters, digits, dots, dashes or underscores, starting with a letter or a digit"

fn is_name(text: Str) -> Bool {
  first = text.bytes.first() else return false
  text.size <= 64
    and (first.is_letter() or first.is_digit())
    and text.bytes.all(byte => byte.is_letter() or byte.is_digit() or byte is '.' | '-' | '_')
}

expect is_name(each("7.0.ebx", "rack-1_a", "a".repeat(64)))
expect not is_name(each("", "..", "-a", "a:1", "a b", "a/b", "é", "a".repeat(65)))

// The start of an unknown name, for an error to repeat. The whole could be as long as the request.
pub fn shortened(name: Str) -> Text {
  var rest = name
  for _ in 0..64 { _ = rest.next_char() }
  name.first_bytes(name.size - rest.size)
}
