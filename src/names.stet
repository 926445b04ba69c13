// The names of nurses, shifts and skills.

const name_bytes = ascii_set_where(c => c is 'a'..='z' | '0'..='9' | '-' | '_' | '.')

// A name is one word of the protocol. It has no capitals, so each person has only one spelling.
pub type Name = Text
  where is_name(it), "must be 1 to 32 lower-case letters, digits, dots, dashes or underscores"

fn is_name(text: Str) -> Bool {
  1 <= text.size <= 32 and text.bytes.all(byte => name_bytes.has(byte))
}

expect is_name("mon-night.2") and is_name("a".repeat(32))
expect not is_name(each("", "Ann", "ann lee", "ann\n")) and not is_name("a".repeat(33))
