// An extension's name.

// A name is printed as one word of a line, so it can't hold a space or pass for a `key=value`.
pub type Name = Text where is_name(it)

const max_name_size = 32

fn is_name(text: Str) -> Bool {
  1 <= text.size <= max_name_size
    and text.bytes.all(byte => byte is 'a'..='z' | '0'..='9' | '-' | '_')
}

expect Name.of("front-desk_2") is not none
expect Name.of(each("", "Ann", "a b", "a=b", "é", "a".repeat(33))) is none
