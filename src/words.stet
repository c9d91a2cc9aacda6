// Outside text that is safe to put in a reply, since it can't start a line of its own.

pub type Word = Text where is_word(it), "must be 1 to 32 lower-case letters, digits and hyphens"
pub type Line = Text where is_line(it), "must be one line of text, of up to 500 bytes"

fn is_word(text: Str) -> Bool {
  1 <= text.size <= 32 and text.bytes.all(c => c is 'a'..='z' | '0'..='9' | '-')
}

fn is_line(text: Str) -> Bool {
  text.size <= 500 and not text.is_blank() and not text.chars.any(c => c.is_unsafe_to_print())
}

expect Line.of("Zoë O'Neill, 4 Rue d'Été") is not none

test "a line can't hold a line break or a terminal's escape" {
  expect Line.of(each("a\nOK", "a\rOK", "a\u{1b}[2J", "a\u{2028}b", " ", "a".repeat(501))) is none
}
