// The text that people type into the register.
import unicode

pub type Name = Text where is_filled_in(it, 200), "must have 1 to 200 characters, and not be blank"
pub type Line = Text where is_filled_in(it, 500), "must have 1 to 500 characters, and not be blank"

fn is_filled_in(text: Str, most: Int) -> Bool {
  text.char_count() <= most and not unicode.trim(text).is_empty()
}

expect Name.of("BM 7") is not none and Name.of("é".repeat(200)) is not none
expect Name.of(each("", " \t", "a".repeat(201))) is none
