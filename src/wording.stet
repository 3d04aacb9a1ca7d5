// What people type into an alert. The limits leave out whatever mail couldn't carry unchanged.
import unicode

// Mail turns a control character in a subject into a space, and drops the spaces at its ends.
fn is_one_line(text: Str) -> Bool {
  unicode.trim(text) == text and not text.chars.any(char => char.is_unsafe_to_print())
}

pub type Area = Text
  where 1 <= it.char_count() <= 100 and is_one_line(it),
    "must be one line of 1 to 100 characters, with no space at either end"
