// What people type into an alert. The limits leave out whatever mail couldn't carry unchanged.
import sql { Row }
import unicode

// Mail turns a control character in a subject into a space, and drops the spaces at its ends.
fn is_one_line(text: Str) -> Bool {
  unicode.trim(text) == text and not text.chars.any(char => char.is_unsafe_to_print())
}

pub type Area = Text
  where 1 <= it.char_count() <= 100 and is_one_line(it),
    "must be one line of 1 to 100 characters, with no space at either end"

pub type Headline = Text
  where 1 <= it.char_count() <= 200 and is_one_line(it),
    "must be one line of 1 to 200 characters, with no space at either end"

// A control character, or a mark that reorders text, could show an approver different words than
// the public gets.
fn is_plain_text(text: Str) -> Bool {
  text.replace("\r\n", "\n").chars.all(char => char is '\n' | '\t' or not char.is_unsafe_to_print())
}

pub type Body = Text
  where it.char_count() <= 10_000 and not unicode.trim(it).is_empty() and is_plain_text(it),
    "must be 1 to 10,000 characters of plain text"

// The words of a stored revision. These types are tested each time that one is loaded, so a new
// rule belongs on the types below, or older alerts could no longer be edited or mailed.
pub data Wording { headline: Headline, area: Area, text: Body }
pub Wording is Row

pub fn can_be_seen(text: Str) -> Bool {
  text.chars.any(char => not char.is_space() and not unicode.is_default_ignorable(char))
}

// A `where` only takes a literal, so the next two repeat this. A test keeps all three the same.
pub const invisible_message: Literal = "must have a character that can be seen"

pub type NewHeadline = Headline where can_be_seen(it), "must have a character that can be seen"
pub type NewBody = Body where can_be_seen(it), "must have a character that can be seen"

// The words of a revision that's about to be added.
pub type NewWording = Wording where can_be_seen(it.headline) and can_be_seen(it.text)
