// The name of a contest or a candidate, as it's printed on the ballot.
import unicode

pub type Name = Text
  where is_name(it), "must be 1 to 200 printable characters, with no space at either end"

fn is_name(text: Str) -> Bool {
  1 <= text.char_count() <= 200
    and unicode.trim(text) == text
    and text.char_list().all(char => not char.is_unsafe_to_print())
}

expect is_name("José O'Neill-Nguyễn, Jr.")
expect not is_name(each("", " ", "Ada ", "Ada\nLovelace", "Ada\u{202e}", "x".repeat(201)))
