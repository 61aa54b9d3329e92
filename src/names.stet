// The name of an election, a contest or a candidate, as it's printed on the ballot.
import csv
import unicode

// Any name that may be in the database. An older build asked no more than this.
pub type SavedName = Text
  where is_name(it), "must be 1 to 200 printable characters, with no space at either end"

// Any name that may be saved now.
pub type Name = SavedName
  where survives_download(it),
    "would be altered in a download, since a spreadsheet could run it as a formula. Look for =, +, - or @ at its start, or just after a comma or a semicolon"

fn is_name(text: Str) -> Bool {
  if text.char_count() > 200 { return false }
  seen = visible(text)
  not seen.is_empty()
    and unicode.trim(seen) == seen
    and text.char_list().all(char => not char.is_unsafe_to_print())
}

// Every download is written on one of these, which puts a ' before whatever could run as a formula.
pub fn new_sheet() -> csv.Writer { csv.Writer.for_people(',') }

fn survives_download(text: Str) -> Bool {
  var sheet = new_sheet()

  // At the very start of a file, U+FEFF would be read as a byte-order mark.
  sheet.write_row(["name"])
  sheet.write_row([text])
  rows = csv.rows(sheet.take_text(), ',') catch _ { return false }
  rows.size == 2 and rows[1].size == 1 and rows[1][0] == text
}

// Leaves out invisible characters. A name keeps them, since some scripts need them for spelling.
fn visible(text: Str) -> Text {
  var seen = ""
  for char in text.chars {
    // U+2800 is a Braille cell with no dots.
    if not unicode.is_default_ignorable(char) and char != '\u{2800}' { seen.push_char(char) }
  }

  seen
}

// Two names have the same key if they differ only in case, spacing, invisible characters or how
// their accents are encoded.
pub fn key(name: Str) -> Text { unicode.name_key(unicode.words(visible(name)).join(" ")) }

pub fn is_among(name: Str, taken: [Text]) -> Bool {
  wanted = key(name)
  taken.any(other => key(other) == wanted)
}

expect is_name("José O'Neill-Nguyễn, Jr.")
expect not is_name(each("", " ", "Ada ", "Ada\nLovelace", "Ada\u{202e}", "x".repeat(201)))
