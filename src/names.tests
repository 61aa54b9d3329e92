// Characters that leave no mark on a page.
table Unseen       | text: Str {
  space            | " "
  no_break_space   | "\u{a0}"
  soft_hyphen      | "\u{ad}"
  zero_width_space | "\u{200b}"
  non_joiner       | "\u{200c}"
  word_joiner      | "\u{2060}"
  blank_braille    | "\u{2800}"
  hangul_filler    | "\u{3164}"
  selector         | "\u{fe0f}"
  byte_order_mark  | "\u{feff}"
  tag              | "\u{e0041}"
}

type Padding = List<Unseen> where it.size <= 20

fn spelled(padding: [Unseen]) -> Text { padding.map(unseen => unseen.text).join("") }

test "a name has something to see, with no space at either end of that" (padding: Padding) {
  has_space = padding.any(unseen => unseen is :space | :no_break_space)
  expect not is_name(spelled(padding))
  expect is_name(spelled(padding) + "Ada") == not has_space
  expect is_name("Ada" + spelled(padding)) == not has_space
}

// Persian, Malayalam and Japanese need invisible characters to spell some names.
expect is_name(each("علی\u{200c}رضا", "രാമന്\u{200d}", "渡邊\u{e0100}", "山田\u{3000}太郎"))
