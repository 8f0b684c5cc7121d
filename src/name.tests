import unicode

test "real names are shown as they were typed" {
  // The Persian one needs its zero-width non-joiner.
  name = each("Ann Lee", "Zoë O'Neil-Ruiz", "李娜", "דוד לוי", "علی\u{200c}رضا", "Bo 🎾", "2")
  expect shown_name(name) == name
}

table Piece       | text: Str {
  letter          | "a"
  space           | " "
  wide_space      | "\u{3000}"
  line_feed       | "\n"
  carriage_return | "\r"
  next_line       | "\u{85}"
  paragraph       | "\u{2029}"
  nul             | "\u{0}"
  override        | "\u{202e}"
  isolate         | "\u{2067}"
  filler          | "\u{3164}"
}

test "any name is shown on one line, with its letters and in no forced direction" (
  pieces: List<Piece>,
  rest: Text,
) {
  typed = UserName.of(pieces.map(piece => piece.text).join("") + rest) else return
  shown = shown_name(typed)
  expect not shown.has_controls() and not shown.contains("  ") and shown == unicode.trim(shown)
  expect [Piece.paragraph, :override, :isolate].all(piece => not shown.contains(piece.text))
  if typed.has('a') {
    expect shown.bytes.count(c => c == 'a') == typed.bytes.count(c => c == 'a')
  } else if rest.is_empty() {
    expect shown == "Unnamed player"
  }
}
