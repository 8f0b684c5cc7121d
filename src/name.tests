import unicode

test "real names are shown as they were typed" {
  // The Persian one needs its zero-width non-joiner.
  name = each("Ann Lee", "Zoë O'Neil-Ruiz", "李娜", "דוד לוי", "علی\u{200c}رضا", "Bo 🎾", "2")
  expect shown_name(name) == name
}

table Piece       | text: Str {
  letter          | "a"
  space           | " "
  wide_space      | "\u{3000}"
  line_feed       | "\n"
  carriage_return | "\r"
  next_line       | "\u{85}"
  paragraph       | "\u{2029}"
  nul             | "\u{0}"
  override        | "\u{202e}"
  isolate         | "\u{2067}"
  filler          | "\u{3164}"
}

test "any name is shown on one line, with its letters and in no forced direction" (
  pieces: List<Piece>,
  rest: Text,
) {
  typed = UserName.of(pieces.map(piece => piece.text).join("") + rest) else return
  shown = shown_name(typed)
  expect shown_name(shown) == shown  // Otherwise saving a profile would count as a new name.
  expect not shown.has_controls() and not shown.contains("  ") and shown == unicode.trim(shown)
  expect [Piece.paragraph, :override, :isolate].all(piece => not shown.contains(piece.text))
  if typed.has('a') {
    expect shown.bytes.count(c => c == 'a') == typed.bytes.count(c => c == 'a')
  } else if rest.is_empty() {
    expect shown == "Unnamed player"
  }
}

test "the head coach's name is refused, and so is one like a web address" {
  refused = each(
    "head coach",
    " HEAD\u{a0} co\u{200b}ach",
    "Head\u{3164}coach",
    "example.com",
    "St.John",
    "http://10.0.0.1",
    "a.bc",
    "example.\u{200b}c\u{ad}om",
    "пример.рф",
    "उदाहरण.भारत",
  )
  expect objection_to(shown_name(refused)) is not none
}

test "initials, titles and accents are allowed in a name" {
  allowed =
    each("J.R. Smith", "Mia St. John", "Zoë O'Neil-Park", "Ann Jr.", "A.J", "J.ß", "Head coach 2")
  expect objection_to(shown_name(allowed)) is none
}

table Hidden    | text: Str {
  no_width      | "\u{200b}"
  joiner        | "\u{200d}"
  soft_hyphen   | "\u{ad}"
  word_joiner   | "\u{2060}"
  right_to_left | "\u{202e}"
  variation     | "\u{fe0f}"
  tag           | "\u{e0041}"
  object        | "\u{fffc}"
  hangul_filler | "\u{3164}"
  braille_blank | "\u{2800}"
}

test "neither case nor invisible characters make a name another" (edits: List<(u8, Hidden?)>) {
  var letters: List<Text> = ["", "z", "o", "e", "\u{308}", " ", " ", "l", "e", "e", " "]
  for (place, hidden) in edits[..min(edits.size, 80)] {
    edit letter = letters[place % letters.size]
    letter = if hidden is some(it) { letter + it.text } else { unicode.upper(letter) }
  }

  disguised = shown_name(letters.join(""))
  expect are_same(disguised, "Zoë Lee") and are_same("Zoë Lee", disguised)
  expect not are_same(disguised, each("Zoe Lee", "ZoëLee", "Zoë Lee Jr"))
}

test "a byte order mark is shown as a space, so it's judged as one" {
  expect shown_name("An\u{feff}n Lee") == "An n Lee"
  expect are_same(shown_name("\u{feff}Ann\u{feff}Lee"), "Ann Lee")
}
