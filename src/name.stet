// A player's name: as they typed it, as others are shown it, and whether they may choose it.
import unicode

// A form shows the message that follows the `where`.
pub type UserName = Text
  where not it.is_blank() and it.char_count() <= 100, "Enter a name of up to 100 characters."

// Anyone can choose their name, and it's put in the club's sentences and mail. So it has to be
// visible, and mustn't move the words around it.
pub type ShownName = UserName
  where it.chars.list().any(is_visible)
    and not it.chars.list().any(c => breaks_line(c) or sets_direction(c))

const unnamed: ShownName = "Unnamed player"

// This tidies a name instead of refusing it, since one that's pasted in often has hidden marks.
pub fn shown_name(typed: UserName) -> ShownName {
  // Otherwise one name could take down every screen that lists the players.
  claim never panics
  claim terminates

  var line = ""
  for c in typed.chars {
    if breaks_line(c) { line.push(' ') } else if not sets_direction(c) { line.push_char(c) }
  }

  ShownName.of(unicode.words(line).join(" ")) else unnamed
}

// The last is the blank cell of Braille.
fn is_visible(c: Char) -> Bool {
  not c.is_space() and not unicode.is_default_ignorable(c) and c != '\u{2800}'
}

fn breaks_line(c: Char) -> Bool {
  unicode.category(c) is :control | :line_separator | :paragraph_separator
}

fn sets_direction(c: Char) -> Bool { c is '\u{202a}'..='\u{202e}' | '\u{2066}'..='\u{2069}' }

// ## Choosing a name

pub const head_coach_name: ShownName = "Head coach"

// Why nobody may choose this name, whoever else is at the club.
pub fn objection_to(name: ShownName) -> Literal? {
  if are_same(name, head_coach_name) {
    return "That name is kept for the head coach. Choose another."
  }

  if is_like_an_address(name) {
    return "A name can't have a slash, or a dot followed directly by two letters."
  }

  none
}

fn is_like_an_address(name: ShownName) -> Bool {
  // An accent or a vowel sign is part of the letter before it.
  seen = as_seen(name, "").chars.list().filter(c => unicode.mark_category(c) is none)
  for at, c in seen {
    if c == '.' and at + 2 < seen.size and seen[at + 1..at + 3].all(unicode.is_letter) {
      return true
    }
  }

  seen.has('/')
}

pub fn are_same(one: ShownName, other: ShownName) -> Bool {
  (first, second) = (NameKeys(one), NameKeys(other))
  first.spaced == second.spaced or first.closed == second.closed
}

// A filler looks like a space in some fonts and like nothing in others, so a name is read both
// ways.
pub data NameKeys { spaced: Text, closed: Text }

pub fn NameKeys.new(name: ShownName) -> NameKeys {
  // Every saved name is indexed by these, so otherwise one could keep the server from starting.
  claim never panics
  claim terminates

  NameKeys {
    spaced: unicode.name_key(as_seen(name, " ")),
    closed: unicode.name_key(as_seen(name, "")),
  }
}

// The name without its invisible characters, and with `filler` in place of each filler.
fn as_seen(name: ShownName, filler: Str) -> Text {
  var seen = ""
  for c in name.chars {
    if is_filler(c) { seen.add(filler) } else if not has_no_width(c) { seen.push_char(c) }
  }

  unicode.words(seen).join(" ")
}

// Hangul's four, and the blank cell of Braille.
fn is_filler(c: Char) -> Bool {
  c is '\u{115f}' | '\u{1160}' | '\u{3164}' | '\u{ffa0}' | '\u{2800}'
}

// Browsers don't draw the marks for annotations and embedded objects either.
fn has_no_width(c: Char) -> Bool {
  unicode.is_default_ignorable(c) or c is '\u{fff9}'..='\u{fffc}'
}
