// A player's name, as they typed it and as others are shown it.
import unicode

// A form shows the message that follows the `where`.
pub type UserName = Text
  where not it.is_blank() and it.char_count() <= 100, "Enter a name of up to 100 characters."

// Anyone can choose their name, and it's put in the club's sentences and mail. So it has to be
// visible, and mustn't move the words around it.
pub type ShownName = UserName
  where it.chars.list().any(is_visible)
    and not it.chars.list().any(c => breaks_line(c) or sets_direction(c))

const unnamed: ShownName = "Unnamed player"

// This tidies a name instead of refusing it, since one that's pasted in often has hidden marks.
pub fn shown_name(typed: UserName) -> ShownName {
  // Otherwise one name could take down every screen that lists the players.
  claim never panics
  claim terminates

  var line = ""
  for c in typed.chars {
    if breaks_line(c) { line.push(' ') } else if not sets_direction(c) { line.push_char(c) }
  }

  ShownName.of(unicode.words(line).join(" ")) else unnamed
}

// The last is the blank cell of Braille.
fn is_visible(c: Char) -> Bool {
  not c.is_space() and not unicode.is_default_ignorable(c) and c != '\u{2800}'
}

fn breaks_line(c: Char) -> Bool {
  unicode.category(c) is :control | :line_separator | :paragraph_separator
}

fn sets_direction(c: Char) -> Bool { c is '\u{202a}'..='\u{202e}' | '\u{2066}'..='\u{2069}' }
