// A result in the words that a coach sees on every screen.
import ./state { State }

// `first` and `second` are its players' ids. Unless it was even, the first was the stronger.
pub fn result_summary(db: State, first: Str, second: Str, is_even: Bool) -> Text {
  relation = if is_even { "even with" } else { "stronger than" }
  "{db.player(first).label()} was {relation} {db.player(second).label()}"
}
