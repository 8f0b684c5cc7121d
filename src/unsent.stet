// The only ways to the news that has yet to be mailed. Its table is private to this module, since
// it tells who has given an impression. main.stet lists who may read it.
part of state

// Returns whether it's the first in its line.
pub fn State.add_unsent(edit self, line: Line, unsent: Unsent) -> Bool {
  earlier = @unsent.get((line.from, line.to)) else []
  @unsent.put((line.from, line.to), earlier + [unsent])
  earlier.is_empty()
}

pub fn State.first_unsent(self, line: Line) -> Unsent? {
  waiting = try @unsent.get((line.from, line.to))
  waiting.first()
}

// Returns whether any is left in its line.
pub fn State.remove_first_unsent(edit self, line: Line) -> Bool {
  waiting = @unsent.get((line.from, line.to)) else []
  if waiting.size <= 1 {
    @unsent.remove((line.from, line.to))
    return false
  }

  @unsent.put((line.from, line.to), waiting[1..])
  true
}

// Whether each line still begins with all that it had in `before`.
pub spec fn State.extends_lines_of(self, before: State) -> Bool {
  every key: (Text, Text) {
    (was, now) = (before.unsent.row(key) else [], @unsent.row(key) else [])
    now.size >= was.size and now[..was.size] == was
  }
}
