// The only ways to the news that has yet to be mailed. Its table is private to this module, since
// it tells who has given an impression. main.stet lists who may read it.
part of state

// Returns whether it's the first in its line.
pub fn State.add_unsent(edit self, envelope: Envelope, unsent: Unsent) -> Bool {
  earlier = @unsent.get((envelope.from, envelope.to)) else []
  @unsent.put((envelope.from, envelope.to), earlier + [unsent])
  earlier.is_empty()
}

pub fn State.first_unsent(self, envelope: Envelope) -> Unsent? {
  waiting = try @unsent.get((envelope.from, envelope.to))
  waiting.first()
}

// Returns whether any is left in its line.
pub fn State.remove_first_unsent(edit self, envelope: Envelope) -> Bool {
  waiting = @unsent.get((envelope.from, envelope.to)) else []
  if waiting.size <= 1 {
    @unsent.remove((envelope.from, envelope.to))
    return false
  }

  @unsent.put((envelope.from, envelope.to), waiting[1..])
  true
}

// Whether each line still begins with all that it had in `before`.
pub spec fn State.extends_lines_of(self, before: State) -> Bool {
  every key: (Text, Text) {
    (was, now) = (before.unsent.row(key) else [], @unsent.row(key) else [])
    now.size >= was.size and now[..was.size] == was
  }
}
