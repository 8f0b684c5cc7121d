// The parts of the week in which someone may usually be free to play.
pub table PlayTime   | label: Str {
  weekday_mornings   | "Weekday mornings"
  weekday_afternoons | "Weekday afternoons"
  weekday_evenings   | "Weekday evenings"
  saturdays          | "Saturdays"
  sundays            | "Sundays"
}

// The times that two players both have, in the order of the first's.
pub fn shared_times(one: [PlayTime], other: [PlayTime]) -> List<PlayTime> {
  one.filter(time => other.has(time))
}

// This makes no list, since a round asks it of every two players.
pub inline fn share_a_time(one: [PlayTime], other: [PlayTime]) -> Bool {
  claim result == not shared_times(one, other).is_empty()

  one.any(time => other.has(time))
}
