// The parts of the week in which someone may usually be free to play.
pub table PlayTime   | label: Str {
  weekday_mornings   | "Weekday mornings"
  weekday_afternoons | "Weekday afternoons"
  weekday_evenings   | "Weekday evenings"
  saturdays          | "Saturdays"
  sundays            | "Sundays"
}
