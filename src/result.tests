fn on_day(day: Int, first: Str, second: Str) -> Result {
  Result {
    hit_id: "day {day}",
    first,
    second,
    is_even: false,
    played_at: Moment.epoch() + 24h * day,
  }
}

test "only a pair's latest result is kept, whichever of them comes first in it" {
  results = [
    on_day(2, "ann", "bo"), on_day(9, "bo", "ann"), on_day(1, "ann", "cy"), on_day(5, "ann", "bo"),
  ]
  expect latest_by_pair(results).values().map(kept => kept.hit_id) == ["day 9", "day 1"]
  expect latest_by_pair([]).size == 0
}
