fn on_day(day: Int, first: Str, second: Str) -> Result {
  Result {
    hit_id: "day {day}",
    first,
    second,
    is_even: false,
    played_at: Moment.epoch() + 24h * day,
  }
}

test "only a pair's latest result is kept, whichever of them comes first in it" {
  results = [
    on_day(2, "ann", "bo"), on_day(9, "bo", "ann"), on_day(1, "ann", "cy"), on_day(5, "ann", "bo"),
  ]
  expect latest_by_pair(results).values().map(kept => kept.hit_id) == ["day 9", "day 1"]
  expect latest_by_pair([]).size == 0
}

test "a pair whose hits began together has one result, and none once that's set aside" {
  tied = [on_day(3, "ann", "bo"), Result { ..on_day(3, "bo", "ann"), hit_id: "sent later" }]
  expect in_use(tied, Set()) == [tied[1]]
  expect in_use(tied, Set.of([tied[1].hit_id])).is_empty()
}
