// Two players, by their ids.
pub data Pair { one: Text, other: Text }

// Two pairs of the same players are only equal if they're in the same order, as these always are.
pub inline fn Pair.in_id_order(one: Str, other: Str) -> Pair {
  claim result.one <= result.other

  if one < other { Pair { one, other } } else { Pair { one: other, other: one } }
}
