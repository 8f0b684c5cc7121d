// Two players, by their ids.
pub data Pair { one: Text, other: Text }

// Two pairs of the same players are only equal if they're in the same order, as these always are.
pub fn Pair.in_id_order(one: Str, other: Str) -> Pair {
  if one < other { Pair { one, other } } else { Pair { one: other, other: one } }
}
