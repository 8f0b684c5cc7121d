// The tests behind `State.rules`. Each compares the State before a change with the one after it.
part of state

fn invites_in_own_name(before: State, after: State, user_id: Str) -> Bool {
  after.hits.all_changes(before.hits, (_, old_hit, new_hit) => {
    old_hit is not none
      or (new_hit is some(sent) and sent.host == user_id and sent.status is :invited)
  })
}

fn keeps_plans(before: State, after: State) -> Bool {
  after.hits.all_changes(before.hits, (_, old_hit, new_hit) => {
    was = old_hit else return true
    new_hit is some(now) and now == Hit { ..was, status: now.status }
  })
}

fn takes_own_steps(before: State, after: State, user_id: Str) -> Bool {
  after.hits.all_changes(before.hits, (_, old_hit, new_hit) => {
    (some(was), some(now)) = (old_hit, new_hit) else return true
    match (was.status, now.status) {
      (:invited, :accepted) | (:invited, :declined) => user_id == was.guest
      (:invited, :withdrawn) => user_id == was.host
      (:accepted, :called_off) => was.has_player(user_id)
      else => was.status == now.status
    }
  })
}
