// The checks behind `State.rules`, in the same order. Each compares the State before a change with
// the one after it. They spell out who plays and when, so that a slip in one of Hit's helpers would
// break a rule.
part of state

// ## Players

fn changes_own_player(before: State, after: State, tx: saved_state.Tx) -> Bool {
  tx.role >= Role.coach.rank()
    or after.players.all_changes(before.players, (id, _, _) => id == tx.user_id)
}

// Hits and results refer to these rows, so each screen that showed one would then fail.
fn removes_no_player(before: State, after: State) -> Bool {
  after.players.all_changes(before.players, (_, _, row) => row is not none)
}

// A name that's already saved isn't judged, so its owner can still change their other details.
fn chooses_free_names(before: State, after: State, tx: saved_state.Tx) -> Bool {
  after.players.all_changes(before.players, (id, old_row, new_row) => {
    player = new_row else return true
    name = player.name()

    // Only at start-up is someone an admin as they add their own row.
    is_start_up = old_row is none and id == tx.user_id and tx.role >= Role.admin.rank()
    old_row?.name() == name
      or (is_start_up and player.typed_name == head_coach_name)
      or (objection_to(name) is none and not after.is_name_taken(tx.members, id, name))
  })
}

// ## Hits

fn invites_in_own_name(before: State, after: State, user_id: Str) -> Bool {
  after.hits.all_changes(before.hits, (_, old_hit, new_hit) => {
    old_hit is not none
      or (new_hit is some(sent) and sent.host == user_id and sent.status is :invited)
  })
}

// This only judges a new hit, so one that an earlier release sent too soon can still be withdrawn.
fn waits_for_guests_to_join(before: State, after: State, accounts: members.Members) -> Bool {
  after.hits.all_changes(before.hits, (_, old_hit, new_hit) => {
    (none, some(sent)) = (old_hit, new_hit) else return true
    accounts.get(sent.guest)?.invited != true
  })
}

fn keeps_plans(before: State, after: State) -> Bool {
  after.hits.all_changes(before.hits, (_, old_hit, new_hit) => {
    was = old_hit else return true
    new_hit is some(now) and now == Hit { ..was, status: now.status }
  })
}

fn takes_own_steps(before: State, after: State, user_id: Str) -> Bool {
  after.hits.all_changes(before.hits, (id, old_hit, new_hit) => {
    (some(was), some(now)) = (old_hit, new_hit) else return true
    match (was.status, now.status) {
      (:invited, :accepted) | (:invited, :declined) => user_id == was.guest
      (:invited, :withdrawn) => user_id == was.host
      (:accepted, :called_off) =>
        (user_id == was.host or user_id == was.guest) and not after.impressions.has((id, user_id))
      else => was.status == now.status
    }
  })
}

// Otherwise a pair could enter one hit twice, and answer again after seeing both answers. Hits that
// were accepted before there was this rule may be closer, so it only judges one that has changed.
fn spaces_hits_out(before: State, after: State) -> Bool {
  after.hits.all_changes(before.hits, (id, _, new_hit) => {
    booked = new_hit else return true
    booked.status is not :accepted
      or after.hits
        .all_with_key(it => it.player, booked.guest)
        .to_list()
        .all(((other_id, other)) => {
          other_id == id
            or other.status is not :accepted
            or other.plan.starts - booked.plan.starts >= 6h
            or booked.plan.starts - other.plan.starts >= 6h
            or (other.host != booked.host and other.guest != booked.host)
        })
  })
}

// ## Impressions and results

fn speaks_for_self(before: State, after: State, user_id: Str, now: Moment) -> Bool {
  after.impressions.all_changes(before.impressions, ((hit_id, player), _, new_row) => {
    given = new_row else return true
    player == user_id
      and given.owner == user_id
      and before.hits.get(hit_id) is some(played)
      and (user_id == played.host or user_id == played.guest)
      and played.status is :accepted
      and played.plan.starts <= now
  })
}

fn changes_no_impression(before: State, after: State) -> Bool {
  after.impressions.all_old_rows(before.impressions, _ => false)
}

// This can be broken from either side, by saving an impression or by changing a result.
fn results_match_impressions(before: State, after: State) -> Bool {
  after.impressions.all_changes(
    before.impressions,
    ((hit_id, _), _, _) => has_right_result(after, hit_id),
  ) and after.results.all_changes(before.results, (hit_id, _, _) => has_right_result(after, hit_id))
}

fn has_right_result(club: State, hit_id: Str) -> Bool {
  played = club.hits.get(hit_id) else return false
  club.results.get(hit_id) == agreed_result(
    hit_id,
    played,
    unsealed(club, hit_id, played.host),
    unsealed(club, hit_id, played.guest),
  )
}

fn unsealed(club: State, hit_id: Str, player: Str) -> Impression? {
  sealed = try club.impressions.get((hit_id, player))
  sealed.read(private_rows.read_as(sealed.owner))
}

// ## Setting results aside

fn sets_aside_as_coach(before: State, after: State, tx: saved_state.Tx) -> Bool {
  tx.role >= Role.coach.rank()
    or after.set_asides.all_changes(before.set_asides, (_, _, _) => false)
}

fn sets_aside_in_own_name(before: State, after: State, tx: saved_state.Tx) -> Bool {
  after.set_asides.all_changes(before.set_asides, (_, _, row) => {
    row is none or row == SetAside { coach: tx.user_id, at: tx.now }
  })
}

fn sets_aside_contradicted(before: State, after: State) -> Bool {
  after.set_asides.all_changes(before.set_asides, (id, _, row) => {
    row is none or before.is_contradicted(id)
  })
}

// ## Introductions

// This counts one that has lapsed until that's saved, so it holds whatever the clock does.
fn opens_one_each(before: State, after: State) -> Bool {
  after.introductions.all_changes(before.introductions, (id, _, new_row) => {
    made = new_row else return true
    made.saved_as is not :open
      or (is_only_open_one(after, made.one, id) and is_only_open_one(after, made.other, id))
  })
}

fn is_only_open_one(club: State, player: Str, id: Str) -> Bool {
  saved_as_open(club, player).all(((other_id, _)) => other_id == id)
}

fn introduces_as_coach(before: State, after: State, tx: saved_state.Tx) -> Bool {
  after.introductions.all_changes(before.introductions, (_, old_row, new_row) => {
    (none, some(made)) = (old_row, new_row) else return true
    tx.role >= Role.coach.rank()
      and made.coach == tx.user_id
      and made.at == tx.now
      and made.saved_as is :open
  })
}

fn introduces_free_players(before: State, after: State, tx: saved_state.Tx) -> Bool {
  after.introductions.all_changes(before.introductions, (_, old_row, new_row) => {
    (none, some(made)) = (old_row, new_row) else return true
    takes_invitations(after, tx.members, made.one)
      and takes_invitations(after, tx.members, made.other)
      and not after.has_hit_planned(made.one, made.other, tx.now)
  })
}

fn takes_invitations(club: State, accounts: members.Members, id: Str) -> Bool {
  club.players.get(id) is some(player)
    and not player.has_left
    and player.is_available
    and accounts.get(id)?.invited != true
}

// The bands are worked out from the results and set-asides alone.
fn introduces_and_no_more(before: State, after: State) -> Bool {
  after.introductions.all_changes(before.introductions, (_, old_row, _) => {
    after.results.all_changes(before.results, (_, _, _) => false)
      and after.set_asides.all_changes(before.set_asides, (_, _, _) => false)
      and after.hits.all_changes(before.hits, (_, old_hit, new_hit) => {
        // An introduction ends in the change that accepts its hit.
        (some(was), some(booked)) = (old_row, new_hit) else return false
        was.is_between(booked.host, booked.guest)
          and old_hit?.status == :invited
          and booked.status is :accepted
      })
  })
}

fn ends_for_a_reason(before: State, after: State, tx: saved_state.Tx) -> Bool {
  after.introductions.all_changes(before.introductions, (_, old_row, new_row) => {
    was = old_row else return true
    made = new_row else return false
    was.saved_as is :open
      and made == Introduction { ..was, saved_as: made.saved_as, hit_id: made.hit_id }
      and (made.saved_as is :lapsed) == (tx.now - was.at >= 24h * 14)
      and match made.saved_as {
        :open | :lapsed => true
        :arranged => accepts_its_hit(before, after, made)
        :passed => tx.user_id == was.one or tx.user_id == was.other
        :withdrawn => tx.role >= Role.coach.rank()
      }
  })
}

fn accepts_its_hit(before: State, after: State, made: Introduction) -> Bool {
  made.hit_id is some(id)
    and after.hits.get(id) is some(hit)
    and made.is_between(hit.host, hit.guest)
    and hit.status is :accepted
    and before.hits.get(id)?.status == :invited
}

fn ends_when_due(before: State, after: State) -> Bool {
  after.players.all_changes(before.players, (id, old_row, new_row) => {
    (some(was), some(now)) = (old_row, new_row) else return true
    has_stopped = (now.has_left and not was.has_left) or (was.is_available and not now.is_available)
    not has_stopped or saved_as_open(after, id).is_empty()
  })
    and after.hits.all_changes(before.hits, (_, _, new_hit) => {
      booked = new_hit else return true
      booked.status is not :accepted
        or saved_as_open(after, booked.host)
          .all(((_, made)) => not made.is_between(booked.host, booked.guest))
    })
}

fn saved_as_open(club: State, player: Str) -> List<(Text, Introduction)> {
  club.introductions.all_with_key(it => it.open_to, player).to_list()
}

// ## Reminders

// If one could be removed, its hit could be reminded again.
fn reminds_once(before: State, after: State, tx: saved_state.Tx) -> Bool {
  after.reminders.all_changes(before.reminders, (hit_id, old_row, new_row) => {
    tx.role >= Role.coach.rank()
      and old_row is none
      and new_row == tx.now
      and before.hits.get(hit_id) is some(played)
      and played.status is :accepted
      and played.plan.starts <= tx.now
      and not before.results.has(hit_id)
  })
}

fn reminds_and_no_more(before: State, after: State) -> Bool {
  after.reminders.all_changes(before.reminders, (_, _, _) => {
    after.hits.all_changes(before.hits, (_, _, _) => false)
      and after.impressions.all_changes(before.impressions, (_, _, _) => false)
      and after.results.all_changes(before.results, (_, _, _) => false)
      and after.set_asides.all_changes(before.set_asides, (_, _, _) => false)
      and after.introductions.all_changes(before.introductions, (_, _, _) => false)
  })
}

// ## Mail

fn keeps_news_in_order(before: State, after: State) -> Bool {
  after.unsent.all_changes(before.unsent, (_, old_line, new_line) => {
    (was, now) = (old_line else [], new_line else [])
    (now.size >= was.size and now[..was.size] == was) or now == was[1..]
  })
}
