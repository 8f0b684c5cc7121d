// An earlier release saved an introduction as Arranged without its hit.
import server/backend { fake_user }
import server/saved_state { fake_tx }
import ./hit { Hit, Plan, Status }
import ./introduction { Introduction }
import ./invitations
import ./outcome { arranged_hit, outcome_of }
import ./result { Result }
import ./state { Player, State, empty_club }

const start = Moment.epoch()

fn club_of_three() -> State {
  var db = empty_club()
  for name in ["Ann", "Ben", "Cy"] { db.players.insert(name, Player(name)) }
  db
}

test "an old introduction has the result of the first hit that its pair accepted after it" {
  var db = club_of_three()
  made = Introduction { one: "Ann", other: "Ben", coach: "Cy", at: start, saved_as: :arranged }
  db.introductions.insert("2", made)

  // All were sent in its millisecond. The last was recorded afterward, so it's the first to begin.
  for (id, host, guest, status, starts) in [
    ("1", "Ann", "Ben", Status.accepted, start - 24h),
    ("3", "Ann", "Cy", Status.accepted, start + 1h),
    ("4", "Ann", "Ben", Status.declined, start + 1h),
    ("5", "Ben", "Ann", Status.accepted, start + 1h),
    ("6", "Ann", "Ben", Status.accepted, start + 25h),
    ("7", "Ann", "Ben", Status.accepted, start - 48h),
  ] {
    db.hits.insert(id, Hit { host, guest, plan: Plan { starts }, sent_at: start, status })
    if status is not :accepted { continue }
    db.results.insert(id, Result {
      hit_id: id,
      first: "Ann",
      second: if host == "Ann" { guest } else { host },
      is_even: id != "5",
      played_at: starts,
    })
  }

  (hit_id, hit) = arranged_hit(db, "2", made) else panic("it has no hit")
  expect outcome_of(db, start + 48h, hit_id, hit) == :agreed("Ann was stronger than Ben")
}

// Who does something, and to whom.
table Turn   | who: Str | whom: Str {
  ann_to_ben | "Ann"    | "Ben"
  ben_to_ann | "Ben"    | "Ann"
  ann_to_cy  | "Ann"    | "Cy"
  cy_to_ann  | "Cy"     | "Ann"
}

type Act = introduce | invite | record | accept | decline | withdraw | call_off

// An answer is to the pair's latest invitation.
fn take_turn(edit db: State, turn: Turn, act: Act, now: Moment) {
  (who, whom, user) = (turn.who, turn.whom, fake_user(turn.who))
  var tx = fake_tx(who, now)
  id = db.hits
      .all_with_key(it => it.player, who)
      .to_list()
      .last_where(((_, hit)) => hit.has_player(whom))?.0
    else ""
  match act {
    :introduce => {
      if db.has_hit_planned(who, whom, now) or db.open_introduction("Ann", now) is not none {
        return
      }

      db.introductions.insert(tx.new_id(), Introduction {
        one: who,
        other: whom,
        coach: "Cy",
        at: now,
      })
    }
    :invite => _ = invitations.send(user, edit db, edit tx, whom, Plan { starts: now + 140h })
    :record => _ = invitations.record(user, edit db, edit tx, whom, Plan { starts: now - 140h })
    :accept => invitations.accept(user, edit db, edit tx, id)
    :decline => invitations.decline(user, edit db, edit tx, id)
    :withdraw => invitations.withdraw(user, edit db, edit tx, id)
    :call_off => invitations.call_off(user, edit db, edit tx, id)
  }
}

test "an old introduction's hit is the one that would be saved today" (turns: [(Turn, Act); 150]) {
  var db = club_of_three()
  for number, (turn, act) in turns {
    take_turn(edit db, turn, act, start + 7h * number) catch _ { continue }  // It was refused.
  }

  for (id, made) in db.introductions.all().to_list() {
    expect arranged_hit(db, id, Introduction { ..made, hit_id: none })?.0 == made.hit_id
  }
}
