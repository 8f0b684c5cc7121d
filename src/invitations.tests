import tasks
import server/backend
import server/saved_state
import server/scenarios { anonymous, kill, start, wait }
import ../share/impression { Impression }
import ./club { booked, change_profile, head_coach, invitation_to, member, record_of }
import ./hits
import ./impressions
import ./main { play }
import ./partners
import ./state { Player, empty_club }

with scenarios

test "an invitation is answered by its guest, or withdrawn by its host" {
  play(() => {
    (ann, bo) = (member("ann"), member("bo"))
    bo.client.send(Server.invitations.decline(ann.invites(bo, 1h)))
    ann.client.send(Server.invitations.withdraw(ann.invites(bo, 2h)))
    bo.client.send(Server.invitations.call_off(booked(ann, bo, 3h)))
    _ = booked(ann, bo, 11h)
    _ = ann.invites(bo, 4h)
    kill()
    start([])
    expect ann.hits().map(hit => hit.stage) == [:declined, :withdrawn, :called_off, :sent, :booked]
    expect bo.hits()[3].stage is :to_answer and bo.hits()[3].partner == "ann"
  })
}

test "nobody else can see, answer or end a hit, not even a coach" {
  play(() => {
    (ann, bo) = (member("ann"), member("bo"))
    id = ann.invites(bo)
    expect ann.refusal(Server.invitations.accept(id))
      == "Your partner has to answer this invitation first."
    expect bo.refusal(Server.invitations.withdraw(id)) == "Accept or decline this invitation first."
    expect anonymous().send(Server.invitations.accept(id)) fails e and e.kind is :signed_out
    for other in [member("cy"), head_coach()] {
      expect other.client.send(Server.hits.mine()).is_empty()
      expect other.client.send(Server.invitations.accept(id)) fails e and e.kind is :not_found
      expect other.client.send(Server.invitations.decline(id)) fails e and e.kind is :not_found
      expect other.client.send(Server.invitations.withdraw(id)) fails e and e.kind is :not_found
      expect other.client.send(Server.invitations.call_off(id)) fails e and e.kind is :not_found
    }
  })
}

test "a mistaken invitation is refused with its reason" {
  play(() => {
    (ann, bo) = (member("ann"), member("bo"))
    expect ann.refusal(invitation_to(ann)) == "It takes two. Choose someone else to invite."
    expect ann.refusal(invitation_to(bo, 0s - 1m)) == "That time has already passed."
    expect ann.refusal(invitation_to(bo, 24h * 90 + 1m)) == "Choose a time in the next 90 days."

    plan = Plan { starts: Clock.now() + 24h * 90 - 1s }
    expect ann.refusal(Server.invitations.send("nobody", plan)) == "There's no such player."
    id = ann.client.send(Server.invitations.send(bo.id, plan))
    expect ann.refusal(invitation_to(bo)) == "They haven't answered your last invitation yet."
    expect bo.refusal(invitation_to(ann)) == "They've already invited you. Answer that first."
    bo.client.send(Server.invitations.accept(id))
    expect bo.refusal(Server.invitations.send(ann.id, plan)) == too_soon
  })
}

test "an invitation lapses at its time, and a new one can then be sent" {
  play(() => {
    (ann, bo) = (member("ann"), member("bo"))
    id = ann.invites(bo, 1m)
    wait(1m)
    expect bo.refusal(Server.invitations.accept(id))
      == "This invitation wasn't answered in time. Send a new one."
    _ = ann.invites(bo)
  })
}

test "a player can send 20 invitations in a day" {
  play(() => {
    (ann, bo) = (member("ann"), member("bo"))
    for _ in 0..20 { bo.client.send(Server.invitations.decline(ann.invites(bo))) }
    expect ann.refusal(invitation_to(bo))
      == "You've sent 20 invitations in a day. Try again tomorrow."
    _ = bo.invites(ann)
    wait(24h)
    _ = ann.invites(bo)
  })
}

test "someone who has left can't be invited, and their hits are over" {
  play(() => {
    (ann, bo) = (member("ann"), member("bo"))
    (_, id) = (booked(bo, ann), bo.invites(ann, 8h))
    head_coach().disables(bo)
    expect ann.hits().map(hit => hit.stage) == [:partner_left, :partner_left]
    expect ann.refusal(Server.invitations.accept(id)) == "Your partner has left the club."
    expect ann.refusal(invitation_to(bo)) == "bo has left the club."
    expect bo.client.send(Server.invitations.withdraw(id)) fails e and e.kind is :signed_out
  })
}

test "someone who stops taking invitations can still accept one, and send their own" {
  play(() => {
    (ann, ben, cy, di) = (member("ann"), member("ben"), member("cy"), member("di"))
    id = ben.invites(ann)
    change_profile(ann, own => { own.is_available = false })
    ann.client.send(Server.invitations.accept(id))
    _ = ann.invites(cy, 2h)
    expect ann.hits().map(hit => hit.stage) == [:booked, :sent]
    expect di.refusal(invitation_to(ann)) == "ann isn't taking invitations just now."
  })
}

test "two players who invite each other at once get one invitation" {
  play(() => {
    (ann, bo) = (member("ann"), member("bo"))
    simulate(only: [], () => {
      _ = tasks.map_index(2, i => if i == 0 {
        ann.refusal(invitation_to(bo))
      } else {
        bo.refusal(invitation_to(ann))
      })

      expect ann.hits().size == 1
    })
  })
}

test "if an invitation is accepted and withdrawn at once, whoever is second is told" {
  play(() => {
    (ann, bo) = (member("ann"), member("bo"))
    id = ann.invites(bo)
    simulate(only: [], () => {
      told = tasks.map_index(2, i => if i == 0 {
        ann.refusal(Server.invitations.withdraw(id))
      } else {
        bo.refusal(Server.invitations.accept(id))
      })

      if ann.hits()[0].stage is :booked {
        expect told[0] == "This invitation has been accepted. You can still call the hit off."
      } else {
        expect told == ["It wasn't refused.", "This invitation was withdrawn."]
      }
    })
  })
}

test "a hit can be recorded for a week afterward, and its guest has a week to confirm it" {
  play(() => {
    (ann, bo) = (member("ann"), member("bo"))
    for starts in [Clock.now() + 1m, Clock.now() - 24h * 7 - 1m] {
      expect ann.refusal(record_of(bo, starts)) == "Choose a time in the last 7 days."
    }

    _ = ann.records(bo, 24h * 7 - 1m)
    wait(24h * 7 - 1m)
    expect bo.hits()[0].stage is :to_answer
    wait(1m)
    expect bo.hits()[0].stage is :lapsed
  })
}

test "a lapsed invitation can't double a recorded hit, even if the server's clock is set back" {
  var db = empty_club()
  for id in ["ann", "bo"] { db.players.insert(id, Player(id)) }
  (ann, bo) = (backend.fake_user("ann"), backend.fake_user("bo"))
  plan = Plan { starts: Moment.epoch() + 1h }
  db.hits.insert("lapsed", Hit { host: "ann", guest: "bo", plan, sent_at: Moment.epoch() })

  var tx = saved_state.fake_tx("bo", plan.starts + 1s)
  recorded = record(bo, edit db, edit tx, "ann", plan)
  tx = saved_state.fake_tx("ann", plan.starts + 2s)
  accept(ann, edit db, edit tx, recorded)

  tx = saved_state.fake_tx("bo", plan.starts - 1s)
  expect accept(bo, edit db, edit tx, "lapsed") fails calls.CallError(e) and e.message == too_soon
}

// ## Six hours between a pair's hits

const too_soon = "You already have a hit together that begins less than 6 hours from that time."

test "a pair who disagreed can't record the same hit again, to give new answers" {
  play(() => {
    (ann, ben, di, ten) = (member("ann"), member("ben"), member("di"), Clock.now() - 23h)
    disputed = ann.client.send(record_of(ben, ten))
    ben.client.send(Server.invitations.accept(disputed))
    ann.says(disputed, :weaker)
    ben.says(disputed, :even)
    for starts in [ten + 1m, ten + 6h - 1m, ten - 6h + 1m] {
      expect ann.refusal(record_of(ben, starts)) == too_soon
      expect ben.refusal(record_of(ann, starts)) == too_soon
    }

    _ = ann.client.send(record_of(di, ten + 1m))
    second = ann.client.send(record_of(ben, ten + 6h))
    ben.client.send(Server.invitations.accept(second))
    for player in [ann, ben] { player.says(second, :even) }
    expect ann.client.send(Server.partners.my_band()).mates == ["ben"]
  })
}

test "a hit that's called off no longer blocks the hours around it" {
  play(() => {
    (ann, ben) = (member("ann"), member("ben"))
    first = booked(ann, ben, 25h)
    expect ann.refusal(invitation_to(ben, 26h)) == too_soon
    ben.client.send(Server.invitations.call_off(first))
    _ = booked(ann, ben, 26h)
    expect ann.hits().map(hit => hit.stage) == [:called_off, :booked]
  })
}

fn ann_and_ben() -> State {
  var db = empty_club()
  for id in ["ann", "ben"] { db.players.insert(id, Player(id)) }
  db
}

const long_after = Moment.epoch() + 24h

// Saves a hit of theirs without asking whether it's allowed.
fn force_hit(edit db: State, id: Str, starts: Moment, status: Status) {
  plan = Plan { starts }
  db.hits.insert(id, Hit { host: "ann", guest: "ben", plan, sent_at: long_after, status })
}

fn answer(edit db: State, id: Str, player: Str, said: Impression) {
  var tx = saved_state.fake_tx(player, long_after)
  impressions.give(backend.fake_user(player), edit db, edit tx, id, said)
}

test "whether a second hit is refused never depends on what was said of the first" {
  var db = ann_and_ben()
  force_hit(edit db, "first", Moment.epoch(), :accepted)
  if each(none, some(Impression.even), some(Impression.weaker)) is some(said) {
    answer(edit db, "first", "ann", said)
  }

  if each(false, true) { answer(edit db, "first", "ben", :even) }

  (ben, edge) = (backend.fake_user("ben"), Moment.epoch() - 6h)
  var tx = saved_state.fake_tx("ben", long_after)
  expect record(ben, edit db, edit tx, "ann", Plan { starts: edge + 1ms }) fails calls.CallError(e)
    and e.message == too_soon
  _ = record(ben, edit db, edit tx, "ann", Plan { starts: edge })
}

test "close hits from an earlier release stay, but a close invitation can only be declined" {
  var before = ann_and_ben()
  force_hit(edit before, "first", Moment.epoch(), :accepted)
  force_hit(edit before, "second", Moment.epoch() + 1m, :accepted)
  force_hit(edit before, "open", Moment.epoch() + 1h, :invited)
  answer(edit before, "first", "ann", :weaker)
  answer(edit before, "first", "ben", :stronger)
  for player in ["ann", "ben"] { answer(edit before, "second", player, :even) }
  ben = backend.fake_user("ben")
  expect hits.mine(ben, before, long_after).map(hit => hit.usage) == [:replaced, :counts, none]

  var db = copy before, tx = saved_state.fake_tx("ben", long_after)
  expect accept(ben, edit db, edit tx, "open") fails calls.CallError(e) and e.message == too_soon
  decline(ben, edit db, edit tx, "open")
  saved_state.run_rules(before, db, edit tx)
  expect tx.broken_rule is none
}
