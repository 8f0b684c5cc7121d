// These tests break each rule in `State.rules` on purpose. The mutations never do, so nothing else
// would notice if a rule were weakened or removed.
import ../share/progress { Progress }
import ./hit { Plan, Status }
import ./mail/news { News }

// For other modules' tests, which can't build a State.
pub fn empty_club() -> State { State {} }

fn ann_and_bo(status: Status, starts: Moment = Moment.epoch()) -> Hit {
  Hit { host: "ann", guest: "bo", plan: Plan { starts }, sent_at: Moment.epoch(), status }
}

// The sample's invitation has a time to itself, so that it can be accepted.
fn start_of(status: Status) -> Moment {
  if status is :invited { Moment.epoch() - 6h } else { Moment.epoch() }
}

// Ann has invited Bo several times. There's a hit under the name of each status, one that's
// still to come, and one after which Ann has said that Bo was stronger. Cy, Di and Ed are in a
// loop.
fn sample_club() -> State {
  var club = State {}
  for status in Status.all {
    club.hits.insert(status.name, ann_and_bo(status, start_of(status)))
  }

  club.hits.insert("later", ann_and_bo(:accepted, Moment.epoch() + 1ms))
  club.hits.insert("half done", ann_and_bo(:accepted))
  force_impression(edit club, "half done", "ann", :stronger)
  for (first, second) in [("cy", "di"), ("di", "ed"), ("ed", "cy"), ("ed", "flo")] {
    hit_id = "{first} over {second}"
    club.results.insert(hit_id, Result {
      hit_id,
      first,
      second,
      is_even: false,
      played_at: Moment.epoch(),
    })
  }

  club.set_asides.insert("long ago", SetAside { coach: "zoe", at: Moment.epoch() })
  club
}

fn force_impression(edit club: State, hit_id: Str, player: Str, said: Impression) {
  club.impressions.put((hit_id, player), Private(player, said))
}

// Returns whether the rules let `user_id` make this edit to the sample club.
fn is_allowed(user_id: Str, role: Role = :player, make_edit: fn(edit State)) -> Bool {
  is_allowed_in(sample_club(), user_id, role, make_edit)
}

fn is_allowed_in(before: State, user_id: Str, role: Role, make_edit: fn(edit State)) -> Bool {
  var after = copy before, tx = saved_state.fake_tx(user_id, Moment.epoch(), role.rank())
  make_edit(edit after)
  saved_state.run_rules(before, after, edit tx)
  tx.broken_rule is none
}

test "only a coach can change another player" {
  ann = Player("Ann")
  expect is_allowed("ann", club => club.players.put("ann", ann))
  expect not is_allowed("bo", club => club.players.put("ann", ann))
  expect is_allowed("bo", :coach, club => club.players.put("ann", ann))
}

test "a player is never removed" {
  var before = State {}
  before.players.insert("ann", Player("Ann"))
  expect not is_allowed_in(before, each("ann", "zoe"), :admin, club => club.players.remove("ann"))
}

// Whether Ben may take this name, in a club whose other accounts have those.
fn may_take(name: UserName, others: [UserName], role: Role) -> Bool {
  var before = State {}, tx = saved_state.fake_tx("ben", Moment.epoch(), role.rank())
  before.players.insert("ben", Player("Ben"))
  for number, other in others {
    account = members.add_account(edit tx, "user{number}", members.no_password(), database)
    before.players.insert(account.id, Player(other))
  }

  var after = copy before
  after.players.put("ben", Player(name))
  saved_state.run_rules(before, after, edit tx)
  tx.broken_rule is none
}

test "nobody chooses a name that's taken, kept for the head coach, or like a web address" {
  role = each(Role.player, Role.admin)
  expect may_take("Ann Lee Jr", ["Ann Lee"], role)
  expect not may_take(each("ann  LEE", "Head coach", "example.com"), ["Ann Lee"], role)
}

test "only an admin who is added at start-up is named as the head coach" {
  expect is_allowed("zoe", :admin, club => club.players.put("zoe", Player("Head coach")))
  expect not is_allowed("zoe", :coach, club => club.players.put("zoe", Player("Head coach")))
  expect not is_allowed("zoe", :admin, club => club.players.put("ann", Player("Head coach")))
}

test "nobody invites in someone else's name, or accepts for their guest" {
  expect is_allowed("ann", club => club.hits.put("new", ann_and_bo(:invited)))
  expect not is_allowed(each("bo", "cy"), club => club.hits.put("new", ann_and_bo(:invited)))
  expect not is_allowed("ann", club => club.hits.put("new", ann_and_bo(:accepted)))
}

test "no hit is sent to someone who has yet to use a coach's invitation" {
  var tx = saved_state.fake_tx("ann", Moment.epoch())
  invitee = members.add_account(edit tx, "cyd", members.no_password(), database)
  hit = Hit { ..ann_and_bo(:invited), guest: invitee.id }
  var sent = State {}
  empty = copy sent
  sent.hits.insert("hit", hit)
  var withdrawn = copy sent
  withdrawn.hits.put("hit", Hit { ..hit, status: :withdrawn })

  saved_state.run_rules(sent, withdrawn, edit tx)
  expect tx.broken_rule is none
  saved_state.run_rules(empty, sent, edit tx)
  expect tx.broken_rule is not none
}

test "a hit's players and plan never change" {
  moved = ann_and_bo(:accepted, Moment.epoch() + 1h)
  with_cy = Hit { ..ann_and_bo(:accepted), guest: "cy" }
  expect not is_allowed("ann", club => club.hits.put("accepted", moved))
  expect not is_allowed("ann", club => club.hits.put("accepted", with_cy))
  expect not is_allowed("ann", :admin, club => club.hits.remove("accepted"))
}

test "only the right player answers or ends a hit" {
  var steps = List<Text>()
  for from in Status.all {
    for to in Status.all.filter(it => it != from) {
      for who in ["ann", "bo", "cy"] {
        if is_allowed(
          who,
          :coach,
          club => club.hits.put(from.name, ann_and_bo(to, start_of(from))),
        ) {
          steps.push("{who}: {from.name} to {to.name}")
        }
      }
    }
  }

  expect steps == [
    "bo: invited to accepted",
    "bo: invited to declined",
    "ann: invited to withdrawn",
    "ann: accepted to called_off",
    "bo: accepted to called_off",
  ]
}

test "a player can't call off a hit once they've given their impression" {
  expect is_allowed("bo", club => club.hits.put("half done", ann_and_bo(:called_off)))
  expect not is_allowed("ann", club => club.hits.put("half done", ann_and_bo(:called_off)))
}

// Whether this invitation may be accepted, if Ann and Bo already have a hit with this status.
fn may_accept_beside(status: Status, host: Str, guest: Str, delay: Duration = 0s) -> Bool {
  invitation = Hit { ..ann_and_bo(:invited, Moment.epoch() + delay), host, guest }
  var before = State {}
  before.hits.insert("first", ann_and_bo(status))
  before.hits.insert("second", invitation)
  is_allowed_in(before, guest, :player, club => club.hits.put("second", Hit {
    ..invitation,
    status: :accepted,
  }))
}

test "no hit is accepted less than 6 hours from another accepted hit of the same pair" {
  for gap in [0s, 1ms, 6h - 1ms, 1ms - 6h] {
    expect not may_accept_beside(:accepted, "ann", "bo", gap)
    expect not may_accept_beside(:accepted, "bo", "ann", gap)
  }

  expect may_accept_beside(:accepted, "ann", "bo", each(6h, 0s - 6h))
  expect may_accept_beside(:accepted, "ann", "cy") and may_accept_beside(:accepted, "cy", "bo")
  expect may_accept_beside(each(:invited, :declined, :withdrawn, :called_off), "ann", "bo")
}

test "a player gives only their own impression, of a hit that they've played" {
  expect is_allowed("bo", club => force_impression(edit club, "accepted", "bo", :even))
  expect not is_allowed("ann", club => force_impression(edit club, "accepted", "bo", :even))
  expect not is_allowed("cy", :coach, club => force_impression(edit club, "accepted", "cy", :even))
  for hit_id in ["invited", "declined", "withdrawn", "called_off", "later", "unknown"] {
    expect not is_allowed("bo", club => force_impression(edit club, hit_id, "bo", :even))
  }
}

test "an impression is final" {
  expect not is_allowed("ann", club => force_impression(edit club, "half done", "ann", :even))
  expect not is_allowed("ann", club => club.impressions.remove(("half done", "ann")))
}

// Whether Bo may answer Ann's "stronger" with `said`, and save this result.
fn may_bo_finish(said: Impression, saved: Result?) -> Bool {
  is_allowed("bo", club => {
    force_impression(edit club, "half done", "bo", said)
    if saved is some(row) { club.results.put("half done", row) }
  })
}

test "a hit has a result exactly when both impressions agree" {
  bo_stronger = Result {
    hit_id: "half done",
    first: "bo",
    second: "ann",
    is_even: false,
    played_at: Moment.epoch(),
  }

  expect may_bo_finish(:weaker, bo_stronger)
  expect not may_bo_finish(:weaker, none)
  expect not may_bo_finish(:weaker, Result { ..bo_stronger, first: "ann", second: "bo" })
  expect not may_bo_finish(:weaker, Result { ..bo_stronger, is_even: true })
  for said in [Impression.even, :stronger] {
    expect may_bo_finish(said, none) and not may_bo_finish(said, bo_stronger)
  }

  expect not is_allowed("bo", :admin, club => club.results.put("half done", bo_stronger))
}

test "no result is ever edited or deleted" {
  var before = sample_club()
  even = Result {
    hit_id: "accepted",
    first: "ann",
    second: "bo",
    is_even: true,
    played_at: Moment.epoch(),
  }

  for player in ["ann", "bo"] { force_impression(edit before, "accepted", player, :even) }
  before.results.insert("accepted", even)

  later = Result { ..even, played_at: Moment.epoch() + 1h }
  expect is_allowed_in(before, "ann", :admin, club => club.results.put("accepted", even))
  expect not is_allowed_in(before, "ann", :admin, club => club.results.put("accepted", later))
  expect not is_allowed_in(before, "ann", :admin, club => club.results.remove("accepted"))
}

test "only a coach sets a result aside, and only one that's part of a contradiction" {
  by_zoe = SetAside { coach: "zoe", at: Moment.epoch() }
  expect is_allowed("zoe", :coach, club => club.set_asides.put("ed over cy", by_zoe))
  expect not is_allowed("zoe", club => club.set_asides.put("ed over cy", by_zoe))
  expect not is_allowed("zoe", :coach, club => club.set_asides.put("ed over flo", by_zoe))
}

test "an even result that only hangs off a loop isn't part of its contradiction" {
  var before = sample_club()
  before.results.insert("cy and gus", Result {
    hit_id: "cy and gus",
    first: "cy",
    second: "gus",
    is_even: true,
    played_at: Moment.epoch(),
  })

  by_zoe = SetAside { coach: "zoe", at: Moment.epoch() }
  expect not is_allowed_in(before, "zoe", :coach, club => club.set_asides.put("cy and gus", by_zoe))
}

test "a result is set aside in the name of the coach who did it, and at that time" {
  forged = each(
    SetAside { coach: "yan", at: Moment.epoch() },
    SetAside { coach: "zoe", at: Moment.epoch() - 1h },
  )
  expect not is_allowed("zoe", :coach, club => club.set_asides.put("ed over cy", forged))
}

test "only a coach restores a result" {
  expect is_allowed("zoe", :coach, club => club.set_asides.remove("long ago"))
  expect not is_allowed("ann", club => club.set_asides.remove("long ago"))
}

// ## Introductions

fn by_zoe(one: Str, other: Str, saved_as: Progress = :open) -> Introduction {
  Introduction { one, other, coach: "zoe", at: Moment.epoch(), saved_as }
}

// The sample club, in which Cy and Di have been introduced. Gus has left, and Hal is on a break.
fn introduced_club(saved_as: Progress = :open) -> State {
  var club = sample_club()
  for id in ["ann", "bo", "cy", "di", "ed", "flo", "gus", "hal"] {
    var player = Player("Someone")
    player.has_left = id == "gus"
    player.is_available = id != "hal"
    club.players.insert(id, player)
  }

  club.introductions.insert("cy and di", by_zoe("cy", "di", saved_as))
  club
}

fn may_introduce(made: Introduction, role: Role = :coach) -> Bool {
  is_allowed_in(introduced_club(), "zoe", role, club => club.introductions.put("new", made))
}

test "nobody has two open introductions" {
  second = each(by_zoe("cy", "ed"), by_zoe("ed", "cy"), by_zoe("di", "ed"), by_zoe("ed", "di"))
  expect not may_introduce(second)
  expect is_allowed_in(
    introduced_club(:passed),
    "zoe",
    :coach,
    club => club.introductions.put("new", second),
  )
}

test "only a coach introduces players, in their own name" {
  made = by_zoe("ed", "flo")
  expect may_introduce(made) and not may_introduce(made, :player)
  expect not may_introduce(Introduction { ..made, coach: "yan" })
  expect not may_introduce(Introduction { ..made, at: Moment.epoch() + 1h })
  expect not may_introduce(Introduction { ..made, saved_as: :arranged })
}

test "only players who are free and have no hit planned together are introduced" {
  expect may_introduce(by_zoe("ann", "ed")) and not may_introduce(by_zoe("bo", "ann"))
  for id in ["gus", "hal", "unknown"] {
    expect not may_introduce(by_zoe("ed", id)) and not may_introduce(by_zoe(id, "ed"))
  }
}

test "an introduction never creates or changes a hit, a result or a band" {
  (changes_a_hit, introduces) = (each(false, true), each(false, true))
  is_kept = is_allowed_in(introduced_club(), "zoe", :coach, club => {
    if introduces { club.introductions.put("new", by_zoe("ed", "flo")) }
    if changes_a_hit {
      club.hits.put("new", Hit { ..ann_and_bo(:invited), host: "zoe" })
    } else {
      club.set_asides.remove("long ago")
    }
  })

  expect is_kept == not introduces
}

// Whether this user may save Cy and Di's introduction like this, when it's `age` old.
fn may_end(from: Progress, to: Introduction?, who: Str, role: Role, age: Duration = 0s) -> Bool {
  before = introduced_club(from)
  var after = copy before, tx = saved_state.fake_tx(who, Moment.epoch() + age, role.rank())
  if to is some(made) {
    after.introductions.put("cy and di", made)
  } else {
    after.introductions.remove("cy and di")
  }

  saved_state.run_rules(before, after, edit tx)
  tx.broken_rule is none
}

test "an introduction only ends for the reason that it gives, and never reopens" {
  var steps = List<Text>()
  for from in Progress.all {
    for to in Progress.all.filter(it => it != from) {
      for (who, role) in [("cy", Role.player), ("di", :player), ("ed", :player), ("zoe", :coach)] {
        if may_end(from, by_zoe("cy", "di", to), who, role, 336h - 1ms) {
          steps.push("{who}: {from.name} to {to.name}")
        }

        expect may_end(from, by_zoe("cy", "di", to), who, role, 336h)
          == (from is :open and to is :lapsed)
      }
    }
  }

  expect steps == ["cy: open to passed", "di: open to passed", "zoe: open to withdrawn"]
  expect not may_end(:open, each(none, some(by_zoe("cy", "ed", :withdrawn))), "zoe", :admin)
}

test "an introduction ends once its hit is accepted, or a player stops taking invitations" {
  (cause, ends) = (each(Progress.arranged, Progress.passed, Progress.withdrawn), each(false, true))
  invitation = Hit { ..ann_and_bo(:invited), host: "cy", guest: "di" }
  var before = introduced_club()
  before.hits.insert("new", invitation)
  is_kept = is_allowed_in(before, "di", :coach, club => {
    if ends {
      hit_id: Text? = if cause is :arranged { "new" } else { none }
      club.introductions.put("cy and di", Introduction { ..by_zoe("cy", "di", cause), hit_id })
    }

    match cause {
      :arranged => club.hits.put("new", Hit { ..invitation, status: :accepted })
      :passed => _ = club.players.update("di", player => { player.is_available = false })
      else => _ = club.players.update("cy", player => { player.has_left = true })
    }
  })

  expect is_kept == ends
}

test "an introduction is arranged by the hit that's being accepted, and never by another" {
  invitation = Hit { ..ann_and_bo(:invited), host: "cy", guest: "di" }
  earlier = Hit { ..ann_and_bo(:accepted, Moment.epoch() - 24h), host: "cy", guest: "di" }
  (was, hit_id) = (
    each(Progress.open, Progress.arranged),
    each(none, some("new"), some("earlier"), some("later")),
  )
  var before = introduced_club(was)
  before.hits.insert("new", invitation)
  before.hits.insert("earlier", earlier)
  arranged = Introduction { ..by_zoe("cy", "di", :arranged), hit_id }
  is_kept = is_allowed_in(before, "di", :player, club => {
    club.hits.put("new", Hit { ..invitation, status: :accepted })
    if club.introductions.get("cy and di") != arranged {
      club.introductions.put("cy and di", arranged)
    }
  })

  expect is_kept == if was is :open { hit_id == "new" } else { hit_id is none }
}

// ## Reminders

test "only a coach sends a reminder, and only one for a hit that has begun and has no result" {
  now = Moment.epoch()
  expect is_allowed("zoe", :coach, club => club.reminders.put("accepted", now))
  expect not is_allowed("ann", club => club.reminders.put("accepted", now))
  expect not is_allowed("zoe", :coach, club => club.reminders.put("accepted", now + 1h))

  var before = sample_club()
  before.hits.insert("cy over di", Hit { ..ann_and_bo(:accepted), host: "cy", guest: "di" })
  before.reminders.insert("accepted", now - 1h)
  for hit_id in ["accepted", "cy over di", "invited", "called_off", "later", "unknown"] {
    expect not is_allowed_in(before, "zoe", :admin, club => club.reminders.put(hit_id, now))
  }

  expect not is_allowed_in(before, "zoe", :admin, club => club.reminders.remove("accepted"))
}

test "a reminder changes no hit, result or introduction" {
  (change, reminds) = (each(0..4), each(false, true))
  is_kept = is_allowed_in(introduced_club(), "bo", :coach, club => {
    if reminds { club.reminders.put("accepted", Moment.epoch()) }
    match change {
      0 => club.hits.put("accepted", ann_and_bo(:called_off))
      1 => force_impression(edit club, "accepted", "bo", :even)
      2 => club.set_asides.remove("long ago")
      else => club.introductions.put("cy and di", by_zoe("cy", "di", :withdrawn))
    }
  })

  expect is_kept == not reminds
}

// ## Mail

fn may_become(was: [News], now: [News]) -> Bool {
  var before = State {}
  before.unsent.put(("ann", "bo"), was.map(news => Unsent { news, since: Moment.epoch() }))
  is_allowed_in(before, "ann", :player, club => {
    club.unsent.put(("ann", "bo"), now.map(news => Unsent { news, since: Moment.epoch() }))
  })
}

test "news only joins the back of its line, and only leaves from the front" {
  expect may_become([:invited], [:invited, :withdrawn])
  expect may_become([:invited, :withdrawn], [:withdrawn])
  expect not may_become([:invited], [:withdrawn, :invited])
  expect not may_become([:invited, :withdrawn], [:withdrawn, :invited])
  expect not may_become([:invited, :withdrawn], [:invited])
  expect not may_become([:invited, :withdrawn], [])
}
