// These tests break each rule in `State.rules` on purpose. The mutations never do, so nothing else
// would notice if a rule were weakened or removed.
import ./hit { Plan, Status }

fn ann_and_bo(status: Status, starts: Moment = Moment.epoch()) -> Hit {
  Hit { host: "ann", guest: "bo", plan: Plan { starts }, sent_at: Moment.epoch(), status }
}

// Ann has invited Bo several times. Each hit's id is the name of its status.
fn sample_club() -> State {
  var club = State {}
  for status in Status.all { club.hits.insert(status.name, ann_and_bo(status)) }
  club
}

// Returns whether the rules let `user_id` make this edit to the sample club.
fn is_allowed(user_id: Str, role: Role = :player, make_edit: fn(edit State)) -> Bool {
  before = sample_club()
  var after = copy before, tx = saved_state.fake_tx(user_id, Moment.epoch(), role.rank())
  make_edit(edit after)
  saved_state.run_rules(before, after, edit tx)
  tx.broken_rule is none
}

test "only a coach can change another player" {
  ann = Player { name: "Ann" }
  expect is_allowed("ann", club => club.players.put("ann", ann))
  expect not is_allowed("bo", club => club.players.put("ann", ann))
  expect is_allowed("bo", :coach, club => club.players.put("ann", ann))
}

test "nobody invites in someone else's name, or accepts for their guest" {
  expect is_allowed("ann", club => club.hits.put("new", ann_and_bo(:invited)))
  expect not is_allowed(each("bo", "cy"), club => club.hits.put("new", ann_and_bo(:invited)))
  expect not is_allowed("ann", club => club.hits.put("new", ann_and_bo(:accepted)))
}

test "a hit's players and plan never change" {
  moved = ann_and_bo(:accepted, Moment.epoch() + 1h)
  with_cy = Hit { ..ann_and_bo(:accepted), guest: "cy" }
  expect not is_allowed("ann", club => club.hits.put("accepted", moved))
  expect not is_allowed("ann", club => club.hits.put("accepted", with_cy))
  expect not is_allowed("ann", :admin, club => club.hits.remove("accepted"))
}

test "only the right player answers or ends a hit" {
  var steps = List<Text>()
  for from in Status.all {
    for to in Status.all.filter(it => it != from) {
      for who in ["ann", "bo", "cy"] {
        if is_allowed(who, :coach, club => club.hits.put(from.name, ann_and_bo(to))) {
          steps.push("{who}: {from.name} to {to.name}")
        }
      }
    }
  }

  expect steps == [
    "bo: invited to accepted",
    "bo: invited to declined",
    "ann: invited to withdrawn",
    "ann: accepted to called_off",
    "bo: accepted to called_off",
  ]
}
