// A player's own hits.
import fields
import server/backend { Now, User }
import ../share/impression { Impression }
import ../share/stage { Stage }
import ../share/usage { Usage }
import ./access { OwnHit }
import ./hit { Hit, Plan }
import ./state { State }

pub data ShownHit {
  key id: Text,
  partner: Text,
  plan: Plan,
  is_recorded: Bool,
  stage: Stage,
  i_said: Impression?,
  they_said: Impression?,
  usage: Usage?,  // This is none unless the two agreed.
}

pub ShownHit is fields.Fields

// The earliest comes first.
export query mine(user: User, db: State, now: Now) -> List<ShownHit> {
  // A player is shown all of their own hits, and nobody else's.
  claim succeeds and every id: Text {
    (any listed in result { listed.id == id })
      == (db.hits.row(id) is some(saved) and (saved.host == user.id or saved.guest == user.id))
  }

  claim succeeds and every listed in result { db.hits.row(listed.id)?.plan == listed.plan }

  show_all(db, user, access.own_hits(db, user, now))
}

pub data Agenda {
  my_turn: List<ShownHit> = [],
  coming_up: List<ShownHit> = [],
  lately: List<ShownHit> = [],
}

const lately_size = 3

// A hit that has fallen through stays in `coming_up` until its time, so that nobody turns up to it.
// So does an invitation for its sender, but its guest is no longer shown one that's void.
export query agenda(user: User, db: State, now: Now) -> Agenda {
  // An accepted hit stays on the home screen until its time, even if it has fallen through. So does
  // any invitation but one that's void.
  claim succeeds and every id: Text {
    if db.hits.row(id) is some(hit)
        and (hit.host == user.id or hit.guest == user.id)
        and now < hit.plan.starts
        and (hit.status is :accepted | :called_off or not is_void_for(db, user.id, hit)) {
      any card in result.my_turn + result.coming_up { card.id == id }
    }
  }

  // A void invitation is nowhere on it.
  claim succeeds and every card in result.my_turn + result.coming_up + result.lately {
    db.hits.row(card.id) is some(hit) and not is_void_for(db, user.id, hit)
  }

  kept = access.own_hits(db, user, now).filter(own => not is_void_invitation(own))
  prove every own in kept {
    db.hits.row(own.id) == own.hit and not is_void_for(db, user.id, own.hit)
  }

  cards = show_all(db, user, kept)
  past = cards.filter(card => heading_of(card, now) is :lately)
  Agenda {
    my_turn: cards.filter(card => heading_of(card, now) is :my_turn),
    coming_up: cards.filter(card => heading_of(card, now) is :coming_up),
    lately: past[max(past.size - lately_size, 0)..].reversed(),
  }
}

type Heading = my_turn | coming_up | lately

fn heading_of(card: ShownHit, now: Moment) -> Heading {
  if card.stage is :to_answer | :to_rate { return :my_turn }
  if card.stage.expects_to_meet() or card.plan.starts > now { :coming_up } else { :lately }
}

// Whether the partner sent it, and it came to nothing before it was accepted. One that its guest
// let lapse doesn't count, unless its sender has left.
fn is_void_invitation(own: OwnHit) -> Bool {
  own.hit.host == own.partner_id and match own.hit.status {
    :withdrawn | :declined => true
    :invited => own.stage is :partner_left
    :accepted | :called_off => false
  }
}

// An invitation is void for its guest once it's withdrawn or declined, or while it's unanswered and
// its sender has left.
spec fn is_void_for(db: State, player: Str, hit: Hit) -> Bool {
  hit.guest == player
    and (hit.status is :withdrawn | :declined
      or (hit.status is :invited and db.players.row(hit.host)?.has_left == true))
}

// The earliest comes first. `my_hits` has to include each that has a result.
fn show_all(db: State, user: User, my_hits: [OwnHit]) -> List<ShownHit> {
  claim every own in my_hits {
    any card in result { card.id == own.id and card.plan == own.hit.plan }
  }

  claim every card in result {
    any own in my_hits { card.id == own.id and card.plan == own.hit.plan }
  }

  in_order = my_hits.sorted_by(own => own.hit.plan.starts)
  usages = db.usages(in_order.filter_map(own => db.results.get(own.id)))
  in_order.map(own => shown(db, user, own, usages.get(own.id)))
}

fn shown(db: State, user: User, own: OwnHit, usage: Usage?) -> ShownHit {
  ShownHit {
    id: own.id,
    partner: db.player(own.partner_id).name(),
    plan: own.hit.plan,
    is_recorded: own.hit.is_recorded(),
    stage: own.stage,
    i_said: db.impression(user, own.id, user.id),
    they_said: db.impression(user, own.id, own.partner_id),
    usage,
  }
}

// Until the user has given their own impression of a hit, what anyone has said of it makes no
// difference to their list of hits, or to any that are `chosen` for the home screen. Nothing calls
// this, since it's only here to be proved.
pub fn keeps_impressions_sealed(
  user: User,
  edit db: State,
  now: Now,
  hit_id: Text,
  player: Text,
  other: Impression,
  chosen: List<OwnHit>,
) -> Bool fails nothing {
  claim result

  if db.has_rated(hit_id, user.id) or not db.has_rated(hit_id, player) { return true }

  own_before = access.own_hits(db, user, now)
  before = (mine(user, db, now), show_all(db, user, chosen)) catch _ { return false }
  spec was = db
  db.seal(hit_id, player, other)
  prove every id: Text {
    every who: Text { db.has_rated(id, who) == was.has_rated(id, who) }
  }

  prove every id: Text {
    every who: Text {
      db.impression(user, id, who) == was.impression(user, id, who)
    }
  }

  // Without this, comparing both lists takes the prover its longest search.
  prove every id: Text { db.players.row(id)?.name() == was.players.row(id)?.name() }

  own_after = access.own_hits(db, user, now)
  prove own_before == own_after
  after = (mine(user, db, now), show_all(db, user, chosen)) catch _ { return false }
  before == after
}
