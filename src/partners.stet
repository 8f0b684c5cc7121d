// Finding someone to hit with.
import fields
import server/backend { Now, User }
import server/http
import ../share/play_time { PlayTime, shared_times }
import ./access { OwnHit }
import ./hit { Hit }
import ./ranking/evidence { are_joined }
import ./state { Player, State, database }

pub data Partner {
  key id: Text,
  name: Text,
  times: List<PlayTime>,
  is_available: Bool,
  hits_together: Int,
  is_planned: Bool,
}

pub Partner is fields.Fields

pub fn Partner.new(id: Str, player: Player, my_hits: [OwnHit]) -> Partner {
  Partner {
    id,
    name: player.name(),
    times: player.times,
    is_available: player.is_available,
    hits_together: my_hits.count(own => own.partner_id == id and own.stage.has_met()),
    is_planned: my_hits.any(own => own.partner_id == id and own.stage.expects_to_meet()),
  }
}

// This doesn't take `db`, since a query that does can't read the accounts.
export query everyone(user: User, request: http.Request, now: Now) -> List<Partner> {
  listed = database.read(request, db => at_the_club(user, db, now))
  accounts = database.members()
  listed.filter(partner => not access.has_yet_to_join(accounts, partner.id))
}

// This includes those who have yet to join. They have no results, so they're in nobody's band.
fn at_the_club(user: User, db: State, now: Now) -> List<Partner> {
  claim succeeds and every partner in result {
    is_clubmate(db, user.id, partner.id)
      and db.players.row(partner.id) is some(player)
      and partner.name == player.name()
      and partner.is_available == player.is_available
      and is_untried(partner) == not have_met_or_will(db, user.id, partner.id, now)
  }

  claim succeeds and every id: Text {
    if is_clubmate(db, user.id, id) {
      any partner in result { partner.id == id }
    }
  }

  my_hits = access.own_hits(db, user, now)
  prove every id: Text {
    if is_clubmate(db, user.id, id) {
      have_met_or_will(db, user.id, id, now) == any own in my_hits {
        own.partner_id == id and (own.stage.has_met() or own.stage.expects_to_meet())
      }
    }
  }

  access.clubmates(db, user).map(((id, player)) => Partner(id, player, my_hits))
}

// `through` names those with whom both players have had an even game.
pub data Suggestion { partner: Partner, through: List<Text>, shared_times: List<PlayTime> }

pub data MyBand { mates: List<Text>, suggestions: List<Suggestion> }

export query my_band(user: User, db: State, now: Now) -> MyBand {
  // I'm only suggested players from my own band whom I haven't tried, and I'm suggested them all.
  claim succeeds and every suggestion in result.suggestions {
    is_to_try(db, user.id, suggestion.partner.id, now)
  }

  claim succeeds and every id: Text {
    if is_to_try(db, user.id, id, now) {
      any suggestion in result.suggestions { suggestion.partner.id == id }
    }
  }

  band = access.own_band(db, user)
  mates =
    at_the_club(user, db, now).filter(partner => band.has(partner.id)).sorted_by(mate => mate.name)
  my_times = db.player(user.id).times
  suggestions = mates
    .filter(mate => mate.is_available and is_untried(mate))
    .map(partner => Suggestion {
      partner,
      through: band[partner.id].map(id => db.player(id).name()).sorted(),
      shared_times: shared_times(partner.times, my_times),
    })

  // Those who are free at the same times come first. After that, the more partners that two players
  // have both found even, the likelier they are to be even too.
  MyBand {
    mates: mates.map(mate => mate.name),
    suggestions: suggestions.sorted_by(it => (it.shared_times.is_empty(), -it.through.size)),
  }
}

fn is_untried(partner: Partner) -> Bool { partner.hits_together == 0 and not partner.is_planned }

// ## What the claims mean
// These go by the saved rows, so that a slip in a Stage or in one of Hit's helpers breaks a claim.

spec fn is_to_try(db: State, me: Str, other: Str, now: Moment) -> Bool {
  is_clubmate(db, me, other)
    and db.players.row(other)?.is_available == true
    and are_joined(db.results_in_use(), me, other)
    and not have_met_or_will(db, me, other, now)
}

spec fn is_clubmate(db: State, me: Str, other: Str) -> Bool {
  other != me and db.players.row(other)?.has_left == false
}

// Whether the two have an accepted hit, past or future, or an invitation that can still be
// answered.
spec fn have_met_or_will(db: State, me: Str, other: Str, now: Moment) -> Bool {
  any id: Text {
    db.hits.row(id) is some(hit) and hit.is_between(me, other) and is_on(hit, now)
  }
}

spec fn is_on(hit: Hit, now: Moment) -> Bool {
  hit.status is :accepted or (hit.status is :invited and now < lapses_at(hit))
}

spec fn lapses_at(hit: Hit) -> Moment {
  if hit.plan.starts > hit.sent_at { hit.plan.starts } else { hit.sent_at + 168h }
}
