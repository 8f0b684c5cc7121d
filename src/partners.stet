// Finding someone to hit with.
import fields
import server/backend { Now, User }
import ../share/play_time { PlayTime }
import ./access
import ./state { State }

pub data Partner {
  key id: Text,
  name: Text,
  times: List<PlayTime>,
  is_available: Bool,
  hits_together: Int,
  is_planned: Bool,
}

pub Partner is fields.Fields

export query everyone(user: User, db: State, now: Now) -> List<Partner> {
  my_hits = access.own_hits(db, user, now)
  access.clubmates(db, user).map(((id, player)) => Partner {
    id,
    name: player.name,
    times: player.times,
    is_available: player.is_available,
    hits_together: my_hits.count(own => own.partner_id == id and own.hit.is_played(now)),
    is_planned: my_hits.any(own => own.partner_id == id and own.stage.is_planned()),
  })
}

// `through` names those with whom both players have had an even game.
pub data Suggestion { partner: Partner, through: List<Text>, shared_times: List<PlayTime> }

pub data MyBand { mates: List<Text>, suggestions: List<Suggestion> }

export query my_band(user: User, db: State, now: Now) -> MyBand {
  band = access.own_band(db, user)
  mates =
    everyone(user, db, now).filter(partner => band.has(partner.id)).sorted_by(mate => mate.name)
  my_times = db.player(user.id).times
  suggestions = mates
    .filter(mate => mate.is_available and is_untried(mate))
    .map(partner => Suggestion {
      partner,
      through: band[partner.id].map(id => db.player(id).name).sorted(),
      shared_times: partner.times.filter(time => my_times.has(time)),
    })

  // Those who are free at the same times come first. After that, the more partners that two players
  // have both found even, the likelier they are to be even too.
  MyBand {
    mates: mates.map(mate => mate.name),
    suggestions: suggestions.sorted_by(it => (it.shared_times.is_empty(), -it.through.size)),
  }
}

fn is_untried(partner: Partner) -> Bool { partner.hits_together == 0 and not partner.is_planned }
