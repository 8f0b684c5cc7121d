// Finding someone to hit with.
import fields
import server/backend { Now, User }
import ./access
import ./state { State }

pub data Partner { key id: Text, name: Text, hits_together: Int, is_planned: Bool }

pub Partner is fields.Fields

export query everyone(user: User, db: State, now: Now) -> List<Partner> {
  my_hits = access.own_hits(db, user, now)
  access.clubmates(db, user).map(((id, player)) => Partner {
    id,
    name: player.name,
    hits_together: my_hits.count(own => own.partner_id == id and own.hit.is_played(now)),
    is_planned: my_hits.any(own => own.partner_id == id and own.stage.is_planned()),
  })
}

// `through` names those with whom both players have had an even game.
pub data Suggestion { partner: Partner, through: List<Text> }

pub data MyBand { mates: List<Text>, suggestions: List<Suggestion> }

export query my_band(user: User, db: State, now: Now) -> MyBand {
  band = access.own_band(db, user)
  mates =
    everyone(user, db, now).filter(partner => band.has(partner.id)).sorted_by(mate => mate.name)
  suggestions = mates.filter(is_untried).map(partner => Suggestion {
    partner,
    through: band[partner.id].map(id => db.player(id).name).sorted(),
  })

  // The more partners that two players have found even, the likelier they are to be even too.
  MyBand {
    mates: mates.map(mate => mate.name),
    suggestions: suggestions.sorted_by(it => -it.through.size),
  }
}

fn is_untried(partner: Partner) -> Bool { partner.hits_together == 0 and not partner.is_planned }
