// Finding someone to hit with.
import fields
import server/backend { Now, User }
import ./access
import ./state { State }

pub data Partner { key id: Text, name: Text, hits_together: Int, is_planned: Bool }

pub Partner is fields.Fields

export query everyone(user: User, db: State, now: Now) -> List<Partner> {
  my_hits = access.own_hits(db, user, now)
  access.clubmates(db, user).map(((id, player)) => Partner {
    id,
    name: player.name,
    hits_together: my_hits.count(own => own.partner_id == id and own.hit.is_played(now)),
    is_planned: my_hits.any(own => own.partner_id == id and own.stage.is_planned()),
  })
}
