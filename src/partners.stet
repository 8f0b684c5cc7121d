// Finding someone to hit with.
import fields
import server/backend { User }
import ./access
import ./state { State }

pub data Partner { key id: Text, name: Text }

pub Partner is fields.Fields

export query everyone(user: User, db: State) -> List<Partner> {
  access.clubmates(db, user).map(((id, player)) => Partner { id, name: player.name })
}
