// A player's own hits.
import server/backend { Now, User }
import ../share/stage { Stage }
import ./access { OwnHit }
import ./hit { Plan }
import ./state { State }

pub data ShownHit { key id: Text, partner: Text, is_host: Bool, plan: Plan, stage: Stage }

// The earliest comes first.
export query mine(user: User, db: State, now: Now) -> List<ShownHit> {
  access.own_hits(db, user, now)
    .sorted_by(own => own.hit.plan.starts)
    .map(own => shown(db, user, own))
}

fn shown(db: State, user: User, own: OwnHit) -> ShownHit {
  ShownHit {
    id: own.id,
    partner: db.player(own.partner_id).name,
    is_host: own.hit.host == user.id,
    plan: own.hit.plan,
    stage: own.stage,
  }
}
