// What a player says about themselves, which never includes their level.
import calls { Edit }
import server/backend { Tx, User }
import ../share/play_time { PlayTime }
import ./endings
import ./name { UserName }
import ./naming
import ./state { Player, State }

pub data Profile { name: UserName, times: List<PlayTime>, is_available: Bool, wants_mail: Bool }

fn Profile.new(player: Player) -> Profile {
  Profile {
    name: player.name(),
    times: player.times,
    is_available: player.is_available,
    wants_mail: player.wants_mail,
  }
}

export query mine(user: User, db: State) -> Profile { Profile(db.player(user.id)) }

export mutation save(user: User, edit db: State, edit tx: Tx, change: Edit<Profile>) -> Profile {
  var player = db.player(user.id)
  Profile { name, times, is_available, wants_mail } = change.over(Profile(player))
  player.rename(name)
  player.times = PlayTime.all.filter(time => times.has(time))
  player.is_available = is_available
  player.wants_mail = wants_mail
  naming.save_player(edit db, tx.members, user.id, player)
  if not is_available { endings.end_for_player(edit db, tx.user_id, :passed, tx.now) }
  Profile(player)
}
