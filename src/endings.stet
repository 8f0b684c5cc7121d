// Ending an introduction. Whatever the reason, it's saved by `end`.
import ./hit { Hit }
import ./introduction { Ending, Introduction }
import ./state { State }

pub fn end(edit db: State, id: Str, made: Introduction, ending: Ending, now: Moment) {
  db.introductions.put(id, made.ended(ending, now))
}

// Ends this player's introduction, if they have one.
pub fn end_for_player(edit db: State, player: Str, ending: Ending, now: Moment) {
  spec was = old db.introductions
  claim every id: Text {
    db.introductions.row(id) == was.row(id)
      .map(made => if made.is_open_to(player) { made.ended(ending, now) } else { made })
  }

  claim open_to(db, player).is_empty()

  end_each(edit db, open_to(db, player), ending, now)
}

// Ends the introduction of this hit's players to each other, if they have one, as it's accepted.
pub fn end_for_hit(edit db: State, hit_id: Str, hit: Hit, now: Moment) {
  spec was = old db.introductions
  claim every id: Text {
    db.introductions.row(id)
      == was.row(id)
        .map(made => if made.saved_as is :open and made.is_between(hit.host, hit.guest) {
          made.ended(:arranged(hit_id), now)
        } else {
          made
        })
  }

  claim every (_, made) in open_to(db, hit.host) { not made.is_between(hit.host, hit.guest) }

  found = open_to(db, hit.host).filter(((_, made)) => made.is_between(hit.host, hit.guest))
  end_each(edit db, found, :arranged(hit_id), now)
}

// This includes one that has lapsed, until that's saved.
fn open_to(db: State, player: Str) -> List<(Text, Introduction)> {
  db.introductions.all_with_key(it => it.open_to, player).to_list()
}

fn end_each(edit db: State, found: [(Text, Introduction)], ending: Ending, now: Moment) {
  spec was = old db.introductions
  proved require every (id, made) in found { db.introductions.row(id) == made }

  for done, (id, made) in found {
    invariant every key: Text {
      db.introductions.row(key) == was.row(key)
        .map(row => if found[..done].has((key, row)) { row.ended(ending, now) } else { row })
    }

    end(edit db, id, made, ending, now)
  }
}
