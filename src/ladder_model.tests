// Compares the whole way from saved results to the coach's ladder with a slow, plain model. The
// proofs in ranking/ cover its steps, but not how they're put together.
import ./ladder { Band, Standings }
import ./ranking/evidence { Evidence }
import ./result { Result }
import ./state { Player, SetAside, State }

type Who = ann | bo | cy | di | ed | flo | gus

// The games are in the order that they were played.
data Game { first: Who, second: Who, is_even: Bool, is_set_aside: Bool }

fn saved(games: [Game]) -> State {
  var db = State {}
  for who in Who.all { db.players.insert(who.name, Player { name: who.name }) }
  for day, game in games {
    // The ids go backward, so that only the dates say which is the latest.
    hit_id: Text = (games.size - day).zero_pad(6)
    played_at = Moment.epoch() + 24h * day
    db.results.insert(hit_id, Result {
      hit_id,
      first: game.first.name,
      second: game.second.name,
      is_even: game.is_even,
      played_at,
    })

    if game.is_set_aside {
      db.set_asides.insert(hit_id, SetAside { coach: "", at: played_at })
    }
  }

  db
}

fn counted(games: [Game]) -> List<Game> {
  var kept = List<Game>()
  for game in games {
    pair = [game.first, game.second]
    kept.retain(earlier => not (pair.has(earlier.first) and pair.has(earlier.second)))
    if not game.is_set_aside { kept.push(game) }
  }

  kept
}

// Everyone whom these games say that `who` is at least as strong as.
fn no_stronger_than(who: Who, games: [Game]) -> Set<Who> {
  var found = Set.of([who])
  for _ in Who.all {
    for game in games {
      if found.has(game.first) { found.add(game.second) }
      if game.is_even and found.has(game.second) { found.add(game.first) }
    }
  }

  found
}

fn is_stronger(one: Who, other: Who, games: [Game]) -> Bool {
  below = no_stronger_than(one, games)
  games.any(
    game => not game.is_even
      and below.has(game.first)
      and no_stronger_than(game.second, games).has(other)
  )
}

type Place = unplaced | flagged(Band) | ranked(Band, ladder: Int, rung: Int)

fn place_of(who: Who, club: Standings) -> Place {
  var places = club.unplaced.filter(name => name == who.name).map(_ => Place.unplaced)
  for band in club.loops.flat_map(each => each.bands) {
    if band.players.has(who.name) { places.push(:flagged(band)) }
  }

  for number, each in club.ladders {
    for rung in each.rungs {
      for band in rung.bands {
        if band.players.has(who.name) { places.push(:ranked(band, number, rung.number)) }
      }
    }
  }

  expect places.size == 1
  places[0]
}

test "the ladder agrees with a plain model" (drawn: List<Game>) {
  games = drawn.filter(game => game.first != game.second)
  (db, used) = (saved(games), counted(games))
  in_use = Evidence(db.results_in_use())
  club = ladder.arrange(db, in_use)
  expect club.result_count == used.size

  for who in Who.all {
    own_band = no_stronger_than(who, used.filter(game => game.is_even))
    names = Who.all.filter(other => own_band.has(other)).map(other => Text(other.name))
    expect in_use.bandmates(who.name).sorted() == names.filter(name => name != who.name)

    match place_of(who, club) {
      :unplaced => {
        expect not used.any(game => game.first == who or game.second == who)
      }
      :flagged(band) => { expect band.players == names and is_stronger(who, who, used) }
      :ranked(band, number, rung) => {
        expect band.players == names and not is_stronger(who, who, used)
        for other in Who.all.filter(it => is_stronger(who, it, used)) {
          if place_of(other, club) is :ranked(_, other_number, other_rung) {
            expect other_number == number and rung < other_rung
          }
        }
      }
    }
  }

  for each in club.ladders {
    for at, rung in each.rungs { expect rung.number == at + 1 }
  }
}
