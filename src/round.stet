// A round of introductions: the pairs that the coach might send. None of it is saved.
import text_search
import unicode
import server/backend { Now, Staff }
import server/http
import ../share/play_time { PlayTime, share_a_time }
import ./access
import ./ranking/evidence { Evidence }
import ./ranking/reach { Reach }
import ./state { State, database }

pub data FreePlayer { key id: Text, name: Text, standing: Int }
pub data Proposal { one: FreePlayer, other: FreePlayer }
pub data Round { pairs: List<Proposal>, left_over: List<FreePlayer> }

const days_between_proposals = 90

// This doesn't take `db`, since a query that does can't read the accounts.
export query proposed(coach: Staff, request: http.Request, now: Now) -> Round {
  accounts = database.members()
  database.read(request, db => propose(db, access.free_players(db, coach, accounts, now), now))
}

// `free` has the ids of the players to pair.
pub fn propose(db: State, free: [Text], now: Moment) -> Round {
  // The app never proposes a pair of whom just one reaches the other.
  spec club = Evidence(db.results_in_use())
  claim every pair in result.pairs {
    club.reaches(pair.one.id, pair.other.id) == club.reaches(pair.other.id, pair.one.id)
  }

  reach = Reach(Evidence(db.results_in_use()))
  entrants = entrants_among(db, reach, free)
  var pairs = List<Proposal>(), paired = Set<Size>()
  for (one, other) in possible_pairs(db, reach, entrants, now) {
    if paired.has(one) or paired.has(other) { continue }
    paired.add(one)
    paired.add(other)
    pairs.push(Proposal { one: entrants[one].shown, other: entrants[other].shown })
  }

  var left_over = List<FreePlayer>()
  for at, entrant in entrants {
    if not paired.has(at) { left_over.push(entrant.shown) }
  }

  Round { pairs, left_over }
}

// `place` is their name's in the alphabet, which namesakes share.
data Entrant { shown: FreePlayer, times: List<PlayTime>, place: Size }

// The free players, in alphabetical order.
fn entrants_among(db: State, reach: Reach, free: [Text]) -> List<Entrant> {
  keys = free.map(id => alphabetical(db.player(id).name())).sorted()
  entrants = free.map(id => {
    player = db.player(id)
    key = alphabetical(player.name())
    Entrant {
      shown: FreePlayer { id, name: player.name(), standing: reach.standing(id) },
      times: player.times,
      place: keys.partition_point(other => other < key),
    }
  })

  entrants.sorted_by(entrant => entrant.place)
}

// Accents only decide between names that are otherwise the same.
fn alphabetical(name: Str) -> (Text, Text) {
  key = unicode.name_key(name)
  (text_search.fold(key), key)
}

// The pairs that can be proposed, as positions among `entrants`, in the order that they're taken.
fn possible_pairs(db: State, reach: Reach, entrants: [Entrant], now: Moment) -> List<(Size, Size)> {
  claim every (one, other) in result {
    one < other < entrants.size
      and not reach.is_one_way(entrants[one].shown.id, entrants[other].shown.id)
  }

  acquainted = acquainted_pairs(db, entrants, now)
  var found = List<(Size, Size)>()
  for later, other in entrants {
    for earlier, one in entrants[..later] {
      if have_time_to_meet(one.times, other.times)
          and not acquainted.has((earlier, later))
          and not reach.is_one_way(one.shown.id, other.shown.id) {
        found.push((earlier, later))
      }
    }
  }

  found.sorted_by(((earlier, later)) => {
    (one, other) = (entrants[earlier], entrants[later])
    ((one.shown.standing - other.shown.standing).abs(), one.place, other.place)
  })
}

// Someone who has given no times might play at any.
fn have_time_to_meet(one: [PlayTime], other: [PlayTime]) -> Bool {
  one.is_empty() or other.is_empty() or share_a_time(one, other)
}

// Those who have tried each other, have a hit planned, or were introduced lately. This goes by
// their hits alone, so that it says nothing of an impression.
fn acquainted_pairs(db: State, entrants: [Entrant], now: Moment) -> Set<(Size, Size)> {
  by_hit = db.hits.all().values().filter(hit => hit.is_played(now) or hit.is_planned(now))
  by_coach =
    db.introductions.all().values().filter(made => now - made.at < 24h * days_between_proposals)
  var positions = Map<Text, Size>(), found = Set<(Size, Size)>()
  for at, entrant in entrants { positions[entrant.shown.id] = at }
  for (one, other) in by_hit.map(hit => (hit.host, hit.guest))
      + by_coach.map(made => (made.one, made.other)) {
    (some(first), some(second)) = (positions.get(one), positions.get(other)) else continue
    found.add((min(first, second), max(first, second)))
  }

  found
}
