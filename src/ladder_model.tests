// Compares the whole way from saved results to the coach's ladder with a slow, plain model. The
// proofs in ranking/ cover its steps, but not how they're put together.
import server/backend { fake_user }
import ../share/usage { Usage }
import ./hit { Hit, Plan }
import ./hits
import ./ladder { Band, Loop, Ranking }
import ./ranking/evidence { Evidence }
import ./ranking/rungs { Span }
import ./result { Result }
import ./review
import ./state { Player, SetAside, State, empty_club }

type Who = ann | bo | cy | di | ed | flo | gus | hal | ivy

// The games are in the order that they were played.
data Game { first: Who, second: Who, is_even: Bool, is_set_aside: Bool }

// The ids go backward, so that only the dates say which is the latest.
fn id_on(day: Int) -> Text { (999_999 - day).zero_pad(6) }
fn day_of(id: Str) -> Int { 999_999 - (id.to_int() else panic("it came from id_on")) }

fn saved(games: [Game]) -> State {
  var db = empty_club()
  for who in Who.all { db.players.insert(who.name, Player(who.name)) }
  for day, game in games {
    (hit_id, played_at) = (id_on(day), Moment.epoch() + 24h * day)
    db.hits.insert(hit_id, Hit {
      host: game.first.name,
      guest: game.second.name,
      plan: Plan { starts: played_at },
      sent_at: played_at,
      status: :accepted,
    })

    db.results.insert(hit_id, Result {
      hit_id,
      first: game.first.name,
      second: game.second.name,
      is_even: game.is_even,
      played_at,
    })

    if game.is_set_aside {
      db.set_asides.insert(hit_id, SetAside { coach: "ann", at: played_at })
    }
  }

  db
}

// ## The model

fn counted(games: [Game]) -> List<Game> {
  var kept = List<Game>()
  for game in games {
    pair = [game.first, game.second]
    kept.retain(earlier => not (pair.has(earlier.first) and pair.has(earlier.second)))
    if not game.is_set_aside { kept.push(game) }
  }

  kept
}

// Everyone whom these games say that `who` is at least as strong as.
fn no_stronger_than(who: Who, games: [Game]) -> Set<Who> {
  var found = Set.of([who])
  for _ in Who.all {
    for game in games {
      if found.has(game.first) { found.add(game.second) }
      if game.is_even and found.has(game.second) { found.add(game.first) }
    }
  }

  found
}

fn is_stronger(one: Who, other: Who, games: [Game]) -> Bool {
  below = no_stronger_than(one, games)
  games.any(
    game => not game.is_even
      and below.has(game.first)
      and no_stronger_than(game.second, games).has(other)
  )
}

// The uneven games whose weaker player is at least as strong, going by the others.
fn denied(games: [Game]) -> List<Game> {
  below = Who.all.map(who => no_stronger_than(who, games))
  games.filter(game => not game.is_even and below[Int(game.second)].has(game.first))
}

fn band_of(who: Who, games: [Game]) -> List<Who> {
  band = no_stronger_than(who, games.filter(game => game.is_even))
  Who.all.filter(other => band.has(other))
}

fn band_name(who: Who, games: [Game]) -> Text {
  band = band_of(who, games)
  if band.size == 1 { who.name } else { "{band[0].name}'s band" }
}

fn band_names(players: [Who], games: [Game]) -> List<Text> {
  Who.all
    .filter(who => players.any(player => band_of(player, games)[0] == who))
    .map(who => band_name(who, games))
}

// The most ranked bands that can be stacked over this player's, each stronger than the next.
fn bands_above(who: Who, games: [Game]) -> Int {
  above =
    Who.all.filter(other => is_stronger(other, who, games) and not is_stronger(other, other, games))
  above.map(other => 1 + bands_above(other, games)).max() else 0
}

fn bands_below(who: Who, games: [Game]) -> Int {
  bands_above(who, games.map(game => Game { ..game, first: game.second, second: game.first }))
}

fn usage_on(day: Int, games: [Game]) -> Usage {
  pair = [games[day].first, games[day].second]
  is_replaced = games[day + 1..].any(later => pair.has(later.first) and pair.has(later.second))
  if games[day].is_set_aside { :set_aside } else if is_replaced { :replaced } else { :counts }
}

// ## Comparing the two

type Place = unplaced | flagged(Band, in_loop: Int) | ranked(Band, ladder: Int, rung: Int)

fn place_of(who: Who, club: Ranking) -> Place {
  var places = club.unplaced.filter(name => name == who.name).map(_ => Place.unplaced)
  for number, each in club.loops {
    for band in each.bands {
      if band.players.has(who.name) { places.push(:flagged(band, number)) }
    }
  }

  for number, each in club.ladders {
    for rung in each.rungs {
      for band in rung.bands {
        if band.players.has(who.name) { places.push(:ranked(band, number, rung.number)) }
      }
    }
  }

  expect places.size == 1
  places[0]
}

fn check_place(who: Who, club: Ranking, used: [Game]) {
  match place_of(who, club) {
    :unplaced => {
      expect not used.any(game => game.first == who or game.second == who)
    }
    :flagged(band, number) => {
      check_band(who, band, used)
      expect is_stronger(who, who, used) and band.span is none
      for other in Who.all {
        shares_loop = place_of(other, club) is :flagged(_, other_number) and other_number == number
        expect shares_loop == (is_stronger(who, other, used) and is_stronger(other, who, used))
      }
    }
    :ranked(band, number, rung) => {
      check_band(who, band, used)
      expect not is_stronger(who, who, used)
      highest = 1 + bands_above(who, used)
      lowest = club.ladders[number].rungs.size - bands_below(who, used)
      expect band.span == Span { highest, lowest } and rung == (highest + lowest) / 2

      connected = band_of(who, used.map(game => Game { ..game, is_even: true }))
      for other in Who.all {
        :ranked(_, other_number, other_rung) = place_of(other, club) else continue
        expect (other_number == number) == connected.has(other)
        if is_stronger(who, other, used) { expect other_number == number and rung < other_rung }
      }
    }
  }
}

fn check_band(who: Who, band: Band, used: [Game]) {
  own = band_of(who, used)
  expect band.players == own.map(mate => Text(mate.name)) and band.name == band_name(who, used)

  won = used.filter(game => own.has(game.first) and not own.has(game.second))
  lost = used.filter(game => own.has(game.second) and not own.has(game.first))
  expect band.stronger_than == band_names(won.map(game => game.second), used)
  expect band.weaker_than == band_names(lost.map(game => game.first), used)
}

// The coach and both players are told that a result counts exactly when the ladder uses it.
fn check_usages(db: State, games: [Game], in_use: Evidence) {
  for_coach = review.listed(db, db.results.all().values())
  histories = Who.all.map(who => hits.mine(fake_user(who.name), db, Moment.epoch()))
  expect for_coach.size == games.size
  for day, game in games {
    (id, usage) = (id_on(day), usage_on(day, games))
    expect in_use.results.any(agreed => agreed.hit_id == id) == (usage is :counts)
    expect for_coach.first_where(row => row.id == id)?.usage == usage
    for who in [game.first, game.second] {
      expect histories[Int(who)].any(row => row.id == id and row.usage == usage)
    }
  }
}

// Each contradiction goes round this loop by results that count, and the coach can set any aside.
fn check_contradictions(db: State, flagged: Loop, games: [Game]) {
  members = Who.all.filter(who => flagged.bands.any(band => band.players.has(who.name)))
  sizes = flagged.contradictions.map(shown => shown.legs.size)
  expect 1 <= sizes.size <= 12 and sizes == sizes.sorted()
  for shown in flagged.contradictions {
    expect shown.legs.any(leg => not leg.is_even)
    for at, leg in shown.legs {
      (day, to) = (day_of(leg.hit_id), shown.legs[(at + 1) % shown.legs.size].from)
      game = games[day]
      expect usage_on(day, games) is :counts and db.is_contradicted(leg.hit_id)
      expect members.has(game.first) and members.has(game.second)
      expect (leg.from == game.first.name and to == game.second.name)
        or (game.is_even and leg.from == game.second.name and to == game.first.name)
      expect leg.summary
        == "{leg.from} was {if game.is_even { "even with" } else { "stronger than" }} {to}"

      rest = counted(games).filter(other => other != game)
      expect leg.is_cure == not members.any(who => is_stronger(who, who, rest))
    }
  }
}

// The coach has a button for each result without which fewer would be denied.
fn check_buttons(db: State, games: [Game]) {
  used = counted(games)
  at_first = denied(used)
  offered = review.listed(db, db.results.all().values()).filter(row => row.is_contradicted)
  for day, game in games {
    if usage_on(day, games) is not :counts or offered.any(row => row.id == id_on(day)) { continue }
    expect denied(used.filter(other => other != game)) == at_first
  }
}

fn check_club(games: [Game]) {
  (db, used) = (saved(games), counted(games))
  in_use = Evidence(db.results_in_use())
  club = ladder.arrange(db, in_use)
  expect club.result_count == used.size
  check_usages(db, games, in_use)
  check_buttons(db, games)

  for who in Who.all {
    mates = band_of(who, used).filter(mate => mate != who)
    expect in_use.bandmates(who.name).sorted() == mates.map(mate => Text(mate.name))
    check_place(who, club, used)
  }

  for flagged in club.loops { check_contradictions(db, flagged, games) }
  for each in club.ladders {
    for at, rung in each.rungs { expect rung.number == at + 1 }
  }
}

test "the ladder agrees with a plain model" (drawn: List<Game>) {
  check_club(drawn.filter(game => game.first != game.second))
}

// Games among any players soon make one large loop. These three triangles, and the bridges between
// them, often make several loops or ladders.
const thin_pairs: List<(Who, Who)> = [
  (:ann, :bo), (:bo, :cy), (:cy, :ann),
  (:di, :ed), (:ed, :flo), (:flo, :di),
  (:gus, :hal), (:hal, :ivy), (:ivy, :gus),
  (:cy, :di), (:flo, :gus),
]

type Verdict = first_stronger | even | second_stronger | unplayed

fn games_of(pairs: [(Who, Who)], verdicts: [Verdict]) -> List<Game> {
  var games = List<Game>()
  for at, (one, other) in pairs {
    if verdicts[at] is :unplayed { continue }
    (first, second) = if verdicts[at] is :second_stronger { (other, one) } else { (one, other) }
    games.push(Game { first, second, is_even: verdicts[at] is :even, is_set_aside: false })
  }

  games
}

test "the ladder of a thinly linked club agrees with that model" (verdicts: [Verdict; 11]) {
  check_club(games_of(thin_pairs, verdicts))
}

// These often have more contradictions than the ladder shows.
test "the coach of a crowded club can set aside every result that's at fault" (
  verdicts: [Verdict; 36],
) {
  pairs = Who.all.flat_map(one => Who.all[..Int(one)].map(other => (one, other)))
  games = games_of(pairs, verdicts)
  check_buttons(saved(games), games)
}
