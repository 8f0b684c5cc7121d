// The ladder of bands, as the coach sees it.
import server/backend { Staff }
import ./access
import ./contradictions { Contradiction }
import ./ranking/circles { find_circles }
import ./ranking/evidence { Evidence }
import ./ranking/loops { find_loops }
import ./ranking/rungs { Span, find_spans }
import ./state { State }

// `stronger_than` and `weaker_than` name the other bands that its players have results with.
pub data Band {
  name: Text,
  players: List<Text>,
  span: Span?,
  stronger_than: List<Text>,
  weaker_than: List<Text>,
}

pub data Rung { key number: Int, bands: List<Band> }
pub data Ladder { rungs: List<Rung> }

// Its id is one of its players', which lasts while other results come and go.
pub data Loop {
  key id: Text,
  bands: List<Band> = [],
  contradictions: List<Contradiction> = [],
  contradiction_count: Int = 0,  // This includes those that aren't shown.
}

// Groups that no result connects can't be compared, so each has a ladder of its own.
pub data Ranking {
  ladders: List<Ladder> = [],
  loops: List<Loop> = [],
  unplaced: List<Text>,
  result_count: Int,
}

// A query's name is its address, so this keeps its old one. It has nothing to do with a player's
// standing in a round.
export query standings(coach: Staff, db: State) -> Ranking {
  arrange(db, access.whole_club(db, coach))
}

pub fn arrange(db: State, club: Evidence) -> Ranking {
  var found = Ranking { unplaced: unplaced(db, club), result_count: club.results.size }
  for part in club.parts() { add_part(edit found, db, part) }
  found
}

fn unplaced(db: State, club: Evidence) -> List<Text> {
  rows = db.players.all()
    .to_list()
    .filter(((id, player)) => not player.has_left and not club.players.has(id))
  rows.map(((_, player)) => Text(player.name())).sorted()
}

fn add_part(edit found: Ranking, db: State, part: Evidence) {
  loop_of = find_loops(part.network)
  spans = find_spans(part.network, loop_of)
  roster = Roster(db, part)
  var rungs = Map<Int, Rung>(), flagged = Map<Size?, Loop>()
  for number in roster.members.keys().sorted_by(number => roster.name_of(number)) {
    band = roster.band(part, number, spans[number])
    if band.span is some(span) {
      rungs.get_or_insert(span.rung(), Rung { number: span.rung(), bands: [] }).bands.push(band)
    } else {
      flagged.get_or_insert(loop_of[number], Loop { id: part.players[number] }).bands.push(band)
    }
  }

  if rungs.size > 0 {
    found.ladders.push(Ladder { rungs: rungs.values().sorted_by(rung => rung.number) })
  }

  every_circle = find_circles(part.network)
  for number, each in flagged {
    own_circles = every_circle.filter(circle => loop_of[circle[0].from] == number)
    found.loops.push(Loop {
      ..each,
      contradictions: contradictions.describe(db, part, own_circles),
      contradiction_count: own_circles.size,
    })
  }
}

// Who is in each band. A band's number is that of one of its players.
data Roster { band_of: List<Size>, members: Map<Size, List<Text>> }

fn Roster.new(db: State, part: Evidence) -> Roster {
  band_of = part.network.bands()
  var members = Map<Size, List<Text>>()
  for number, id in part.players {
    members.get_or_insert(band_of[number], []).push(db.player(id).label())
  }

  for _, edit names in members { names.sort() }
  Roster { band_of, members }
}

fn Roster.name_of(self, number: Size) -> Text {
  names = @members[number]
  if names.size == 1 { names[0] } else { "{names[0]}'s band" }
}

fn Roster.band(self, part: Evidence, number: Size, span: Span?) -> Band {
  var weaker = Set<Size>(), stronger = Set<Size>()
  for link in part.network.links {
    (upper, lower) = (@band_of[link.first], @band_of[link.second])
    if upper == number and lower != number { weaker.add(lower) }
    if lower == number and upper != number { stronger.add(upper) }
  }

  Band {
    name: @name_of(number),
    players: @members[number],
    span,
    stronger_than: @names_of(weaker),
    weaker_than: @names_of(stronger),
  }
}

fn Roster.names_of(self, numbers: Set<Size>) -> List<Text> {
  var names = List<Text>()
  for number in numbers { names.push(@name_of(number)) }
  names.sorted()
}
