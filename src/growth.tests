// Clubs of any size, for test/growth.py, which measures how each screen's work grows.
import server/backend { fake_user }
import ./ladder
import ./partners
import ./ranking/evidence { Evidence }
import ./result { Result }
import ./review
import ./round
import ./state { Player, State, empty_club }

type Shape =
  | one_band
  | noisy_band
  | ring
  | backward_ring
  | even_ring
  | chain
  | backward_chain
  | star
  | triangles

// The games that this player has with higher numbers: who was first, who was second, and whether it
// was even. The numbers go round to 0 after the last.
fn Shape.games(self, n: Int, size: Int) -> List<(Int, Int, Bool)> {
  match self {
    :one_band => List.filled_by(10, gap => (n, n + gap + 1, true))
    :noisy_band => List.filled_by(10, gap => (n, n + gap + 1, gap < 3))
    :ring => [(n, n + 1, false)]
    :backward_ring => [(n + 1, n, false)]
    :even_ring => [(n, n + 1, n > 0)]
    _ if n == size - 1 => []
    :chain => [(n, n + 1, false)]
    :backward_chain => [(n + 1, n, false)]
    :star => [(0, n + 1, true)]
    :triangles => if n % 3 == 2 {
      [(n, n - 2, false), (n, n + 1, false)]
    } else {
      [(n, n + 1, false)]
    }
  }
}

fn club_of(shape: Shape, size: Int) -> State {
  var db = empty_club()
  for number in 0..size {
    db.players.insert("{number}", Player("{number}"))
    for (first, second, is_even) in shape.games(number, size) {
      hit_id = db.results.size().zero_pad(6)
      db.results.insert(hit_id, Result {
        hit_id,
        first: "{first % size}",
        second: "{second % size}",
        is_even,
        played_at: Moment.epoch(),
      })
    }
  }

  db
}

type Screen = home | ladder | results | round

// Returns a count from the reply, so that the work can't be skipped.
fn open(screen: Screen, shape: Shape, size: Int) -> Int {
  db = club_of(shape, size)
  match screen {
    :home => partners.my_band(fake_user("0"), db, Moment.epoch()).suggestions.size
    :ladder => ladder.arrange(db, Evidence(db.results_in_use())).loops.size
    :results => review.listed(db, db.results.all().values()).size
    :round => round.propose(db, db.players.all().keys(), Moment.epoch()).left_over.size
  }
}
