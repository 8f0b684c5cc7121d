// Compares the round with a slow, plain model of the rules in NOTES.md, on drawn clubs.
import server/saved_state { fake_tx }
import ../share/play_time { PlayTime }
import ../share/progress { Progress }
import ./access
import ./hit { Hit, Plan }
import ./introduction { Introduction }
import ./result { Result }
import ./round { in_words, propose }
import ./state { Player, SetAside, State, empty_club }

// Neither the ids nor the names' bytes are in alphabetical order.
table Who | id: Str | called: Str {
  ann     | "7"     | "ann"
  ben     | "3"     | "Ben"
  cy      | "6"     | "cy"
  di      | "1"     | "DI"
  emile   | "8"     | "Émile"
  eve     | "2"     | "Eve"
  flo     | "5"     | "flo"
  gus     | "4"     | "Gus"
}

type Fate = even | first_stronger | set_aside | unrated | booked | unanswered | lapsed | called_off
data Meeting { first: Who, second: Who, fate: Fate }
type Meetings = List<Meeting> where it.size <= 14

// Each is a moment short of a limit, or exactly on it.
table Age    | ago: Duration {
  almost_14  | 336h - 1ms
  exactly_14 | 336h
  almost_90  | 2160h - 1ms
  exactly_90 | 2160h
}

data Earlier { one: Who, other: Who, age: Age, was_passed: Bool }

data Club {
  meetings: Meetings,
  earlier: [Earlier; 3],
  times: [(PlayTime?, PlayTime?); 8],
  resting: Who?,
  leaver: Who?,
}

fn Club.hits(self) -> List<Meeting> { @meetings.filter(it => it.first != it.second) }
fn Club.introductions(self) -> List<Earlier> { @earlier.filter(it => it.one != it.other) }

fn Club.times_of(self, who: Who) -> List<PlayTime> {
  (one, other) = @times[Int(who)]
  PlayTime.all.filter(time => one == time or other == time)
}

// ## The real club

const today = Moment.epoch() + 24h * 100

fn saved(club: Club) -> State {
  var db = empty_club()
  for who in Who.all {
    var player = Player(who.called)
    player.times = club.times_of(who)
    player.is_available = club.resting != who
    player.has_left = club.leaver == who
    db.players.insert(who.id, player)
  }

  for day, meeting in club.hits() { save_hit(edit db, meeting, day) }
  for number, made in club.introductions() {
    db.introductions.insert("{number}", Introduction {
      one: made.one.id,
      other: made.other.id,
      coach: "zoe",
      at: today - made.age.ago,
      saved_as: if made.was_passed { Progress.passed } else { :open },
    })
  }

  db
}

fn save_hit(edit db: State, meeting: Meeting, day: Int) {
  (hit_id, sent_at, fate) = ("{day}", Moment.epoch() + 24h * day, meeting.fate)
  (first, second) = (meeting.first.id, meeting.second.id)
  starts = if fate is :booked | :unanswered { today + 1h } else { sent_at + 1h }
  db.hits.insert(hit_id, Hit {
    host: first,
    guest: second,
    plan: Plan { starts },
    sent_at,
    status: match fate {
      :unanswered | :lapsed => :invited
      :called_off => :called_off
      else => :accepted
    },
  })

  if fate is :even | :first_stronger | :set_aside {
    db.results.insert(hit_id, Result {
      hit_id,
      first,
      second,
      is_even: fate is :even,
      played_at: starts,
    })
  }

  if fate is :set_aside {
    db.set_asides.insert(hit_id, SetAside { coach: "zoe", at: starts })
  }
}

// ## The model

fn Club.hits_between(self, one: Who, other: Who) -> List<Meeting> {
  @hits()
    .filter(it => (it.first, it.second) == (one, other) or (it.first, it.second) == (other, one))
}

fn Club.is_a_step(self, from: Who, to: Who) -> Bool {
  latest = @hits_between(from, to).last_where(it => it.fate is :even | :first_stronger | :set_aside)
    else return false
  latest.fate is :even or (latest.fate is :first_stronger and latest.first == from)
}

// The others whom this player reaches.
fn Club.reached_by(self, start: Who) -> List<Who> {
  var reached: List<Who> = [start]
  while Who.all.first_where(to => not reached.has(to) and reached.any(from => @is_a_step(from, to)))
      is some(next) {
    reached.push(next)
  }

  reached.filter(who => who != start)
}

fn Club.is_free(self, who: Who) -> Bool {
  @resting != who
    and @leaver != who
    and not @introductions()
      .any(it => (it.one == who or it.other == who) and it.age is :almost_14 and not it.was_passed)
}

fn Club.may_meet(self, one: Who, other: Who) -> Bool {
  (mine, theirs) = (@times_of(one), @times_of(other))
  @hits_between(one, other).all(it => it.fate is :lapsed | :called_off)
    and @introductions().all(
      it => it.age is :exactly_90
        or not ([it.one, it.other].has(one) and [it.one, it.other].has(other))
    )
    and (mine.is_empty() or theirs.is_empty() or mine.any(time => theirs.has(time)))
}

fn modeled(club: Club) -> List<Text> {
  reach = Who.all.map(who => club.reached_by(who))
  standings =
    Who.all.map(who => Int(reach[Int(who)].size) - reach.count(reached => reached.has(who)))
  words = Who.all.map(who => "{who.called} {standings[Int(who)]}")
  var waiting = Who.all.filter(who => club.is_free(who)), lines = List<Text>()
  for gap in 0..2 * Who.all.size {
    for at, one in Who.all {
      for to, other in Who.all {
        if at < to
            and (standings[at] - standings[to]).abs() == gap
            and waiting.has(one)
            and waiting.has(other)
            and reach[at].has(other) == reach[to].has(one)
            and club.may_meet(one, other) {
          lines.push("{words[at]} with {words[to]}")
          waiting.retain(who => who != one and who != other)
        }
      }
    }
  }

  lines + waiting.map(who => words[Int(who)])
}

test "the round is the model's" (club: Club) {
  (db, accounts) = (saved(club), fake_tx("zoe", today).members)
  free = db.players.all().keys().filter(id => access.why_not_free(db, accounts, today, id) is none)
  expect in_words(propose(db, free, today)) == modeled(club)
}

test "a tie between two namesakes' pairs goes by their other names" {
  var db = empty_club()
  for (id, name, time) in [
    ("1", "Head coach", PlayTime.saturdays),
    ("2", "HEAD COACH", :sundays),
    ("3", "Zed", :saturdays),
    ("4", "Tom", :sundays),
  ] {
    var player = Player(name)
    player.times = [time]
    db.players.insert(id, player)
  }

  expect in_words(propose(db, db.players.all().keys(), today))
    == ["HEAD COACH 0 with Tom 0", "Head coach 0 with Zed 0"]
}
