// Plays drawn seasons through the real mutations, and compares each player's band and suggestions
// with a slow, plain model.
import server/backend { fake_user }
import server/saved_state { fake_tx }
import ../share/impression { Impression }
import ../share/play_time { PlayTime }
import ./hit { Plan }
import ./impressions
import ./invitations
import ./partners
import ./state { Player, SetAside, State, empty_club }

// The ids go backward, so that an order by name isn't also the order of the rows.
table Who | id: Str {
  ann     | "6"
  bo      | "5"
  cy      | "4"
  di      | "3"
  ed      | "2"
  flo     | "1"
}

// What became of an invitation.
type Fate =
  | even
  | rated(by_host: Impression, by_guest: Impression)
  | set_aside
  | half_rated
  | unrated
  | booked
  | unanswered
  | lapsed
  | declined
  | withdrawn
  | called_off

data Meeting { host: Who, guest: Who, fate: Fate }
type Meetings = List<Meeting> where it.size <= 40

// It begins with some even games, or few clubs would have a band to suggest from.
data Season {
  evens: [(Who, Who); 6],
  later: Meetings,
  times: [(PlayTime, PlayTime); 6],
  resting: Who?,
  leaver: Who?,
}

fn Season.times_of(self, who: Who) -> List<PlayTime> {
  (one, other) = @times[Int(who)]
  PlayTime.all.filter(time => time == one or time == other)
}

fn Meeting.is_between(self, one: Who, other: Who) -> Bool {
  (@host, @guest) == (one, other) or (@host, @guest) == (other, one)
}

// Leaves out the invitations that the server refuses, which invitations.tests covers.
fn Season.meetings(self) -> List<Meeting> {
  var sent = List<Meeting>()
  for next in @evens.map(((host, guest)) => Meeting { host, guest, fate: :even }) + @later {
    is_waiting = sent.any(it => it.is_between(next.host, next.guest) and it.fate is :unanswered)
    if next.host != next.guest and not is_waiting { sent.push(next) }
  }

  sent
}

// ## The real club

// One invitation is sent each day before this. Those still planned are for after it.
const today = Moment.epoch() + 24h * 50

fn played_out(season: Season) -> State {
  var db = empty_club()
  for who in Who.all {
    var player = Player(who.name)
    player.times = season.times_of(who)
    db.players.insert(who.id, player)
  }

  for day, meeting in season.meetings() { play_out(edit db, meeting, day) }
  if season.resting is some(who) {
    _ = db.players.update(who.id, player => { player.is_available = false })
  }

  if season.leaver is some(who) {
    _ = db.players.update(who.id, player => { player.has_left = true })
  }

  db
}

fn play_out(edit db: State, meeting: Meeting, day: Int) {
  (host, guest) = (fake_user(meeting.host.id), fake_user(meeting.guest.id))
  sent_at = Moment.epoch() + 24h * day
  starts = if meeting.fate is :booked | :unanswered { today + 6h * (day + 1) } else { sent_at + 1h }
  var by_host = fake_tx(host.id, sent_at), by_guest = fake_tx(guest.id, sent_at)
  id = invitations.send(host, edit db, edit by_host, guest.id, Plan { starts })
  match meeting.fate {
    :unanswered | :lapsed => {}
    :declined => invitations.decline(guest, edit db, edit by_guest, id)
    :withdrawn => invitations.withdraw(host, edit db, edit by_host, id)
    else => invitations.accept(guest, edit db, edit by_guest, id)
  }

  by_host = fake_tx(host.id, starts)
  by_guest = fake_tx(guest.id, starts)
  if both_said(meeting.fate) is some((host_says, guest_says)) {
    impressions.give(host, edit db, edit by_host, id, host_says)
    impressions.give(guest, edit db, edit by_guest, id, guest_says)
  }

  match meeting.fate {
    :half_rated => impressions.give(host, edit db, edit by_host, id, :even)
    :called_off => invitations.call_off(guest, edit db, edit by_guest, id)
    :set_aside => db.set_asides.insert(id, SetAside { coach: host.id, at: starts })
    else => {}
  }
}

fn both_said(fate: Fate) -> (Impression, Impression)? {
  match fate {
    :even | :set_aside => (Impression.even, Impression.even)
    :rated(by_host, by_guest) => (by_host, by_guest)
    else => none
  }
}

// ## The model

fn are_even(one: Who, other: Who, meetings: [Meeting]) -> Bool {
  latest = meetings.last_where(
    it => it.is_between(one, other)
      and both_said(it.fate) is some((:even, :even) | (:weaker, :stronger) | (:stronger, :weaker))
  )
  latest?.fate is some(:even | :rated(:even, :even))
}

fn band_of(who: Who, meetings: [Meeting]) -> List<Who> {
  var band: List<Who> = [who]
  for _ in Who.all {
    band =
      Who.all.filter(other => band.any(mate => mate == other or are_even(mate, other, meetings)))
  }

  band
}

fn are_untried(one: Who, other: Who, meetings: [Meeting]) -> Bool {
  meetings.all(
    it => not it.is_between(one, other) or it.fate is :lapsed | :declined | :withdrawn | :called_off
  )
}

data Card { name: Text, through: List<Text>, shared_times: List<PlayTime> }

fn names(players: [Who]) -> List<Text> { players.map(who => Text(who.name)) }

// Those who share a time come first, and then those with more partners in common.
fn in_order(cards: [Card]) -> List<Card> {
  var ordered = List<Card>()
  for shares_a_time in [true, false] {
    for in_common in reverse 0..Who.all.size {
      ordered += cards.filter(
        card => (card.shared_times.size > 0) == shares_a_time and card.through.size == in_common
      )
    }
  }

  ordered
}

test "each player's band and suggestions agree with a plain model" (season: Season) {
  (db, meetings) = (played_out(season), season.meetings())
  for me in Who.all.filter(who => season.leaver != who) {
    mates = band_of(me, meetings).filter(mate => mate != me and season.leaver != mate)
    cards = mates
      .filter(mate => season.resting != mate and are_untried(me, mate, meetings))
      .map(mate => Card {
        name: mate.name,
        through: names(
          Who.all.filter(it => are_even(me, it, meetings) and are_even(mate, it, meetings))
        ),
        shared_times: season.times_of(me).filter(time => season.times_of(mate).has(time)),
      })

    shown = partners.my_band(fake_user(me.id), db, today)
    expect shown.mates == names(mates)
    expect shown.suggestions.map(it => Card {
      name: it.partner.name,
      through: it.through,
      shared_times: it.shared_times,
    }) == in_order(cards)
  }
}
