// Who may see and do what. Queries and mutations get their rows from these functions, and don't
// test the user themselves. sealed.stet does the same for impressions.
import calls
import server/backend { Staff, User }
import server/members { Members }
import ../share/stage { Stage }
import ./hit { Hit }
import ./hit_stage { stage_of }
import ./introduction { Introduction }
import ./outcome { arranged_hit, outcome_of }
import ./ranking/evidence { Evidence, are_joined }
import ./result { Result }
import ./state { Player, State }

// The user's fellow players who are still at the club, with their ids.
pub fn clubmates(db: State, user: User) -> List<(Text, Player)> {
  claim every (id, player) in result {
    id != user.id and not player.has_left and db.players.row(id) == player
  }

  claim every id: Text {
    if id != user.id and db.players.row(id)?.has_left == false {
      any mate in result { mate.0 == id }
    }
  }

  db.players.all().to_list().filter(((id, player)) => id != user.id and not player.has_left)
}

// Whether a coach has invited them, and they haven't chosen a password. Their account is asked, and
// not their row, so this also knows those whom an earlier release invited.
pub fn has_yet_to_join(accounts: Members, id: Str) -> Bool { accounts.get(id)?.invited == true }

// Fails unless `id` is someone whom the user may invite.
pub fn check_may_invite(db: State, accounts: Members, user: User, id: Str) {
  if id == user.id {
    fail calls.invalid("It takes two. Choose someone else to invite.")
  }

  guest = db.players.get(id) else fail calls.not_found("There's no such player.")
  if guest.has_left { fail calls.invalid("{guest.name()} has left the club.") }
  if has_yet_to_join(accounts, id) { fail calls.invalid("{guest.name()} hasn't joined yet.") }
  if not guest.is_available {
    fail calls.invalid("{guest.name()} isn't taking invitations just now.")
  }
}

// ## Hits

pub data OwnHit { id: Text, hit: Hit, partner_id: Text, stage: Stage }

pub fn own_hits(db: State, user: User, now: Moment) -> List<OwnHit> {
  // These are all of the user's hits, and nobody else's.
  claim every own in result {
    db.hits.row(own.id) == own.hit and own.hit.is_between(user.id, own.partner_id)
  }

  claim every id: Text {
    if db.hits.row(id) is some(hit) and (hit.host == user.id or hit.guest == user.id) {
      any own in result { own.id == id }
    }
  }

  db.hits.all_with_key(it => it.player, user.id).to_list().map(((id, hit)) => OwnHit {
    id,
    hit,
    partner_id: hit.partner_of(user.id),
    stage: stage_of(db, user.id, now, id, hit),
  })
}

pub type HitAction = accept | decline | withdraw | call_off | rate

// Returns the hit if the user may do `action` to it now. Otherwise the page shows why they may not.
pub fn hit_for(db: State, user: User, now: Moment, id: Str, action: HitAction) -> Hit {
  if db.hits.get(id) is some(hit) and hit.has_player(user.id) {
    if refusal(stage_of(db, user.id, now, id, hit), action) is some(reason) {
      fail calls.forbidden(reason)
    }

    return hit
  }

  fail calls.not_found("That isn't one of your hits.")
}

// The first row that matches wins.
table refusal(stage: Stage, action: HitAction) -> Str? {
  :to_rate              | :rate               => none
  :booked               | :rate               => "This hit hasn't begun yet."
  :to_answer            | :accept or :decline => none
  :sent                 | :withdraw           => none
  :booked or :to_rate   | :call_off           => none
  :to_answer            | _                   => "Accept or decline this invitation first."
  :sent                 | _                   => "Your partner has to answer this invitation first."
  :booked or :to_rate   | _                   => "This invitation has been accepted. You can still call the hit off."
  :waiting or :finished | _                   => "You've already given your impression of this hit, and it's final."
  :declined             | _                   => "This invitation was declined."
  :withdrawn            | _                   => "This invitation was withdrawn."
  :called_off           | _                   => "This hit was called off."
  :lapsed               | _                   => "This invitation wasn't answered in time. Send a new one."
  :partner_left         | _                   => "Your partner has left the club."
}

// ## Bands

// All that a player may know of the bands: who else is in theirs, each with the partners whom the
// two of them have both found even.
pub fn own_band(db: State, user: User) -> Map<Text, List<Text>> {
  claim every id: Text {
    result.has(id) == (id != user.id and are_joined(db.results_in_use(), user.id, id))
  }

  in_use = Evidence(db.results_in_use())
  in_common = in_use.evens_in_common(user.id)
  Map.of(in_use.bandmates(user.id), id => (id, in_common.get(id) else []))
}

// Only a coach may see how everyone compares.
pub fn every_result(db: State, _coach: Staff) -> List<Result> { db.results.all().values() }
pub fn whole_club(db: State, _coach: Staff) -> Evidence { Evidence(db.results_in_use()) }

// ## Introductions

// Why a coach can't introduce this player to anyone, in words that follow their name.
pub fn why_not_free(db: State, accounts: Members, now: Moment, id: Str) -> Literal? {
  player = db.player(id)
  if player.has_left { return "has left the club" }
  if has_yet_to_join(accounts, id) { return "hasn't joined yet" }
  if not player.is_available { return "isn't taking invitations just now" }
  if db.open_introduction(id, now) is not none { return "already has an open introduction" }
  none
}

// `accounts` may have been read just before `db`, and so lack someone who has just been invited.
pub fn free_players(db: State, _coach: Staff, accounts: Members, now: Moment) -> List<Text> {
  db.players.all()
    .keys()
    .filter(id => accounts.get(id) is not none and why_not_free(db, accounts, now, id) is none)
}

// Only a coach may see other players' introductions. The oldest comes first.
pub fn every_introduction(db: State, _coach: Staff) -> List<(Text, Introduction)> {
  db.introductions.all().to_list()
}

// Only its two players may say "No thanks", and nobody else is told that it exists.
pub fn introduction_to_pass(db: State, user: User, now: Moment, id: Str) -> Introduction {
  if db.introductions.get(id) is some(made) and (made.one == user.id or made.other == user.id) {
    return still_open(made, now)
  }

  fail calls.not_found("That isn't one of your introductions.")
}

pub fn introduction_to_withdraw(db: State, _coach: Staff, now: Moment, id: Str) -> Introduction {
  still_open(
    db.introductions.get(id) else fail calls.not_found("There's no such introduction."),
    now,
  )
}

// Returns this introduction's hit, with its id, if it can be reminded now.
pub fn hit_to_remind(db: State, _coach: Staff, now: Moment, id: Str) -> (Text, Hit) {
  made = db.introductions.get(id) else fail calls.not_found("There's no such introduction.")
  (hit_id, hit) = arranged_hit(db, id, made) else fail calls.invalid("They haven't arranged a hit.")
  match outcome_of(db, now, hit_id, hit) {
    :waiting => (hit_id, hit)
    :reminded => fail calls.invalid("They've already been reminded of that hit.")
    :booked(_) => fail calls.invalid("That hit hasn't begun yet.")
    :closed => fail calls.invalid("One of them has left the club.")
    :called_off => fail calls.invalid("That hit was called off.")
    :agreed(_) => fail calls.invalid("That hit already has a result.")
  }
}

fn still_open(made: Introduction, now: Moment) -> Introduction {
  if made.progress(now) is not :open { fail calls.invalid("That introduction has already ended.") }
  made
}
