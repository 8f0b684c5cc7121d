// The coach's side of introductions: sending, withdrawing and listing them, and reminding players.
import calls
import fields
import server/backend { Now, Staff, Tx }
import server/members { Members }
import ../share/pair { Pair }
import ../share/progress { Progress }
import ./access
import ./endings
import ./introduction { Introduction }
import ./mail/introduction_mail
import ./mail/reminder_mail
import ./outcome { Outcome, arranged_hit, outcome_of }
import ./state { State }

// Introduces all of these pairs, or else none of them.
export mutation send(_: Staff, edit db: State, edit tx: Tx, pairs: List<Pair>) {
  if pairs.is_empty() { fail calls.invalid("Choose at least one pair.") }
  var paired = Set<Text>()
  for pair in pairs {
    invariant every id: Text {
      is_sent_or_kept(old db, db, tx.members, tx.user_id, tx.now, id)
    }

    check_may_introduce(db, tx.members, tx.now, pair, paired)
    for player in [pair.one, pair.other] { paired.add(player) }

    // These have lapsed. Unless that's saved, setting the clock back could give someone two.
    endings.end_for_player(edit db, pair.one, :lapsed, tx.now)
    endings.end_for_player(edit db, pair.other, :lapsed, tx.now)
    prove every id: Text {
      is_sent_or_kept(old db, db, tx.members, tx.user_id, tx.now, id)
    }

    prove every id: Text {
      if db.introductions.row(id) is some(made) {
        not is_open_to_either(made, pair.one, pair.other)
      }
    }

    db.introductions.insert(tx.new_id(), Introduction {
      one: pair.one,
      other: pair.other,
      coach: tx.user_id,
      at: tx.now,
    })

    introduction_mail.queue(edit tx, pair)
  }
}

// `paired` has the players of the pairs that are sent before this one, in the same step.
fn check_may_introduce(db: State, accounts: Members, now: Moment, pair: Pair, paired: Set<Text>) {
  claim if succeeds {
    pair.one != pair.other
      and may_be_invited(db, accounts, pair.one)
      and may_be_invited(db, accounts, pair.other)
      and not db.has_hit_planned(pair.one, pair.other, now)
      and every id: Text {
        if db.introductions.row(id) is some(made)
            and is_open_to_either(made, pair.one, pair.other) {
          made.progress(now) is :lapsed
        }
      }
  }

  (some(one), some(other)) = (db.players.get(pair.one), db.players.get(pair.other))
    else fail calls.not_found("There's no such player.")

  refused = "Nothing was sent. {one.name()} and {other.name()} can't be introduced"
  if pair.one == pair.other {
    fail calls.invalid("{refused}: it takes two different players.")
  }

  for id in [pair.one, pair.other] {
    name = db.player(id).name()
    if paired.has(id) {
      fail calls.invalid("{refused}: {name} is in another of these pairs.")
    }

    if access.why_not_free(db, accounts, now, id) is some(reason) {
      fail calls.invalid("{refused}: {name} {reason}.")
    }
  }

  if db.has_hit_planned(pair.one, pair.other, now) {
    fail calls.invalid("{refused}: they already have a hit planned together.")
  }
}

export mutation withdraw(coach: Staff, edit db: State, edit tx: Tx, id: Text) {
  made = access.introduction_to_withdraw(db, coach, tx.now, id)
  endings.end(edit db, id, made, :withdrawn, tx.now)
}

// This does the same whoever has answered, even both, so that the coach learns nothing from it.
export mutation remind(coach: Staff, edit db: State, edit tx: Tx, id: Text) {
  claim never uses State.has_rated

  // A hit's mails are only queued by the change that first saves it as reminded.
  spec was = old db
  claim reminder_mail.queue.calls.size <= 1
  claim before reminder_mail.queue(_, queued, _) { not was.reminders.has(queued) }
  claim every queued: Text {
    if reminder_mail.queue(hit_id: queued) called { db.reminders.has(queued) }
  }

  (hit_id, hit) = access.hit_to_remind(db, coach, tx.now, id)
  db.reminders.insert(hit_id, tx.now)
  reminder_mail.queue(edit tx, hit_id, hit)
}

pub data ListedIntroduction {
  id: Text,
  players: Text,
  coach: Text,
  at: Moment,
  progress: Progress,
  outcome: Outcome?,
}

pub ListedIntroduction is fields.Fields

// The newest comes first.
export query list(coach: Staff, db: State, now: Now) -> List<ListedIntroduction> {
  claim never uses State.has_rated

  access.every_introduction(db, coach).reversed().map(((id, made)) => ListedIntroduction {
    id,
    players: "{db.player(made.one).label()} with {db.player(made.other).label()}",
    coach: db.player(made.coach).name(),
    at: made.at,
    progress: made.progress(now),
    outcome: arranged_hit(db, id, made).map(((hit_id, hit)) => outcome_of(db, now, hit_id, hit)),
  })
}

// ## What the claims mean

// An earlier introduction has at most been saved as lapsed. A new one is this coach's, and is the
// only open one of two players who may be introduced.
spec fn is_sent_or_kept(
  before: State,
  db: State,
  accounts: Members,
  coach: Str,
  now: Moment,
  id: Text,
) -> Bool {
  made = db.introductions.row(id) else return before.introductions.row(id) is none
  if before.introductions.row(id) is some(was) {
    return made == was
      or (was.saved_as is :open
        and was.progress(now) is :lapsed
        and made == Introduction { ..was, saved_as: :lapsed })
  }

  made.coach == coach
    and made.at == now
    and made.saved_as is :open
    and may_be_invited(before, accounts, made.one)
    and may_be_invited(before, accounts, made.other)
    and not before.has_hit_planned(made.one, made.other, now)
    and every other_id: Text {
      if db.introductions.row(other_id) is some(other)
          and is_open_to_either(other, made.one, made.other) {
        other_id == id
      }
    }
}

spec fn may_be_invited(db: State, accounts: Members, id: Str) -> Bool {
  db.players.row(id) is some(player)
    and not player.has_left
    and player.is_available
    and accounts.get(id)?.invited != true
}

spec fn is_open_to_either(made: Introduction, one: Str, other: Str) -> Bool {
  made.is_open_to(one) or made.is_open_to(other)
}
