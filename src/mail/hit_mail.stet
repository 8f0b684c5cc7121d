// Tells a player by email what has become of their hits, or what the coach asks of them. A mail
// never has an impression in it, and leaves the time to the page, which knows the reader's time
// zone.
import error { Verdict }
import json { Json }
import logging
import smtp
import server/backend { Tx }
import server/jobs
import server/mail
import server/members
import server/rules
import ../hit { Hit }
import ../introduction { Pair }
import ../state { State, database }
import ./mail_settings { Mailer }
import ./news { Line, News, Unsent }

// Only a reminder has a `hit_id`.
data Notice { from: Text, to: Text, news: News, hit_id: Text? = none }
Notice is Json { is_saved = true }

// A queue's jobs run in any order. So each line of news has just one, which mails the first in it.
data Lines {}

Lines is jobs.Queue {
  name = "news"
  Value = Line
}

// An earlier release queued its news here too, under the partner's id.
data Introductions {}

Introductions is jobs.Queue {
  name = "hit_mail"
  Value = Notice
}

// These have a queue of their own, since a reminder is better lost than repeated.
data Reminders {}

Reminders is jobs.Queue {
  name = "reminders"
  Value = Notice
}

// How long a mail is tried for while the relay won't take it. That's also a queue's default.
const patience = 72h

// Queues a mail to the partner of whoever is making this change.
pub fn tell_partner(edit db: State, edit tx: Tx, hit: Hit, news: News) {
  line = Line { from: tx.user_id, to: hit.partner_of(tx.user_id) }
  queue(edit db, edit tx, line, Unsent { news, since: tx.now })
}

// Puts this news at the back of its line.
pub fn queue(edit db: State, edit tx: Tx, line: Line, unsent: Unsent) {
  is_first = db.add_unsent(line, unsent)
  if is_first { Lines {}.add(edit tx, line.from, line) }
}

// This runs at start-up, so the news that an earlier release left goes before any that's newer.
pub fn line_up_earlier_news() {
  database.change(rules.no_caller(), (db, tx) => {
    var earlier = List<jobs.Job<Notice>>()
    for id in db.players.all().keys() {
      while Introductions {}.first_for(tx, id) is some(job) {
        Introductions {}.cancel(edit tx, job)
        earlier.push(job)
      }
    }

    spec before = db
    for job in earlier.sorted_by(it => it.added_at) {
      invariant db.extends_lines_of(before)

      Notice { from, to, news, .. } = job.value
      queue(edit db, edit tx, Line { from, to }, Unsent { news, since: job.added_at })
    }
  })
}

// Queues a mail to each of the two. Owners take turns, so a whole round doesn't hold up other mail.
pub fn tell_introduced(edit tx: Tx, pair: Pair) {
  for (from, to) in [(pair.one, pair.other), (pair.other, pair.one)] {
    Introductions {}.add(edit tx, "introductions", Notice { from, to, news: :introduced })
  }
}

// Queues a reminder for each player. Whether they owe an impression is asked when it's sent.
pub fn queue_reminders(edit tx: Tx, hit_id: Str, hit: Hit) {
  for (from, to) in [(hit.host, hit.guest), (hit.guest, hit.host)] {
    Reminders {}.add(edit tx, to, Notice { from, to, news: :reminded, hit_id })
  }
}

// Sends the news until the server stops.
pub fn send_news(mailer: Mailer) {
  // A line would stop for good if its job were given up, so `send_first` gives up on a mail
  // instead.
  Lines {}.run(
    database,
    :one_peer,
    job => send_first(mailer, job),
    (db, tx, line, _) => move_up(edit db, edit tx, line),
    options: jobs.Options { give_up: :not_ever },
  )
}

// Returns once the line's first mail has gone, or never will.
fn send_first(mailer: Mailer, job: jobs.Job<Line>) {
  Unsent { news, since } =
    database.state().first_unsent(job.value) else panic("an empty line has no job")
  notice = Notice { from: job.value.from, to: job.value.to, news }
  verdict = send(mailer, job.idempotency_key, notice) else return
  jobs.require_sent(verdict) catch why {
    if verdict is not :give_up(_, _) and Clock.now() - since < patience { fail why }
    logging.error("a mail about a hit was given up: {why}")
  }
}

fn move_up(edit db: State, edit tx: Tx, line: Line) {
  has_more = db.remove_first_unsent(line)
  if has_more { Lines {}.add(edit tx, line.from, line) }
}

// The same for introductions.
pub fn send_introductions(mailer: Mailer) {
  Introductions {}.run_calls(database, :one_peer, job => {
    verdict = send(mailer, job.idempotency_key, job.value) else return
    jobs.require_sent(verdict)
  })
}

// The same for reminders. One that may have gone, as in a crash, isn't tried again.
pub fn send_reminders(mailer: Mailer) {
  at_most_once = jobs.Options { give_up: :after_tries(1) }
  Reminders {}.run_calls(
    database,
    :one_peer,
    job => send_reminder(mailer, job),
    options: at_most_once,
  )
}

fn send_reminder(mailer: Mailer, job: jobs.Job<Notice>) {
  verdict = send(mailer, job.idempotency_key, job.value) else return

  // A try that the relay didn't take isn't a reminder's one try.
  if verdict is :retry(why) | :busy(why) and Clock.now() - job.added_at < patience {
    fail jobs.again_in(max(why.wait(), 1m))
  }

  jobs.require_sent(verdict)
}

// Whether a reminder's reader has yet to give their impression, and still can.
fn is_owed(db: State, reminder: Notice) -> Bool {
  claim if result {
    reminder.hit_id is some(id) and not db.has_rated(id, reminder.to)
  }

  hit_id = reminder.hit_id else return false
  not db.has_rated(hit_id, reminder.to)
    and db.hits.get(hit_id)?.status == :accepted
    and not db.player(reminder.from).has_left
}

// Tries the mail once, or returns none if it's not to be sent. `key` is the same at each try.
fn send(mailer: Mailer, key: Str, notice: Notice) -> Verdict<Text>? {
  // Nobody is reminded of an impression that they've given, even since the coach asked.
  claim before deliver(_, _, _, _) {
    notice.news is not :reminded or last is_owed(_, notice) returned true
  }

  if not database.state().player(notice.to).gets_mail() { return none }
  if notice.news is :reminded and not is_owed(database.state(), notice) { return none }
  account = try database.members().get(notice.to)

  // An earlier release let players invite someone who hadn't joined, and those hits remain.
  if account.invited { return none }
  deliver(mailer, key, notice, account)
}

// main.stet makes this the only way to send mail that isn't about getting into an account.
fn deliver(mailer: Mailer, key: Str, notice: Notice, to: members.Member) -> Verdict<Text> {
  // Until someone has joined, nobody has confirmed that the address is theirs.
  proved require not to.invited

  Notice { from, news, .. } = notice
  address =
    smtp.Address.parse_international(to.name) else return :give_up(error.other("bad address"), none)
  partner = database.state().player(from).name()
  message = smtp.Mail {
    sender: smtp.Mailbox { name: "An Even Game", address: mailer.sender },
    to: [smtp.Mailbox { name: "", address }],
    subject: news.subject,
    text: "{news.sentence(partner)}\n\n{mailer.site_url}\n\nYou can turn these emails off in your account.\n",
  }

  with mail.Transport = mailer.relay { mail.try_send(key, message) }
}
