// Mail about what a partner has done. The news for each envelope waits in a line, which the State
// keeps, so that it's mailed in the order that it happened.
import logging
import server/backend { Tx }
import server/jobs
import ../hit { Hit }
import ../state { State, database }
import ./letter { patience }
import ./mail_settings { Mailer }
import ./news { Envelope, News, Unsent }

// A queue's jobs run in any order. So each line has just one, which mails the first in it.
data Lines {}

Lines is jobs.Queue {
  name = "news"
  Value = Envelope
}

// Queues a mail to the partner of whoever is making this change.
pub fn tell(edit db: State, edit tx: Tx, hit: Hit, news: News) {
  envelope = Envelope { from: tx.user_id, to: hit.partner_of(tx.user_id) }
  queue(edit db, edit tx, envelope, Unsent { news, since: tx.now })
}

// Puts this news at the back of its line.
pub fn queue(edit db: State, edit tx: Tx, envelope: Envelope, unsent: Unsent) {
  is_first = db.add_unsent(envelope, unsent)
  if is_first { Lines {}.add(edit tx, envelope.from, envelope) }
}

// A line would stop for good if its job were given up, so `send_first` gives up on a mail instead.
pub fn keep_sending(mailer: Mailer) {
  Lines {}.run(
    database,
    :one_peer,
    job => send_first(mailer, job),
    (db, tx, envelope, _) => move_up(edit db, edit tx, envelope),
    options: jobs.Options { give_up: :not_ever },
  )
}

// Returns once the line's first mail has gone, or never will.
fn send_first(mailer: Mailer, job: jobs.Job<Envelope>) {
  claim before letter.send(_, _, _, sent) { sent is not :reminded }

  Unsent { news, since } =
    database.state().first_unsent(job.value) else panic("an empty line has no job")
  if news is :reminded { panic("a reminder is never put in a line") }
  verdict = letter.send(mailer, job.idempotency_key, job.value, news) else return
  jobs.require_sent(verdict) catch why {
    if verdict is not :give_up(_, _) and Clock.now() - since < patience { fail why }
    logging.error("a mail about a hit was given up: {why}")
  }
}

fn move_up(edit db: State, edit tx: Tx, envelope: Envelope) {
  has_more = db.remove_first_unsent(envelope)
  if has_more { Lines {}.add(edit tx, envelope.from, envelope) }
}
