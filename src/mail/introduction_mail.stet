// The mail that tells two players that the coach has introduced them.
import server/backend { Tx }
import server/jobs
import ../../share/pair { Pair }
import ../state { database }
import ./letter
import ./mail_settings { Mailer }
import ./news { Envelope }

data Introductions {}

Introductions is jobs.Queue {
  name = "introductions"
  Value = Envelope
}

// Queues a mail to each of the two.
pub fn queue(edit tx: Tx, pair: Pair) {
  for (from, to) in [(pair.one, pair.other), (pair.other, pair.one)] {
    Introductions {}.add(edit tx, "introductions", Envelope { from, to })
  }
}

pub fn keep_sending(mailer: Mailer) {
  Introductions {}.run_calls(
    database,
    :one_peer,
    job => send(mailer, job.idempotency_key, job.value),
  )
}

// Fails if the relay doesn't take it.
pub fn send(mailer: Mailer, key: Str, envelope: Envelope) {
  claim before letter.send(_, _, _, sent) { sent is :introduced }

  verdict = letter.send(mailer, key, envelope, :introduced) else return
  jobs.require_sent(verdict)
}
