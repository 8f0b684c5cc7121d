// The mail that asks a player for their impression, when the coach chooses "Remind".
import json { Json }
import server/backend { Tx }
import server/jobs
import ../hit { Hit }
import ../state { State, database }
import ./letter { patience }
import ./mail_settings { Mailer }
import ./news { Envelope }

data Reminder { from: Text, to: Text, hit_id: Text }

// An earlier release also saved its news, which was always the same.
Reminder is Json {
  is_saved = true
  removed = ["news"]
}

data Reminders {}

Reminders is jobs.Queue {
  name = "reminders"
  Value = Reminder
}

// Queues a reminder for each player. Whether they owe an impression is asked when it's sent.
pub fn queue(edit tx: Tx, hit_id: Str, hit: Hit) {
  for (from, to) in [(hit.host, hit.guest), (hit.guest, hit.host)] {
    Reminders {}.add(edit tx, to, Reminder { from, to, hit_id })
  }
}

// A reminder is better lost than repeated, so one that may have gone, as in a crash, isn't tried
// again.
pub fn keep_sending(mailer: Mailer) {
  at_most_once = jobs.Options { give_up: :after_tries(1) }
  Reminders {}.run_calls(database, :one_peer, job => send(mailer, job), options: at_most_once)
}

fn send(mailer: Mailer, job: jobs.Job<Reminder>) {
  // Nobody is reminded of an impression that they've given, even since the coach asked.
  claim before letter.send(_, _, addressed, _) {
    last is_owed(_, addressed, job.value.hit_id) returned true
  }

  Reminder { from, to, hit_id } = job.value
  envelope = Envelope { from, to }
  if not is_owed(database.state(), envelope, hit_id) { return }
  verdict = letter.send(mailer, job.idempotency_key, envelope, :reminded) else return

  // A try that the relay didn't take isn't a reminder's one try.
  if verdict is :retry(why) | :busy(why) and Clock.now() - job.added_at < patience {
    fail jobs.again_in(max(why.wait(), 1m))
  }

  jobs.require_sent(verdict)
}

// Whether the reader has yet to give their impression of this hit, and still can.
fn is_owed(db: State, envelope: Envelope, hit_id: Str) -> Bool {
  claim if result { not db.has_rated(hit_id, envelope.to) }

  not db.has_rated(hit_id, envelope.to)
    and db.hits.get(hit_id)?.status == :accepted
    and not db.player(envelope.from).has_left
}
