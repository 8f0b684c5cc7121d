// The mail that an earlier release left waiting. It kept introductions in a queue that's no longer
// added to, and before there were lines, the news of partners too.
import json { Json }
import server/jobs
import server/rules
import ../state { database }
import ./introduction_mail
import ./mail_settings { Mailer }
import ./news { Envelope, News, Unsent }
import ./partner_mail

data Notice { from: Text, to: Text, news: News }

Notice is Json {
  is_saved = true
  removed = ["hit_id"]
}

fn Notice.envelope(self) -> Envelope { Envelope { from: @from, to: @to } }

// A job's owner is the partner's id if it's news of them, and otherwise "introductions".
data Retired {}

Retired is jobs.Queue {
  name = "hit_mail"
  Value = Notice
}

// This runs at start-up, so that this news goes before any that's newer.
pub fn move_news_to_lines() {
  database.change(rules.no_caller(), (db, tx) => {
    var earlier = List<jobs.Job<Notice>>()
    for id in db.players.all().keys() {
      while Retired {}.first_for(tx, id) is some(job) {
        Retired {}.cancel(edit tx, job)
        earlier.push(job)
      }
    }

    spec before = db
    for job in earlier.sorted_by(it => it.added_at) {
      invariant db.extends_lines_of(before)

      unsent = Unsent { news: job.value.news, since: job.added_at }
      partner_mail.queue(edit db, edit tx, job.value.envelope(), unsent)
    }
  })
}

// The introductions stay where they are, so that each keeps its key and its three days.
pub fn keep_sending(mailer: Mailer) {
  Retired {}.run_calls(database, :one_peer, job => {
    if job.value.news is not :introduced { panic("the other news was moved at start-up") }
    introduction_mail.send(mailer, job.idempotency_key, job.value.envelope())
  })
}
