// Tells a player by email what their partner has just done, or what the coach asks of them. A mail
// never has an impression in it, and leaves the time to the page, which knows the reader's time
// zone.
import error
import json { Json }
import smtp
import server/backend { Tx }
import server/jobs
import server/mail
import server/members
import ./hit { Hit }
import ./introduction { Pair }
import ./mail_settings { Mailer }
import ./state { State, database }

pub table News | subject: Str {
  invited      | "You're invited to a hit"
  recorded     | "Did you play?"
  accepted     | "Your hit is confirmed"
  declined     | "An invitation was declined"
  withdrawn    | "An invitation was withdrawn"
  called_off   | "A hit was called off"
  rated        | "How was your hit?"
  introduced   | "Your coach recommends a hit"
  reminded     | "How did your hit go?"
}

fn News.sentence(self, partner: Str) -> Text {
  match self {
    :invited => "{partner} has invited you to a hit."
    :recorded => "{partner} asks you to confirm that you've had a hit."
    :accepted => "{partner} has confirmed your hit."
    :declined => "{partner} has declined your invitation."
    :withdrawn => "{partner} has withdrawn their invitation."
    :called_off => "{partner} has called off a hit with you."
    :rated => "{partner} has sealed their impression, so it's your turn."
    :introduced => "Your coach recommends a hit with {partner}."
    :reminded => "Your coach would like to know how your hit with {partner} went."
  }
}

pub News is Json { is_saved = true }

// Only a reminder has a `hit_id`.
data Notice { from: Text, to: Text, news: News, hit_id: Text? = none }
Notice is Json { is_saved = true }

data Notices {}

Notices is jobs.Queue {
  name = "hit_mail"
  Value = Notice
}

// These have a queue of their own, since a reminder is better lost than repeated.
data Reminders {}

Reminders is jobs.Queue {
  name = "reminders"
  Value = Notice
}

// Queues a mail to the partner of whoever is making this change.
pub fn tell_partner(edit tx: Tx, hit: Hit, news: News) {
  notice = Notice { from: tx.user_id, to: hit.partner_of(tx.user_id), news }
  Notices {}.add(edit tx, notice.from, notice)
}

// Queues a mail to each of the two. Owners take turns, so a whole round doesn't hold up other mail.
pub fn tell_introduced(edit tx: Tx, pair: Pair) {
  for (from, to) in [(pair.one, pair.other), (pair.other, pair.one)] {
    Notices {}.add(edit tx, "introductions", Notice { from, to, news: :introduced })
  }
}

// Queues a reminder for each player. Whether they owe an impression is asked when it's sent.
pub fn queue_reminders(edit tx: Tx, hit_id: Str, hit: Hit) {
  for (from, to) in [(hit.host, hit.guest), (hit.guest, hit.host)] {
    Reminders {}.add(edit tx, to, Notice { from, to, news: :reminded, hit_id })
  }
}

// Sends the queued mail until the server stops. `account_mail` logs what's wrong with the settings.
pub fn send_queued() {
  mailer = mail_settings.mailer() catch _ { return }
  site_url = mail_settings.site_url() catch _ { return }
  Notices {}.run_calls(database, :one_peer, job => send(mailer, site_url, job))
}

// The same for reminders. One that may have gone, as in a crash, isn't tried again.
pub fn send_reminders() {
  mailer = mail_settings.mailer() catch _ { return }
  site_url = mail_settings.site_url() catch _ { return }
  at_most_once = jobs.Options { give_up: :after_tries(1) }
  Reminders {}.run_calls(
    database,
    :one_peer,
    job => send(mailer, site_url, job),
    options: at_most_once,
  )
}

// Whether a reminder's reader has yet to give their impression, and still can.
fn is_owed(db: State, reminder: Notice) -> Bool {
  claim if result {
    reminder.hit_id is some(id) and not db.has_rated(id, reminder.to)
  }

  hit_id = reminder.hit_id else return false
  not db.has_rated(hit_id, reminder.to)
    and db.hits.get(hit_id)?.status == :accepted
    and not db.player(reminder.from).has_left
}

fn send(mailer: Mailer, site_url: Href, job: jobs.Job<Notice>) {
  // Nobody is reminded of an impression that they've given, even since the coach asked.
  claim before deliver(_, _, _, _) {
    job.value.news is not :reminded or last is_owed(_, job.value) returned true
  }

  reader = database.state().player(job.value.to)
  if reader.has_left or not reader.wants_mail { return }
  if job.value.news is :reminded and not is_owed(database.state(), job.value) { return }
  account = database.members().get(job.value.to) else return

  // An earlier release let players invite someone who hadn't joined, and those hits remain.
  if not account.invited { deliver(mailer, site_url, job, account) }
}

// main.stet makes this the only way to send mail that isn't about getting into an account.
fn deliver(mailer: Mailer, site_url: Href, job: jobs.Job<Notice>, to: members.Member) {
  // Until someone has joined, nobody has confirmed that the address is theirs.
  proved require not to.invited

  Notice { from, news, .. } = job.value
  address =
    smtp.Address.parse_international(to.name) else fail jobs.give_up(error.other("bad address"))
  partner = database.state().player(from).name()
  message = smtp.Mail {
    sender: smtp.Mailbox { name: "An Even Game", address: mailer.sender },
    to: [smtp.Mailbox { name: "", address }],
    subject: news.subject,
    text: "{news.sentence(partner)}\n\n{site_url}\n\nYou can turn these emails off in your account.\n",
  }

  with mail.Transport = mailer.relay {
    verdict = mail.try_send(job.idempotency_key, message)

    // A try that the relay didn't take isn't a reminder's one try. Other mail also has three days.
    if news is :reminded
        and verdict is :retry(why) | :busy(why)
        and Clock.now() - job.added_at < 72h {
      fail jobs.again_in(max(why.wait(), 1m))
    }

    jobs.require_sent(verdict)
  }
}
