// Turns an envelope and its news into a mail, and gives that to the relay. Every queue sends its
// mail this way, and decides for itself when to try again.
import error { Verdict }
import smtp
import server/mail
import server/members
import ../state { database }
import ./mail_settings { Mailer }
import ./news { Envelope, News }

// How long a mail is tried for while the relay won't take it. That's also a queue's default.
pub const patience = 72h

// Tries the mail once, or returns none if it's not to be sent. `key` is the same at each try.
pub fn send(mailer: Mailer, key: Str, envelope: Envelope, news: News) -> Verdict<Text>? {
  if not database.state().player(envelope.to).gets_mail() { return none }
  reader = try database.members().get(envelope.to)

  // An earlier release let players invite someone who hadn't joined, and those hits remain.
  if reader.invited { return none }
  deliver(mailer, key, reader, news, database.state().player(envelope.from).name())
}

// main.stet makes this the only way to send mail that isn't about getting into an account.
fn deliver(
  mailer: Mailer,
  key: Str,
  to: members.Member,
  news: News,
  partner: Str,
) -> Verdict<Text> {
  // Until someone has joined, nobody has confirmed that the address is theirs.
  proved require not to.invited

  address =
    smtp.Address.parse_international(to.name) else return :give_up(error.other("bad address"), none)
  message = smtp.Mail {
    sender: smtp.Mailbox { name: "An Even Game", address: mailer.sender },
    to: [smtp.Mailbox { name: "", address }],
    subject: news.subject,
    text: "{news.sentence(partner)}\n\n{mailer.site_url}\n\nYou can turn these emails off in your account.\n",
  }

  with mail.Transport = mailer.relay { mail.try_send(key, message) }
}
