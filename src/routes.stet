// The server's routes.
import server/backend
import server/http
import ./account
import ./hits
import ./impressions
import ./introductions
import ./invitations
import ./ladder
import ./mail/account_mail
import ./mail/earlier_mail
import ./mail/introduction_mail
import ./mail/mail_settings { with_mailer }
import ./mail/partner_mail
import ./mail/reminder_mail
import ./partners
import ./people
import ./profile
import ./recommendations
import ./reset
import ./review
import ./round
import ./state { database }

pub fn config() -> http.Config {
  http.Config {
    logged_params: ["id"],  // The log shows each mutation's id, so it mustn't be a secret.
  }
}

// A file's add_routes serves its queries and mutations.
pub fn add(edit router: backend.Router) {
  account.add_routes(edit router)
  hits.add_routes(edit router)
  impressions.add_routes(edit router)
  introductions.add_routes(edit router)
  invitations.add_routes(edit router)
  ladder.add_routes(edit router)
  partners.add_routes(edit router)
  people.add_routes(edit router)
  profile.add_routes(edit router)
  recommendations.add_routes(edit router)
  reset.add_routes(edit router)
  review.add_routes(edit router)
  round.add_routes(edit router)
  backend.add_sign_out(edit router, database)
  router.background(() => with_mailer(mailer => account_mail.send_codes(mailer, database)))
  router.background(() => account_mail.send_links(database))
  router.background(() => with_mailer(partner_mail.keep_sending))
  router.background(() => with_mailer(introduction_mail.keep_sending))
  router.background(() => with_mailer(reminder_mail.keep_sending))
  router.background(() => with_mailer(earlier_mail.keep_sending))
}

// Says who sent each request.
pub fn identify(request: backend.Credentials) -> backend.Identity {
  backend.identify(request, database.members())
}
