// Starts the server, which embeds the built page. Its settings are HOST, PORT, HOSTS, DATA,
// STET_BEHIND_PROXY, ADMIN_EMAIL, ADMIN_PASSWORD and those in mail/mail_settings.stet.

import cores
import settings
import system
import server/backend
import server/built_page
import server/compression
import server/config
import server/earlier_pages
import server/http
import server/mail
import server/private_rows
import server/saved_state
import ./hits
import ./impressions
import ./introductions
import ./mail/account_mail
import ./mail/earlier_mail
import ./mail/introduction_mail
import ./mail/letter
import ./mail/partner_mail
import ./mail/reminder_mail
import ./people
import ./routes
import ./state { database }

// Nothing else can look inside a saved impression.
claim never uses private_rows.read_as except [state.State.impression, state.State.rules]

// So no query reads one, except through a player's list of their own hits. Nor can one unlock an
// impression by answering it in a copy of the State.
claim never uses state.State.impression except [hits.show_all, impressions.give]
claim never uses state.State.seal except [impressions.give]

// Another mutation could give an answer, look at the outcome, and then undo it by failing. This
// lets off all of impressions.stet's exports, so keep `give` the only one.
claim never uses impressions.give except [impressions.add_routes]

// Someone who hasn't joined is only mailed a code or a link with which to do that.
claim never uses mail.Transport except [
  account_mail.send_code,
  account_mail.send_links,
  letter.deliver,
]

// The news that's waiting to be mailed tells who has given an impression.
claim never uses state.State.first_unsent except [partner_mail.send_first]

// Each of these claims that it sends no reminder, or only one that's owed.
claim never uses letter.send except [
  introduction_mail.send,
  partner_mail.send_first,
  reminder_mail.send,
]

// No other code can send a reminder without saving that it has.
claim never uses reminder_mail.queue except [introductions.remind]

fn main() {
  system.private_file_modes()  // so that this machine's other users can't read what it saves
  host = settings.host("HOST") else "127.0.0.1"
  port = settings.port("PORT") else 8080
  routes.config().validate(host)  // so that a bad setting stops it before it upgrades the data
  var page = built_page.load()
  with saved_state.Store = database.open(state.store_options) {
    // After a deploy, a returning visitor then downloads only what has changed in the scripts.
    earlier_pages.remember(edit page, database.upload_folder().path)
    people.add_first_admin()
    earlier_mail.move_news_to_lines()

    // Up to four cores serve requests. They share what's provided above, and each has its own
    // copy of anything that's created inside this call (stet doc SERVICE.cores).
    cores.each(config.core_count(port), _ => {
      http.serve(
        host,
        port,
        routes.config(),
        routes.identify,
        backend.error_response,
        store: database.upkeep(),
        router => {
          routes.add(edit router)

          router.public_page("GET /*", page)
          router.health("/healthz", () => true)
        },
        order: compression.Gzipped(),
      )
    })
  }
}
