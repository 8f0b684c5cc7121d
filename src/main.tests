// Scenes run the real main on a simulated network, disk and clock. club.tests has their helpers.
import test_tabs { BrowserTab, css, open_tab }
import server/scenarios
import ./club { join_by_form, member, sign_in_by_form }  // `member` is for stet eval.

// Starts the server and runs a scene.
pub fn play(scene: fn()) { play_with(main, scene) }

pub fn play_with(program: concurrent fn() -> u8, scene: fn()) {
  settings: [Str] = [
    "ADMIN_EMAIL=admin@example.com",
    "ADMIN_PASSWORD=a-password",
    "SMTP={scenarios.mail_relay_address("smtp")}",
    "MAIL_FROM=app@example.com",
    "SITE_URL=https://app.example",
  ]

  scenarios.run(program, settings: settings, scene)
}

fn sign_in_again(tab: BrowserTab, name: Str) {
  tab.click("Sign out")
  sign_in_by_form(tab, name, "a-password")
}

fn say_even(tab: BrowserTab, partner: Str) {
  tab.click(
    css(".hit:has([aria-label='Seal my answer about {partner}']) label", text: "About even")
  )
  tab.click("Seal my answer about {partner}")
}

test "README.md's example leads from an empty club to a suggestion and a ladder"
    with scenarios, test_tabs {
  play(() => {
    tab = open_tab("/")
    for name in ["Ann", "Cy", "Ben"] {
      join_by_form(tab, name)
      if name != "Ben" { tab.click("Sign out") }
    }

    for guest in ["Ann", "Cy"] {
      tab.click("Invite someone")
      tab.click("Invite {guest}")
      tab.click("We've already played")
      tab.type("When", "2027-02-28T16:00")
      tab.click("Ask them to confirm")
    }

    for name in ["Ann", "Cy"] {
      sign_in_again(tab, name)
      tab.click("Accept Ben")
      say_even(tab, "Ben")
    }

    sign_in_again(tab, "Ben")
    for partner in ["Ann", "Cy"] { say_even(tab, partner) }

    sign_in_again(tab, "Ann")
    expect tab.is_visible("Try next")
    expect tab.texts(css("#suggestions :is(.name, p)")) == ["Cy", "You're both even with Ben."]

    sign_in_again(tab, "admin")
    tab.click("Ladder")
    expect tab.texts(css(".rung-1 .name")) == ["Ann's band", "Ann", "Ben", "Cy"]
    expect tab.texts(css("#unplaced :is(h2, .name)")) == ["Not placed yet", "Head coach"]
  })
}
