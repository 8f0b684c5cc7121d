// A player's hits, through the page. A scene starts on Monday, March 1, 2027, at 9:00 UTC.
import test_tabs { BrowserTab, css }
import server/scenarios { becomes_true, wait }
import ./club { booked, head_coach, member, played, signed_in }
import ./invitations
import ./main { play }
import ./review

with scenarios, test_tabs

fn fill_invitation(tab: BrowserTab, guest: Str, when: Str) {
  tab.click("Invite someone")
  tab.click("Invite {guest}")
  tab.type("When", when)
}

test "an invitation is sent, accepted and called off, and both screens follow" {
  play(() => {
    (ann, bo) = (member("ann").client.open_tab("/"), member("bo").client.open_tab("/"))
    expect ann.is_visible("Three steps to an even game")
    fill_invitation(ann, "bo", "2027-03-03T18:30")
    ann.type("Where (optional)", "Court 2")
    ann.type("Note (optional)", "Bring balls")
    ann.click("Send invitation")
    expect ann.texts(css("#coming-up .badge")) == ["Waiting for a reply"]

    wait(5s)
    expect bo.texts(css("#my-turn h3")) == ["ann"]
    expect bo.texts(css("#my-turn p"))
      == ["Wed Mar 3", "6:30 PM · Court 2", "ann invites you to a hit.", "“Bring balls”"]
    expect not ann.screen().contains("invites you")
    bo.click("Accept ann")
    wait(5s)
    expect not bo.screen().contains("invites you")
    expect ann.texts(css("#coming-up .badge")) == ["Confirmed"]

    ann.click("Call off: bo")
    ann.click("Call it off")
    expect becomes_true(5s, () => bo.texts(css("#coming-up .badge")) == ["Called off"])
  })
}

test "hits are listed soonest first, and can be declined or withdrawn there" {
  play(() => {
    (ann, bo, cy, di) = (member("ann"), member("bo"), member("cy"), member("di"))
    _ = (ann.invites(bo, 3h), cy.invites(ann, 1h), booked(di, ann, 2h))
    tab = ann.client.open_tab("/")
    expect tab.texts(css(".hit h3")) == ["cy", "di", "bo"]
    tab.click("Withdraw the invitation to bo")
    tab.click("Decline cy")
    expect tab.texts(css("#coming-up h3")) == ["di", "bo"]
    expect tab.texts(css("#coming-up .badge")) == ["Confirmed", "Withdrawn"]
    expect cy.client.open_tab("/").texts(css("#coming-up .badge")) == ["Declined"]
  })
}

test "a nuisance's invitations leave the home screen, and hits that fell through stay" {
  play(() => {
    (ann, ben, cy, di) = (member("ann"), member("ben"), member("cy"), member("di"))
    _ = booked(ann, cy, 24h * 89)
    di.client.send(Server.invitations.call_off(booked(ann, di, 24h * 10)))
    for _ in 0..19 {
      ben.client.send(Server.invitations.withdraw(ben.invites(ann, 24h * 80)))
    }

    (_, coach) = (ben.invites(ann, 24h * 80), head_coach())
    coach.disables(ben)
    tab = ann.client.open_tab("/")
    expect tab.texts(css(".hit :is(h3, .badge)")) == ["di", "Called off", "cy", "Confirmed"]
    expect ann.hits().size == 22

    coach.enables(ben)
    wait(5s)
    expect tab.texts(css("#my-turn h3")) == ["ben"]
    tab.click("Decline ben")
    expect tab.texts(css(".hit h3")) == ["di", "cy"]
    expect signed_in("ben").open_tab("/").texts(css("#coming-up .badge"))
      == List.filled(19, Text("Withdrawn")) + ["Declined"]
  })
}

test "the home screen has the last three hits, newest first" {
  play(() => {
    ann = member("ann")
    for name in ["cy", "bo", "ed", "di"] { ann.says(played(ann, member(name)), :even) }
    tab = ann.client.open_tab("/")
    expect tab.is_visible("Nothing is planned. Invite someone for a hit.")
    expect tab.texts(css("#lately h3")) == ["di", "ed", "bo"]
  })
}

test "void invitations don't push a hit out of Lately, where one that lapsed stays" {
  play(() => {
    (ann, ben, cy, di) = (member("ann"), member("ben"), member("cy"), member("di"))
    _ = (ann.matches(cy), di.invites(ann))
    ben.client.send(Server.invitations.withdraw(ben.invites(ann)))
    ann.client.send(Server.invitations.decline(ben.records(ann, 0s)))
    _ = ben.invites(ann)
    wait(2h)
    head_coach().disables(ben)
    expect ann.client.open_tab("/").texts(css("#lately :is(h3, .badge)"))
      == ["di", "Not answered in time", "cy", "Counts"]
  })
}

test "a time that has passed is explained, and what was typed stays" {
  play(() => {
    (_, tab) = (member("bo"), member("ann").client.open_tab("/"))
    fill_invitation(tab, "bo", "2027-03-01T08:00")
    tab.click("Send invitation")
    expect tab.is_visible("That time has already passed.")
    expect tab.value("When") == "2027-03-01T08:00"
  })
}

test "a place or a note that's too long is explained, and the longest are sent whole" {
  play(() => {
    (ben, tab) = (member("ben"), member("ann").client.open_tab("/"))
    (place, note) = ("p".repeat(60), "n".repeat(300))
    fill_invitation(tab, "ben", "2027-03-03T18:30")
    tab.type("Where (optional)", place + "p")
    tab.click("Send invitation")
    expect tab.is_visible("Keep the place to 60 characters.")

    tab.type("Where (optional)", place)
    tab.type("Note (optional)", note + "n")
    tab.click("Send invitation")
    expect tab.is_visible("Keep the note to 300 characters.") and ben.hits().is_empty()

    tab.type("Note (optional)", note)
    tab.click("Send invitation")
    expect ben.hits().map(hit => (hit.plan.place, hit.plan.note)) == [(place, note)]
  })
}

test "an invitation is sent once, whatever the network does" {
  play(() => {
    (bo, tab) = (member("bo"), member("ann").client.open_tab("/"))
    fill_invitation(tab, "bo", "2027-03-03T18:30")
    tab.set_network(each(:lost_request(1), :lost_reply(1), :repeat(5s)))
    tab.click("Send invitation")
    wait(45s)
    expect bo.hits().size == 1 and tab.is_visible("Waiting for a reply")
  })
}

test "a guest who accepts just too late is told that it was withdrawn" {
  play(() => {
    (ann, bo) = (member("ann"), member("bo"))
    (id, tab) = (ann.invites(bo), bo.client.open_tab("/"))
    tab.set_network(:late_request(2s))
    tab.click("Accept ann")
    ann.client.send(Server.invitations.withdraw(id))
    expect becomes_true(10s, () => tab.is_visible("This invitation was withdrawn."))
  })
}

test "a player's history says what each said, and what came of it" {
  play(() => {
    (ann, bo, cy) = (member("ann"), member("bo"), member("cy"))
    (_, stale, _, _) = (bo.outplays(ann), ann.outplays(cy), ann.matches(bo), bo.matches(cy))
    head_coach().client.send(Server.review.set_aside(stale))
    disputed = played(ann, bo)
    ann.says(disputed, :stronger)
    bo.says(disputed, :stronger)
    cy.says(played(ann, cy), :even)

    tab = ann.client.open_tab("/history")
    expect tab.texts(css("td .name")) == ["cy", "bo", "bo", "cy", "bo"]
    expect tab.texts(css(".mine")) == ["–", "Stronger", "About even", "Weaker", "Stronger"]
    expect tab.texts(css(".theirs")) == ["–", "Stronger", "About even", "Stronger", "Weaker"]
    expect tab.texts(css("td .badge")) == [
      "Your impression is due",
      "You saw it differently",
      "Counts",
      "Set aside by the coach",
      "Replaced by a later hit",
    ]
    expect member("di").client.open_tab("/history").is_visible("You haven't had any hits yet.")
  })
}

test "a hit that wasn't planned is recorded, confirmed, and then asked about" {
  play(() => {
    (guest, ann) = (member("bo"), member("ann").client.open_tab("/"))
    fill_invitation(ann, "bo", "2027-02-28T16:00")
    ann.click("We've already played")
    ann.click("Ask them to confirm")
    expect ann.is_visible("Waiting for a reply") and not ann.is_visible("About even")

    bo = guest.client.open_tab("/")
    expect bo.is_visible("They say that you've played this. Accept if that's right.")
    expect not bo.screen().contains("invites you")
    bo.click("Accept ann")
    expect bo.is_visible("Compared with you, ann was…")
  })
}

test "a recorded hit that's declined goes to its host's Lately, and only to its guest's History" {
  play(() => {
    (ann, ben) = (member("ann"), member("ben"))
    id = ann.records(ben, 24h)
    hers = ann.client.open_tab("/")
    expect hers.texts(css("#coming-up .badge")) == ["Waiting for a reply"]

    ben.client.send(Server.invitations.decline(id))
    wait(5s)
    expect hers.texts(css("#lately .badge")) == ["Declined"] and hers.count(css(".hit")) == 1
    his = ben.client.open_tab("/")
    expect his.is_visible("Three steps to an even game") and his.count(css(".hit")) == 0
    his.click("History")
    expect his.texts(css("td :is(.name, .badge)")) == ["ann", "Declined"]
  })
}
