import test_tabs { css }
import server/scenarios { checkpoint, wait }
import ./club { booked, card_id, cells, introduce, introduced, mail_to, member, outcomes, played }
import ./introductions
import ./invitations
import ./main { play }
import ./recommendations
import ./review

with scenarios

test "only an Arranged introduction has an outcome, which is at first its hit's date"
    with test_tabs {
  play(() => {
    ((ann, ben, coach), cy, di) = (introduced(), member("cy"), member("di"))
    expect cells(coach) == ["Open", "Withdraw"]
    id = ann.invites(ben, 48h)
    expect cells(coach) == ["Open", "Withdraw"]
    ben.client.send(Server.invitations.accept(id))
    expect cells(coach) == ["Arranged", "Booked for Mar 3, 2027"]

    introduce(coach, cy, di)
    di.client.send(Server.recommendations.pass(card_id(di)))
    _ = cy.matches(di)
    expect cells(coach) == ["Passed", "Arranged", "Booked for Mar 3, 2027"]
  })
}

test "an introduction that was withdrawn or has lapsed has no outcome, though the pair play" {
  play(() => {
    (ann, ben, coach) = introduced()
    coach.client.send(Server.introductions.withdraw(card_id(ann)))
    introduce(coach, ann, ben)
    wait(336h)
    _ = ann.matches(ben)
    expect outcomes(coach) == [none, none]
  })
}

test "an introduction can lapse while its invitation awaits an answer" with test_tabs {
  play(() => {
    (ann, ben, coach) = introduced()
    wait(24h * 13)
    id = ann.invites(ben, 72h)
    wait(25h)
    ben.client.send(Server.invitations.accept(id))
    expect ann.client.open_tab("/").texts(css("#coming-up .badge")) == ["Confirmed"]
    expect cells(coach) == ["Lapsed"]
  })
}

test "the outcome is its hit's result, even once that's set aside or replaced" with test_tabs {
  play(() => {
    ((ann, ben, coach), cy) = (introduced(), member("cy"))
    (id, _, _) = (ann.outplays(ben), ben.matches(cy), cy.matches(ann))
    expect cells(coach) == ["Arranged", "ann was stronger than ben"]
    if each(false, true) { coach.client.send(Server.review.set_aside(id)) }
    wait(24h)
    _ = ann.matches(ben)
    expect cells(coach) == ["Arranged", "ann was stronger than ben"]

    introduce(coach, ann, ben)
    _ = ben.matches(ann)
    expect outcomes(coach)
      == [:agreed("ben was even with ann"), :agreed("ann was stronger than ben")]
  })
}

test "a hit that's called off stays the outcome, and not one before or after it" with test_tabs {
  play(() => {
    (ann, ben, coach) = introduced()
    ben.client.send(Server.invitations.decline(ann.invites(ben)))
    ben.client.send(Server.invitations.call_off(booked(ben, ann)))
    expect cells(coach) == ["Arranged", "Called off"]
    _ = booked(ann, ben)
    expect cells(coach) == ["Arranged", "Called off"]
  })
}

test "a hit that has begun waits for a result, and is closed while a player has left"
    with test_tabs {
  play(() => {
    (ann, ben, coach) = introduced()
    (_, leaver) = (played(ann, ben), each(copy ann, copy ben))
    coach.disables(leaver)
    expect cells(coach) == ["Arranged", "Closed, as a player has left"]
    coach.enables(leaver)
    expect cells(coach) == ["Arranged", "Waiting for an agreed result", "Remind"]
  })
}

test "a hit that's still to come is closed while a player has left, unless it was called off"
    with test_tabs {
  play(() => {
    (ann, ben, coach) = introduced()
    id = booked(ann, ben, 48h)
    coach.disables(ben)
    expect cells(coach) == ["Arranged", "Closed, as a player has left"]
    coach.enables(ben)
    expect cells(coach) == ["Arranged", "Booked for Mar 3, 2027"]
    ann.client.send(Server.invitations.call_off(id))
    wait(30s)
    since = checkpoint()
    coach.disables(ben)
    expect cells(coach) == ["Arranged", "Called off"] and mail_to("ann", since) == []
  })
}

test "the list is searched by the words of an outcome" with test_tabs {
  play(() => {
    ((ann, ben, coach), cy, di) = (introduced(), member("cy"), member("di"))
    introduce(coach, cy, di)
    _ = (booked(ann, ben, 48h), cy.outplays(di))
    tab = coach.client.open_tab("/introductions")
    for (words, found) in [("Booked for Mar 3", "ann with ben"), ("stronger", "cy with di")] {
      tab.type(css("input[type=search]"), words)
      wait(1s)
      expect tab.texts(css("td .summary")) == [found]
    }
  })
}
