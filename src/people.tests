import test_tabs
import server/scenarios { anonymous, checkpoint }
import ./club { head_coach, invitation_to, mail_to, mailed_code, member, record_of, signed_in }
import ./ladder
import ./main { play }
import ./partners
import ./people
import ./reset

test "an admin invites someone as a coach, demotes them, and disables them"
    with scenarios, test_tabs {
  play(() => {
    (office, since) = (head_coach().client.open_tab("/account"), checkpoint())
    office.click("People")
    office.click("Add someone")
    office.type("Their name", "ann")
    office.type("Their email", "ann@example.com")
    office.type("Their role", "coach")
    office.click("Invite")
    anonymous().send(Server.reset.set_password(mailed_code("ann", since), "a-password"))

    ann = signed_in("ann")
    expect ann.send(Server.people.list()).size == 2
    office.click("Change ann@example.com")
    office.click("Make player")
    expect ann.send(Server.people.list()) fails e and e.kind is :forbidden
    office.click("Change ann@example.com")
    office.click("Disable")
    expect office.is_visible("Disabled")
    expect ann.send(Server.people.list()) fails e and e.kind is :signed_out
  })
}

test "a coach can't give a role, or change their equals or an admin" with scenarios {
  play(() => {
    (ann, _) = (member("ann", :coach), member("bo", :coach))
    inviting = Server.people.invite("cy", "cy@example.com", :coach)
    expect ann.client.send(inviting) fails e and e.kind is :forbidden
    for person in ann.client.send(Server.people.list()) {
      expect ann.client.send(Server.people.set_disabled(person.id, true)) fails e
        and e.kind is :forbidden
    }
  })
}

test "an admin can disable another, even the first, but not themselves" with scenarios {
  play(() => {
    (ann, first) = (member("ann", :admin), head_coach())
    ann.disables(first)
    expect first.client.send(Server.people.list()) fails e and e.kind is :signed_out
    expect ann.disables(ann) fails e and e.kind is :forbidden
  })
}

test "someone whom the coach has invited is only a partner once they've used the link"
    with scenarios {
  play(() => {
    (ben, coach, before) = (member("ben"), head_coach(), checkpoint())
    cy = coach.adds("Cy Dunn", "cy")
    (code, since) = (mailed_code("cy", before), checkpoint())
    expect coach.client.send(Server.people.list()).any(it => it.name == "Cy Dunn" and it.is_invited)
    expect coach.client.send(Server.ladder.standings()).unplaced == ["Cy Dunn", "Head coach", "ben"]
    expect ben.client.send(Server.partners.everyone()).map(it => it.name) == ["Head coach"]
    for call in [invitation_to(cy), record_of(cy, Clock.now() - 1h)] {
      expect ben.refusal(call) == "Cy Dunn hasn't joined yet."
    }

    expect mail_to("cy", since).is_empty() and ben.hits().is_empty()

    anonymous().send(Server.reset.set_password(code, "a-password"))
    expect ben.client.send(Server.partners.everyone()).map(it => it.name)
      == ["Head coach", "Cy Dunn"]
    _ = ben.invites(cy)
    expect mail_to("cy", since) == ["ben has invited you to a hit."]
  })
}

test "someone whose invitation is deleted or disabled isn't offered as a partner" with scenarios {
  play(() => {
    (admin, since) = (head_coach(), checkpoint())
    (ann, bo, _) = (admin.adds("ann"), admin.adds("bo"), admin.adds("cy"))
    anonymous().send(Server.reset.set_password(mailed_code("cy", since), "a-password"))
    admin.client.send(Server.people.withdraw(ann.id))
    admin.disables(bo)
    _ = admin.client.post_call(Server.people.invite("bo", "bo@example.com", :player))
    expect admin.client.send(Server.partners.everyone()).map(partner => partner.name) == ["cy"]
  })
}

// The request search can't reach this call.
test "only an unused invitation can be deleted, and that person then can't be invited to a hit"
    with scenarios {
  play(() => {
    (admin, ann) = (head_coach(), member("ann"))
    bo = admin.adds("bo")
    admin.client.send(Server.people.withdraw(bo.id))
    expect ann.refusal(invitation_to(bo)) == "bo has left the club."
    expect admin.client.send(Server.people.withdraw(bo.id)) fails e and e.kind is :not_found
    expect admin.enables(bo) fails e and e.kind is :not_found
    expect admin.client.send(Server.people.withdraw(ann.id)) fails e and e.code == "in_use"
    expect admin.client.send(Server.partners.everyone()).map(partner => partner.name) == ["ann"]
  })
}
