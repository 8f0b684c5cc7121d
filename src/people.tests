import test_tabs { open_tab }
import server/scenarios { TestClient, anonymous, checkpoint }
import ./club { Member, id_of, invitation_to, invited, mailed_code, member, signed_in }
import ./main { play }
import ./partners
import ./people
import ./reset

test "an admin invites someone as a coach, demotes them, and disables them"
    with scenarios, test_tabs {
  play(() => {
    (office, since) = (signed_in("admin").open_tab("/account"), checkpoint())
    office.click("People")
    office.click("Add someone")
    office.type("Their name", "ann")
    office.type("Their email", "ann@example.com")
    office.type("Their role", "coach")
    office.click("Invite")
    anonymous().send(Server.reset.set_password(mailed_code("ann", since), "a-password"))

    ann = signed_in("ann")
    expect ann.send(Server.people.list()).size == 2
    office.click("Change ann@example.com")
    office.click("Make player")
    expect ann.send(Server.people.list()) fails e and e.kind is :forbidden
    office.click("Change ann@example.com")
    office.click("Disable")
    expect office.is_visible("Disabled")
    expect ann.send(Server.people.list()) fails e and e.kind is :signed_out
  })
}

test "a coach can't give a role, or change their equals or an admin" with scenarios {
  play(() => {
    ((ann, _), _) = (invited("ann", :coach), invited("bo", :coach))
    inviting = Server.people.invite("cy", "cy@example.com", :coach)
    expect ann.send(inviting) fails e and e.kind is :forbidden
    for person in ann.send(Server.people.list()) {
      expect ann.send(Server.people.set_disabled(person.id, true)) fails e and e.kind is :forbidden
    }
  })
}

test "an admin can disable another, even the first, but not themselves" with scenarios {
  play(() => {
    ((ann, ann_id), first) = (invited("ann", :admin), signed_in("admin"))
    ann.send(Server.people.set_disabled(id_of(ann, "admin"), true))
    expect first.send(Server.people.list()) fails e and e.kind is :signed_out
    expect ann.send(Server.people.set_disabled(ann_id, true)) fails e and e.kind is :forbidden
  })
}

test "someone whose invitation is deleted or disabled isn't offered as a partner" with scenarios {
  play(() => {
    (admin, since) = (signed_in("admin"), checkpoint())
    for name in ["ann", "bo", "cy"] {
      admin.send(Server.people.invite(name, "{name}@example.com", :player))
    }

    anonymous().send(Server.reset.set_password(mailed_code("cy", since), "a-password"))
    admin.send(Server.people.withdraw(id_of(admin, "ann")))
    admin.send(Server.people.set_disabled(id_of(admin, "bo"), true))
    _ = admin.post_call(Server.people.invite("bo", "bo@example.com", :player))
    expect admin.send(Server.partners.everyone()).map(partner => partner.name) == ["cy"]
  })
}

// The request search can't reach this call.
test "only an unused invitation can be deleted, and that person then can't be invited to a hit"
    with scenarios {
  play(() => {
    (admin, ann) = (signed_in("admin"), member("ann"))
    admin.send(Server.people.invite("bo", "bo@example.com", :player))
    bo = Member { client: anonymous(), id: id_of(admin, "bo") }
    admin.send(Server.people.withdraw(bo.id))
    expect ann.refusal(invitation_to(bo)) == "bo has left the club."
    expect admin.send(Server.people.withdraw(bo.id)) fails e and e.kind is :not_found
    expect admin.send(Server.people.set_disabled(bo.id, false)) fails e and e.kind is :not_found
    expect admin.send(Server.people.withdraw(ann.id)) fails e and e.code == "in_use"
    expect admin.send(Server.partners.everyone()).map(partner => partner.name) == ["ann"]
  })
}
