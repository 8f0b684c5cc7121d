import test_tabs { css, open_tab }
import server/backend
import server/saved_state
import server/scenarios { anonymous }
import ./club { Member, booked, change_profile, head_coach, join_by_form, joined, member, played }
import ./hit { Plan }
import ./impressions
import ./invitations
import ./main { play }
import ./state { Player, empty_club }

with scenarios

test "a player sees everyone else who is still at the club" with test_tabs {
  play(() => {
    (_, _, di) = (joined("cy"), joined("bo"), member("di"))
    head_coach().disables(di)
    tab = open_tab("/partners")
    join_by_form(tab, "ann")
    expect tab.texts(css("td .name")) == ["bo", "cy", "Head coach"]
    expect anonymous().send(Server.partners.everyone()) fails e and e.kind is :signed_out
  })
}

fn suggested_to(player: Member) -> List<Text> {
  player.client.send(Server.partners.my_band()).suggestions.map(it => it.partner.name)
}

fn mates_of(player: Member) -> List<Text> { player.client.send(Server.partners.my_band()).mates }

test "a player is shown their band, and whom in it they haven't tried" with test_tabs {
  play(() => {
    (ann, bo, cy, di, ed) = (member("ann"), member("bo"), member("cy"), member("di"), member("ed"))
    _ = (ann.matches(bo), bo.matches(di), di.matches(cy), bo.outplays(ed))
    expect ed.client.open_tab("/").has_text(css(".court"), "It's just you so far.")

    tab = ann.client.open_tab("/")
    expect tab.is_visible("Even games link you to 3 players.")
    expect tab.texts(css(".mates li")) == ["bo", "cy", "di"]
    expect tab.texts(css("#suggestions .name")) == ["di", "cy"]
    expect tab.texts(css("#suggestions p"))
      == ["You're both even with bo.", "A chain of even games links you."]

    tab.click("Invite di")
    tab.type("When", "2027-03-03T18:30")
    tab.click("Send invitation")
    expect tab.texts(css("#suggestions .name")) == ["cy"]
  })
}

test "a partner is tried once they've played, even if the two disagreed" {
  play(() => {
    (ann, bo, cy) = (member("ann"), member("bo"), member("cy"))
    _ = (ann.matches(bo), bo.matches(cy))
    cy.client.send(Server.invitations.decline(ann.invites(cy)))
    cy.client.send(Server.invitations.call_off(played(ann, cy)))
    expect suggested_to(ann) == ["cy"] and suggested_to(bo).is_empty()

    id = played(ann, cy)
    ann.says(id, :weaker)
    cy.says(id, :weaker)
    expect suggested_to(ann).is_empty() and suggested_to(cy).is_empty()
  })
}

test "a hit that has an impression stays played, even if the server's clock is set back" {
  var db = empty_club()
  for id in ["ann", "bo"] { db.players.insert(id, Player(id)) }
  (ann, plan) = (backend.fake_user("ann"), Plan { starts: Moment.epoch() + 1h })
  db.hits.insert("hit", Hit {
    host: "ann",
    guest: "bo",
    plan,
    sent_at: Moment.epoch(),
    status: :accepted,
  })

  var tx = saved_state.fake_tx("ann", plan.starts)
  impressions.give(ann, edit db, edit tx, "hit", :even)
  expect at_the_club(ann, db, plan.starts - 1s).map(partner => partner.hits_together) == [1]
}

test "only a pair's latest agreed result holds them together" {
  play(() => {
    (ann, bo) = (member("ann"), member("bo"))
    (earliest, _, disputed) = (played(ann, bo), ann.matches(bo), played(ann, bo))
    ann.says(disputed, :weaker)
    bo.says(disputed, :even)

    // They answer this one last, but they played it first.
    ann.says(earliest, :weaker)
    bo.says(earliest, :stronger)
    expect mates_of(ann) == ["bo"]

    _ = bo.outplays(ann)
    expect mates_of(ann).is_empty()
  })
}

test "someone who has left isn't suggested, but still links the others" {
  play(() => {
    (ann, bo, cy, di) = (member("ann"), member("bo"), member("cy"), member("di"))
    _ = (ann.matches(bo), bo.matches(cy), cy.matches(di))
    head_coach().disables(cy)
    expect suggested_to(ann) == ["di"] and mates_of(ann) == ["bo", "di"]
  })
}

test "Partners says when someone has given no times" with test_tabs {
  play(() => {
    (ann, bo, _) = (member("ann"), member("bo"), member("cy"))
    change_profile(bo, own => { own.times = [:sundays] })
    tab = ann.client.open_tab("/partners")
    tab.resize(390, 800)
    expect tab.texts(css("td .times")) == ["Sundays", "No times given", "No times given"]
  })
}

test "the list of players counts the hits that were played with each" with test_tabs {
  play(() => {
    (ann, bo, cy) = (member("ann"), member("bo"), member("cy"))
    _ = (ann.matches(bo), played(bo, ann), bo.matches(cy), booked(ann, cy, 7h))
    cy.client.send(Server.invitations.call_off(played(ann, cy)))
    tab = ann.client.open_tab("/partners")
    expect tab.texts(css(".together")) == ["2", "0", "0"]
    expect tab.count(css("td .badge")) == 1
  })
}

test "those who play at the same times are suggested first" with test_tabs {
  play(() => {
    (ann, bo, cy, di) = (member("ann"), member("bo"), member("cy"), member("di"))
    _ = (ann.matches(bo), bo.matches(cy), cy.matches(di))
    change_profile(ann, own => { own.times = [:saturdays, :sundays] })
    change_profile(cy, own => { own.times = [:weekday_mornings] })
    change_profile(di, own => { own.times = [:weekday_evenings, :sundays, :sundays] })
    tab = ann.client.open_tab("/")
    expect tab.texts(css("#suggestions .name")) == ["di", "cy"]
    expect tab.texts(css("#suggestions .times")) == ["Sundays"]
  })
}

test "a large band's suggestions begin with the first four" with test_tabs {
  play(() => {
    (ann, hub) = (member("ann"), member("hub"))
    _ = ann.matches(hub)
    for name in ["flo", "ed", "di", "cy", "bo"] { _ = hub.matches(member(name)) }
    tab = ann.client.open_tab("/")
    expect tab.texts(css("#suggestions .name")) == ["bo", "cy", "di", "ed"]
    tab.click("Show 1 more")
    expect tab.texts(css("#suggestions .name")) == ["bo", "cy", "di", "ed", "flo"]
  })
}
