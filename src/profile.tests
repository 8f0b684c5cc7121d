import test_tabs { css }
import server/scenarios
import ./club { change_profile, head_coach, invitation_to, member }
import ./main { play }

with scenarios, test_tabs

test "a player's name and usual times are shown to the others" {
  play(() => {
    tab = member("ann").client.open_tab("/account")
    tab.type("Name", "Ann Lee")
    tab.click("Sundays")
    tab.click("Weekday evenings")
    tab.click("Save profile")

    other = member("bo").client.open_tab("/partners")
    expect other.texts(css("td .times"))[0] == "Weekday evenings, Sundays"
    other.click("Invite Ann Lee")
    expect other.is_visible("Usually plays: Weekday evenings, Sundays")
  })
}

test "those who play at the same times are suggested first" {
  play(() => {
    (ann, bo, cy, di) = (member("ann"), member("bo"), member("cy"), member("di"))
    _ = (ann.matches(bo), bo.matches(cy), cy.matches(di))
    change_profile(ann, own => { own.times = [:saturdays, :sundays] })
    change_profile(cy, own => { own.times = [:weekday_mornings] })
    change_profile(di, own => { own.times = [:weekday_evenings, :sundays, :sundays] })
    tab = ann.client.open_tab("/")
    expect tab.texts(css("#suggestions .name")) == ["di", "cy"]
    expect tab.texts(css("#suggestions .times")) == ["Sundays"]
  })
}

test "someone who is taking a break isn't suggested, and can't be invited" {
  play(() => {
    (ann, bo, cy) = (member("ann"), member("bo"), member("cy"))
    _ = (ann.matches(bo), bo.matches(cy))
    change_profile(cy, own => { own.is_available = false })
    for address in ["/", "/partners"] {
      expect not ann.client.open_tab(address).is_visible("Invite cy")
    }

    expect ann.refusal(invitation_to(cy)) == "cy isn't taking invitations just now."
  })
}

test "a name can't turn the coach's list of results backward, or be invisible there" {
  play(() => {
    (ann, bo) = (member("ann"), member("bo"))
    _ = ann.outplays(bo)
    change_profile(ann, own => { own.name = "ann\u{202e}" })
    change_profile(bo, own => { own.name = "\u{3164}" })
    expect head_coach().client.open_tab("/results").texts(css(".summary"))
      == ["ann was stronger than Unnamed player"]
  })
}
