import test_tabs { css }
import server/scenarios
import ./club { change_profile, invitation_to, member }
import ./main { play }

with scenarios, test_tabs

test "a player's name and usual times are shown to the others" {
  play(() => {
    tab = member("ann").client.open_tab("/account")
    tab.type("Name", "Ann Lee")
    tab.click("Sundays")
    tab.click("Weekday evenings")
    tab.click("Save profile")

    other = member("bo").client.open_tab("/partners")
    expect other.texts(css("td .times"))[0] == "Weekday evenings, Sundays"
    other.click("Invite Ann Lee")
    expect other.is_visible("Usually plays: Weekday evenings, Sundays")
  })
}

test "someone who is taking a break isn't suggested, and can't be invited" {
  play(() => {
    (ann, bo, cy) = (member("ann"), member("bo"), member("cy"))
    _ = (ann.matches(bo), bo.matches(cy))
    change_profile(cy, own => { own.is_available = false })
    for address in ["/", "/partners"] {
      expect not ann.client.open_tab(address).is_visible("Invite cy")
    }

    expect ann.refusal(invitation_to(cy)) == "cy isn't taking invitations just now."
  })
}
