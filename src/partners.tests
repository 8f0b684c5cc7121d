import test_tabs { css, open_tab }
import server/scenarios { anonymous }
import ./account { join_by_form, joined, signed_in }
import ./main { play }
import ./people { invited }

with scenarios

test "a player sees everyone else who is still at the club" with test_tabs {
  play(() => {
    (_, _, (_, leaver_id)) = (joined("cy"), joined("bo"), invited("di"))
    signed_in("admin").send(Server.people.set_disabled(leaver_id, true))
    tab = open_tab("/partners")
    join_by_form(tab, "ann")
    expect tab.texts(css("td .name")) == ["bo", "cy", "Head coach"]
    expect anonymous().send(Server.partners.everyone()) fails e and e.kind is :signed_out
  })
}
