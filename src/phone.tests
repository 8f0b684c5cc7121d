// The page's layout on a phone. These tests run in Chromium.
import test_tabs { css }
import server/scenarios
import ./club { member, played }
import ./main { play }
import ./profile { change_profile }

with scenarios, test_tabs

test "a partner's long name doesn't make the home screen wider than a phone" {
  set_time_limit(120s)
  play(() => {
    (ann, bo) = (member("ann"), member("bo"))
    _ = played(ann, bo)
    change_profile(bo, own => {
      own.name = "bartholomew.featherstonehaugh.junior@tennisclub.example.com"
    })

    tab = ann.client.open_tab("/")
    tab.resize(390, 800)
    expect not tab.overflows_horizontally(css("html"))
  })
}
